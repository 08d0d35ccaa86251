#!/usr/bin/env python3
"""Merges a plan that takes a calculation for each of 190 teams, while answers arrive.

It starts in an empty folder, with the program's path in PROGRAM and its address in URL.
"""
import itertools
import time
from concurrent.futures import ThreadPoolExecutor

from client import call, file, log_in, seated, start

BLOCKS = range(20)


def message(action, number, priority):
    """A thousand of these fill 98.6% of the wire."""
    return {
        "action": action,
        "name": f"m{number}",
        "priority": priority,
        "transmission_us": 135,
        "period_us": 93_000 + 100 * number,
        "deadline_us": 3_600_000_000,
        "is_safety": False,
    }


def prepare_plan(admin, arch):
    """Each pair of blocks has a team with a message in both. Each of body's requests moves its
    message from the end of a block to the start, so no two teams are called in by the same ones."""
    owned = {
        f"team{at}": [1000 * block + 1 + at for block in pair]
        for at, pair in enumerate(itertools.combinations(BLOCKS, 2))
    }
    block_ends = [1000 * block + 999 for block in BLOCKS]
    owned["body"] = block_ends + list(range(30_000, 30_600))
    numbers = {priority: at for at, priority in enumerate(sorted(sum(owned.values(), [])))}

    ann = seated(admin, "ann", {"role": "engineer", "team": "body"})
    override = {"reason": "Setting up.", "messages": [f"m{number}" for number in range(1000)]}
    for version, (team, priorities) in enumerate(owned.items()):
        call(admin, "PUT", "/people/ann", {"role": "engineer", "team": team})
        changes = [message("add", numbers[priority], priority) for priority in priorities]
        ids = [file(ann, changes[n : n + 200])["id"] for n in range(0, len(changes), 200)]
        plan = {"catalog_version": version, "requests": ids, "override": override}
        call(arch, "POST", "/merges", plan, 201)

    ids = [file(ann, [message("change", numbers[end], end - 999)])["id"] for end in block_ends]
    return ann, {"catalog_version": len(owned), "requests": ids}


def seconds_for(*arguments):
    began = time.monotonic()
    call(*arguments)
    return time.monotonic() - began


def try_answers_during_a_merge():
    admin = log_in("admin")
    arch = seated(admin, "arch", {"role": "architect"})
    media = seated(admin, "mo", {"role": "engineer", "team": "media"})
    body, plan = prepare_plan(admin, arch)
    first, second = (f"/requests/{each}" for each in plan["requests"][:2])

    with ThreadPoolExecutor() as pool:
        merging = pool.submit(seconds_for, arch, "POST", "/merges", plan, 201)
        time.sleep(1)
        call(media, "POST", f"{first}/objection", {"reason": "No."})
        call(body, "POST", f"{second}/consent", {"catalog_version": plan["catalog_version"]})

        # If the merge were to calculate again as it's saved, one of these would wait for that.
        waits = []
        while not merging.done():
            waits.append(seconds_for(admin, "PUT", "/people/arch", {"role": "architect"}))
            time.sleep(0.1)

    assert max(waits) < merging.result() / 4, (max(waits), merging.result())
    assert call(arch, "GET", first)["status"] == "merged"


if __name__ == "__main__":
    server = start()
    try:
        try_answers_during_a_merge()
    finally:
        server.kill()
