#!/usr/bin/env python3
"""Merges the plan of test/many_teams.py while 250 people keep objecting to it, which takes about a
minute. Each answer takes a calculation, and the merge has to wait its turn behind them to be saved.

Run it after `stet build`, as in `PROGRAM=tmp/main PORT=8099 slow/many_answers.py`.
"""
import os
import sys
import tempfile
from concurrent.futures import ThreadPoolExecutor

sys.path.append(os.path.join(os.path.dirname(__file__), "..", "test"))
from client import call, log_in, seated, send, start
from many_teams import prepare_plan

PEOPLE = 250


def try_a_merge_behind_many_answers():
    admin = log_in("admin")
    arch = seated(admin, "arch", {"role": "architect"})
    teams = [f"team{at}" for at in range(PEOPLE)]
    people = [seated(admin, team, {"role": "engineer", "team": team}) for team in teams]
    _, plan = prepare_plan(admin, arch)

    def keep_objecting(token):
        while not merging.done():
            send(token, "POST", f"/requests/{plan['requests'][0]}/objection", {"reason": "No."})

    with ThreadPoolExecutor(1 + PEOPLE) as pool:
        merging = pool.submit(call, arch, "POST", "/merges", plan, 201)
        list(pool.map(keep_objecting, people))

    assert merging.result()["requests"] == plan["requests"]
    assert len(call(arch, "GET", f"/requests/{plan['requests'][0]}")["answers"]) > PEOPLE / 2


os.environ["URL"] = f"http://127.0.0.1:{os.environ['PORT']}"
with tempfile.TemporaryDirectory() as folder:
    server = start(os.path.join(folder, "data"))
    try:
        try_a_merge_behind_many_answers()
    finally:
        server.kill()
        server.wait()
