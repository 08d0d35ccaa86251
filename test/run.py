#!/usr/bin/env python3
"""Runs the built server at its largest sizes, and checks that a kill loses nothing, and that
earlier builds' data still opens.

It starts in an empty folder, with the program's path in PROGRAM and its address in URL.
"""
import os
import shutil

from client import call, file, log_in, seated, start


def message(action, number, transmission_us=135):
    """A thousand of these, all with different periods, fill 94% of the wire."""
    return {
        "action": action,
        "name": f"{number:064}",
        "priority": number,
        "transmission_us": transmission_us,
        "period_us": 100_000 + 100 * number,
        "deadline_us": 3_600_000_000,
        "is_safety": True,
    }


def undo(token, version, status=201):
    return call(token, "POST", f"/merges/{version}/undo", {"title": "t" * 2000}, status)


def try_largest_sizes():
    admin = log_in("admin")
    arch, ada = (seated(admin, name, {"role": "architect"}) for name in ["arch", "ada"])
    ann = seated(admin, "ann", {"role": "engineer", "team": "body"})

    ids = [file(ann, [message("add", i + n) for i in range(200)])["id"] for n in range(0, 1000, 200)]
    call(arch, "POST", "/merges", {"catalog_version": 0, "requests": ids}, 201)
    assert file(ann, [message("add", 1000)], 409)["problems"][0]["problem"] == "catalog_full"

    # A wire that's all but full uses up the calculation's steps, and is refused in good time.
    refused = file(ann, [message("change", 0, 6_570)], 409)
    assert refused["problems"][0]["problem"] == "too_complex", refused

    # Each of these leaves the wire so full that its calculation takes most of those steps.
    ids = [file(ann, [message("change", 0, 4_000 - i)])["id"] for i in range(100)]
    assert call(ann, "GET", "/inbox?limit=100")["requests"] == []
    call(ann, "POST", f"/requests/{ids[0]}/consent", {"catalog_version": 1})
    call(ann, "POST", f"/requests/{ids[0]}/objection", {"reason": "r" * 2000})
    assert len(call(arch, "GET", f"/requests/{ids[0]}")["review"]["delays"]) == 1000

    # This plan weakens every message, so it needs a sign-off before the freeze.
    weaker = [dict(message("change", i), is_safety=False) for i in range(1000)]
    filed = [file(ann, weaker[n : n + 50]) for n in range(0, 1000, 50)]
    assert all(len(each["review"]["weakens_safety"]) == 50 for each in filed)
    plan = {"catalog_version": 1, "requests": [each["id"] for each in filed]}
    assert call(arch, "POST", "/merges", plan, 409)["error"] == "needs_sign_off"
    call(ada, "PUT", "/sign-offs/mine", plan)

    # The largest merge changes every message, after the freeze.
    call(arch, "POST", "/freeze", status=201)
    ids = [
        file(ann, [message("change", i + n, 136) for i in range(50)])["id"]
        for n in range(0, 1000, 50)
    ]
    override = {"reason": "r" * 2000, "messages": [f"{i:064}" for i in range(1000)]}
    plan = {"catalog_version": 1, "requests": ids, "override": override}
    call(ada, "PUT", "/sign-offs/mine", plan)
    call(arch, "POST", "/merges", plan, 201)
    catalog = call(ann, "GET", "/catalog")
    assert [each["transmission_us"] for each in catalog["messages"]] == [136] * 1000
    merge = call(ann, "GET", "/merges/2")
    delays = [each["delay_us"] for each in merge["delays"]]
    assert delays == [each["delay_us"] for each in catalog["messages"]]
    return ann, catalog, merge


def try_largest_jitter_and_errors(ann):
    """This goes on from the frozen board that `try_largest_sizes` leaves."""
    arch, ada = log_in("arch"), log_in("ada")

    # The largest figures overload the wire, and are refused in good time.
    worst = {"action": "set_errors", "count": 100, "interval_us": 1, "recovery_us": 1_000_000}
    assert file(ann, [worst], 409)["problems"][0]["problem"] == "overloaded"
    bunched = [dict(message("change", i), jitter_us=3_600_000_000) for i in range(200)]
    assert file(ann, bunched, 409)["problems"][0]["problem"] == "too_complex"

    # This merge gives every message a jitter, and sets the allowance.
    errors = {"count": 100, "interval_us": 10_000_000, "recovery_us": 62}
    changes = [dict(message("change", i), jitter_us=50_000) for i in range(1000)]
    groups = [changes[n : n + 50] for n in range(0, 1000, 50)]
    groups[0].append(dict(errors, action="set_errors"))
    ids = [file(ann, group)["id"] for group in groups]
    override = {"reason": "r" * 2000, "messages": [each["name"] for each in changes]}
    plan = {"catalog_version": 2, "requests": ids, "override": override}
    call(ada, "PUT", "/sign-offs/mine", plan)
    call(arch, "POST", "/merges", plan, 201)
    catalog = call(ann, "GET", "/catalog")
    assert catalog["errors"] == call(ann, "GET", "/merges/3")["errors"] == errors
    assert [each["jitter_us"] for each in catalog["messages"]] == [50_000] * 1000


def try_largest_undo(ann):
    """This goes on from version 3, which `try_largest_jitter_and_errors` leaves."""
    arch, ada = log_in("arch"), log_in("ada")
    assert undo(ann, 3, 409)["error"] == "too_many_changes"
    earlier = call(ann, "GET", "/catalog")

    # The largest merge that can be undone has 20 requests, and 200 changes in all.
    changes = [dict(message("change", i), jitter_us=0) for i in range(199)]
    changes.append({"action": "clear_errors"})
    ids = [file(ann, changes[n : n + 10])["id"] for n in range(0, 200, 10)]
    plan = {"catalog_version": 3, "requests": ids}
    call(ada, "PUT", "/sign-offs/mine", plan)
    call(arch, "POST", "/merges", plan, 201)

    asked = undo(ann, 4)
    assert len(asked["changes"]) == 200 and len(asked["review"]["delays"]) == 1000
    plan = {"catalog_version": 4, "requests": [asked["id"]]}
    assert call(arch, "POST", "/merges", plan, 409)["error"] == "needs_sign_off"
    call(ada, "PUT", "/sign-offs/mine", plan)
    call(arch, "POST", "/merges", plan, 201)
    assert call(ann, "GET", "/catalog") == dict(earlier, version=5)


def versions_delaying(token, team):
    page = call(token, "GET", f"/merges?delayed={team}")
    return [merge["catalog_version"] for merge in page["merges"]]


def try_data_without_delays():
    """The last build whose merges kept no delays wrote before_delays/. Version 1 added chassis's
    brake, and version 2 media's volume, which is 150 us long. A scene can't log in to this data,
    since its password hashes are real."""
    arch, media = log_in("arch"), log_in("mo")
    assert call(arch, "GET", "/merges/2")["delays"] is None
    assert versions_delaying(arch, "chassis") == []

    longer = {
        "action": "change",
        "name": "volume",
        "priority": 900,
        "transmission_us": 160,
        "period_us": 50_000,
        "deadline_us": 50_000,
        "is_safety": False,
    }
    plan = {"catalog_version": 2, "requests": [file(media, [longer])["id"]]}
    call(arch, "POST", "/merges", plan, 201)
    delays = call(arch, "GET", "/merges/3")["delays"]
    figures = [(each["name"], each["delay_before_us"], each["delay_us"]) for each in delays]
    assert figures == [("brake", 250, 260), ("volume", 250, 260)], figures
    assert versions_delaying(arch, "chassis") == versions_delaying(arch, "media") == [3]


def try_data_without_jitter(title):
    """The last build with no jitter or errors wrote before_jitter/. It has the same two merges, and
    two open requests. Chassis has consented to media's "Longer volume", which makes that 400 us
    long, and ada has signed off chassis's "Later brake", which lengthens its deadline."""
    arch = log_in("arch")
    catalog = call(arch, "GET", "/catalog")
    assert catalog["errors"] is None
    assert [(each["jitter_us"], each["delay_us"]) for each in catalog["messages"]] == [(0, 250)] * 2
    merge = call(arch, "GET", "/merges/2")
    figures = [(it["name"], it["delay_before_us"], it["delay_us"]) for it in merge["delays"]]
    assert figures == [("brake", 100, 250), ("volume", None, 250)] and merge["errors"] is None

    listed = call(arch, "GET", "/requests")["requests"]
    ids = [each["id"] for each in listed if each["title"] == title]
    assert call(arch, "GET", f"/requests/{ids[0]}")["review"]["is_approved"]
    merged = call(arch, "POST", "/merges", {"catalog_version": 2, "requests": ids}, 201)
    delays = [each["delay_us"] for each in call(arch, "GET", "/catalog")["messages"]]
    if title == "Longer volume":
        assert delays == [500, 500] and merged["signed_off"] is None
    else:
        assert delays == [250, 250] and merged["signed_off"]["by"] == "ada"


def try_undoing_an_old_merge():
    """In both earlier builds' data, the brake took 100 us until version 2 added the volume."""
    arch, media = log_in("arch"), log_in("mo")
    brake, record = call(arch, "GET", "/catalog")["messages"][0], call(arch, "GET", "/merges/2")
    call(arch, "POST", "/merges", {"catalog_version": 2, "requests": [undo(media, 2)["id"]]}, 201)
    alone = dict(brake, delay_us=100, margin_us=brake["deadline_us"] - 100)
    assert call(arch, "GET", "/catalog")["messages"] == [alone]
    assert call(arch, "GET", "/merges/2") == record


def restart_on(server, folder):
    """Stops the server, and starts another on a new copy of this folder's data."""
    server.terminate()
    assert server.wait(20) == 0, "the server didn't stop cleanly"
    shutil.rmtree("earlier", ignore_errors=True)
    shutil.copytree(os.path.join(os.path.dirname(__file__), folder), "earlier")
    return start("earlier")


server = start()
try:
    member, saved, last_merge = try_largest_sizes()
    server.kill()
    server.wait()
    server = start()
    assert call(member, "GET", "/catalog") == saved, "the catalog didn't survive a kill"
    assert call(member, "GET", "/merges/2") == last_merge, "the delays didn't survive a kill"
    assert versions_delaying(member, "body") == [2]
    try_largest_jitter_and_errors(member)
    try_largest_undo(member)

    server = restart_on(server, "before_delays")
    try_data_without_delays()
    for request_title in ["Longer volume", "Later brake"]:
        server = restart_on(server, "before_jitter")
        try_data_without_jitter(request_title)
    for earlier_data in ["before_delays", "before_jitter"]:
        server = restart_on(server, earlier_data)
        try_undoing_an_old_merge()
finally:
    server.kill()
