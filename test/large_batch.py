#!/usr/bin/env python3
"""Takes 500 objects, with the longest labels and plans, through each batch of the built server."""
import time
import urllib.error
from concurrent.futures import ThreadPoolExecutor

from lab_server import call, days_ago, open_lab, running_server

COUNT, MOST_SECONDS = 500, 5
CELL = "𩸽" * 80  # Four bytes each.


def timed(name, export, **arguments):
    started = time.monotonic()
    reply = call(export, **arguments)
    seconds = time.monotonic() - started
    print(f"{name}: {export} took {seconds * 1000:.0f} ms")
    assert seconds < MOST_SECONDS
    return reply


def act(name, action, ids):
    question = timed(name, "batches/ask", action=action, ids=ids)
    assert len(question["objects"]) + len(question["stops"]) == COUNT
    return timed(name, "batches/confirm", seen=question["batch"])


def add_tank(name):
    return call("tanks/add", setup={"name": name, "strengths": "1, 2"}, strength=None, since=days_ago(9))


def register(tank_id):
    lines = "".join(f"{CELL[:27]}{i:03}\t{CELL}\t{CELL}\t{CELL}\r\n" for i in range(COUNT))
    steps = [{"strength": strength, "days": 9999} for strength in range(1, 101)]
    listed = {"listing": {"lines": lines, "steps": steps}, "tank_id": tank_id, "since": days_ago(9)}
    assert len(timed("list", "object_lists/preview", **listed)) == COUNT
    timed("list", "object_lists/register", **listed)
    try:
        call("object_lists/register", **listed)
    except urllib.error.HTTPError as error:
        assert error.read().decode().count("is already the number of") == COUNT
    else:
        raise AssertionError("the same list was saved twice")


def make_steady(object_id):
    for day in (days_ago(4), days_ago(2)):
        call("weighings/log_earlier", id=object_id, grams=1000, day=day, time_of_day="10:00")


with open_lab():
    first, second = add_tank("Tank A"), add_tank("Tank B")
    register(first)
    ids = [it["id"] for it in call("overview/objects")]
    with ThreadPoolExecutor(8) as pool:
        list(pool.map(make_steady, ids))

    assert act("lift out", "lift_out", ids) == []
    assert act("put back", "put_back", ids) == []
    assert len(call("overview/tank", id=first)["objects"]) == COUNT
    assert len(act("refused put back", "put_back", ids)) == COUNT
    assert act("lift out again", "lift_out", ids) == []
    emptied = timed("all out", "overview/tanks")[0]
    assert emptied["lifted_out"] == len(emptied["shut_out"]) == COUNT
    timed("all out", "advancing/advance", seen=emptied["advance"], warned_of=ids)
    assert act("move", {"move": second}, ids) == []
    assert len(act("refused finish", "finish", ids)) == COUNT
    steps = [{"strength": 1, "days": 1}] + [{"strength": it, "is_taken_out": True} for it in range(2, 101)]
    assert act("set days", {"set_days": {"steps": steps}}, ids) == []
    assert act("finish", "finish", ids) == []

with running_server():
    assert [it["status"] for it in call("overview/objects")] == ["finished"] * COUNT
    assert len(call("journal/about", id=second)) == 4
