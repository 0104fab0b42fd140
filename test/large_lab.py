#!/usr/bin/env python3
"""Fills the built server with a large lab, and checks its answers, before and after a restart."""
import time
from concurrent.futures import ThreadPoolExecutor

from lab_server import call, days_ago, open_lab, running_server

TANKS, OBJECTS_PER_TANK, WEEKS = 5, 60, 20


def weeks_ago(weeks):
    return days_ago(7 * weeks)


def add_steady_object(tank_id, number):
    steps = [{"strength": strength, "days": 100} for strength in (20, 40)]
    entry = {"number": number, "name": "Stake", "steps": steps}
    object_id = call("objects/register", entry=entry, tank_id=tank_id, since=weeks_ago(WEEKS))
    for week in range(WEEKS, 0, -1):
        weighing = {"grams": 1000 - week, "day": weeks_ago(week), "time_of_day": "10:00"}
        call("weighings/log_earlier", id=object_id, **weighing)


def fill_lab():
    for tank in range(TANKS):
        setup = {"name": f"Tank {tank}", "strengths": "20, 40"}
        tank_id = call("tanks/add", setup=setup, strength=None, since=weeks_ago(WEEKS))
        numbers = [f"W-{tank}-{i}" for i in range(OBJECTS_PER_TANK)]
        with ThreadPoolExecutor(8) as pool:
            list(pool.map(lambda number: add_steady_object(tank_id, number), numbers))


def holdups_by_strength():
    started = time.monotonic()
    tanks = call("overview/tanks")
    print(f"listed the tanks in {(time.monotonic() - started) * 1000:.0f} ms")
    return [(tank["strength"], sum(1 for it in tank["objects"] if it.get("holdup"))) for tank in tanks]


with open_lab():
    fill_lab()
    assert holdups_by_strength() == [(20, 0)] * TANKS
    call("advancing/advance", seen=call("overview/tanks")[0]["advance"], warned_of=[])

with running_server():
    assert holdups_by_strength() == [(40, OBJECTS_PER_TANK)] + [(20, 0)] * (TANKS - 1)
