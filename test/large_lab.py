#!/usr/bin/env python3
"""Fills the built server with a large lab, and checks its answers, before and after a restart."""
import datetime
import json
import os
import subprocess
import time
import urllib.request
import uuid
from concurrent.futures import ThreadPoolExecutor

TANKS, OBJECTS_PER_TANK, WEEKS = 5, 60, 20
URL = os.environ["URL"]
ADMIN = {"email": "admin@example.com", "password": "a-long-password"}
browser = urllib.request.build_opener(urllib.request.HTTPCookieProcessor())


def start_server():
    settings = {"ADMIN_EMAIL": ADMIN["email"], "ADMIN_PASSWORD": ADMIN["password"]}
    server = subprocess.Popen(
        [os.environ["PROGRAM"]], env=os.environ | settings, stderr=subprocess.DEVNULL
    )
    for _ in range(300):
        try:
            browser.open(f"{URL}/healthz")
            return server
        except OSError:
            time.sleep(0.1)
    server.kill()
    raise SystemExit("the server didn't start")


def call(export, **arguments):
    headers = {"Content-Type": "application/json", "Idempotency-Key": str(uuid.uuid4())}
    request = urllib.request.Request(f"{URL}/_calls/{export}", json.dumps(arguments).encode(), headers)
    return json.loads(browser.open(request, timeout=60).read() or "null")


def weeks_ago(weeks):
    return str(datetime.date.today() - datetime.timedelta(weeks=weeks))


def add_steady_object(tank_id, number):
    steps = [{"strength": strength, "days": 100} for strength in (20, 40)]
    entry = {"number": number, "name": "Stake", "steps": steps}
    object_id = call("objects/register", entry=entry, tank_id=tank_id, since=weeks_ago(WEEKS))
    for week in range(WEEKS, 0, -1):
        weighing = {"grams": 1000 - week, "day": weeks_ago(week), "time_of_day": "10:00"}
        call("weighings/log_earlier", id=object_id, **weighing)


def fill_lab():
    for tank in range(TANKS):
        setup = {"name": f"Tank {tank}", "strengths": "20, 40"}
        tank_id = call("tanks/add", setup=setup, strength=None, since=weeks_ago(WEEKS))
        numbers = [f"W-{tank}-{i}" for i in range(OBJECTS_PER_TANK)]
        with ThreadPoolExecutor(8) as pool:
            list(pool.map(lambda number: add_steady_object(tank_id, number), numbers))


def holdups_by_strength():
    started = time.monotonic()
    tanks = call("overview/tanks")
    print(f"listed the tanks in {(time.monotonic() - started) * 1000:.0f} ms")
    return [(tank["strength"], sum(1 for it in tank["objects"] if it.get("holdup"))) for tank in tanks]


server = start_server()
try:
    call("account/sign_in", **ADMIN)
    fill_lab()
    assert holdups_by_strength() == [(20, 0)] * TANKS
    call("advancing/advance", seen=call("overview/tanks")[0]["advance"])

    server.kill()
    server.wait()
    server = start_server()
    assert holdups_by_strength() == [(40, OBJECTS_PER_TANK)] + [(20, 0)] * (TANKS - 1)
finally:
    server.kill()
    server.wait()
