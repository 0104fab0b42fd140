"""Starts the built server and calls its exports, for the scripts beside this file."""
import contextlib
import datetime
import json
import os
import pathlib
import subprocess
import time
import urllib.error
import urllib.request
import uuid
import zipfile

URL = os.environ["URL"]
ADMIN = {"email": "admin@example.com", "password": "a-long-password"}
browser = urllib.request.build_opener(urllib.request.HTTPCookieProcessor())


@contextlib.contextmanager
def running_server():
    """Runs the server on whatever is in data/, and kills it afterwards. A sign-in outlasts that."""
    settings = {"ADMIN_EMAIL": ADMIN["email"], "ADMIN_PASSWORD": ADMIN["password"]}
    server = subprocess.Popen(
        [os.environ["PROGRAM"]], env=os.environ | settings, stderr=subprocess.DEVNULL
    )
    try:
        wait_until_started()
        yield
    finally:
        server.kill()
        server.wait()


def wait_until_started():
    for _ in range(300):
        try:
            browser.open(f"{URL}/healthz")
            return
        except OSError:
            time.sleep(0.1)
    raise SystemExit("the server didn't start")


@contextlib.contextmanager
def open_lab(saved=None):
    """Runs the server with its admin signed in. The lab is empty, unless `saved` names a zip here."""
    if saved:
        with zipfile.ZipFile(pathlib.Path(__file__).with_name(saved)) as archive:
            archive.extractall("data")
    with running_server():
        call("account/sign_in", **ADMIN)
        yield


def call(export, **arguments):
    headers = {"Content-Type": "application/json", "Idempotency-Key": str(uuid.uuid4())}
    request = urllib.request.Request(f"{URL}/_calls/{export}", json.dumps(arguments).encode(), headers)
    return json.loads(browser.open(request, timeout=60).read() or "null")


def days_ago(days):
    return str(datetime.date.today() - datetime.timedelta(days=days))


def objects():
    return {it["number"]: it for it in call("overview/objects")}


def tanks():
    return {it["name"]: it for it in call("overview/tanks")}


def edit_object(object_id, **changes):
    entry = call("objects/entry_of", id=object_id)
    call("objects/update", id=object_id, change={"was": entry, "now": entry | changes})


def edit_tank(tank, **changes):
    setup = call("overview/tank", id=tank["id"])["setup"]
    call("tanks/update", id=tank["id"], change={"was": setup, "now": setup | changes})


def expect_refusal(reason, action):
    try:
        action()
    except urllib.error.HTTPError as error:
        reply = error.read().decode()
        assert reason in reply, reply
    else:
        raise AssertionError(f"it wasn't refused with “{reason}”")
