#!/usr/bin/env python3
"""Opens a lab that was saved when unseen characters counted, and invitations had no senders.

twins_lab.zip is the store that the server wrote at commit 766e055. Each object has one weighing.
    Tank A has W-1, and W-1 with a zero-width space. S-1 is out of it, with few of its 60 days.
    Another tank's name is the same but for a second space.
    Ben, an admin, has invited Mika as an admin, and she hasn't accepted.
"""
from lab_server import call, edit_object, edit_tank, expect_refusal, objects, open_lab, tanks

TWINS = ["W-1", "W-1\u200b"]


def check_twins():
    assert set(objects()) == {"S-1", *TWINS} and set(tanks()) == {"Tank A", "Tank  A"}
    for number in TWINS:
        object_id, today = objects()[number]["id"], objects()[number]["progress"]["today"]
        call("weighings/log", seen={"object_id": object_id, "strength": 20}, day=today, grams=1001)
        call("moves/move", seen=call("moves/destinations", id=object_id)[0]["move"])
        edit_object(object_id, steps=[{"strength": 20, "days": 5}])

        shown = objects()[number]
        assert (shown["progress"]["weighings"], shown["progress"]["days_needed"]) == (2, 5)
        assert shown["tank"]["name"] == "Tank  A"

    edit_tank(tanks()["Tank  A"], strengths="20, 30")
    entry = {"number": "W-1\u200d", "name": "Stake", "steps": [{"strength": 20, "days": 1}]}
    expect_refusal("already the number", lambda: call("objects/register", entry=entry))


def check_what_is_out():
    tank = tanks()["Tank A"]
    assert tank["lifted_out"] == 1 and [it["number"] for it in tank["shut_out"]] == ["S-1"]


def people():
    return {it["name"]: it for it in call("people/list")}


def check_invitation():
    call("people/set_disabled", id=people()["Ben"]["id"], is_disabled=True)
    assert people()["Mika"]["is_invited"] and people()["Mika"]["may_change"]
    call("people/withdraw", id=people()["Mika"]["id"])
    assert set(people()) == {"Admin", "Ben"}


with open_lab("twins_lab.zip"):
    check_twins()
    check_what_is_out()
    check_invitation()
