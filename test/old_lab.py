#!/usr/bin/env python3
"""Opens a lab that was saved under looser rules, and checks that it's whole and can be worked on.

old_lab.zip is the store that the server wrote at commit 12b0922, so today's couldn't make it again.
    Tank A-1 has W-1, with two equal weights from 2 and 3 January 2020.
    Tank Aー1 has Wー1, with one weight. Both are dated 0027-01-05.
    W-2 was finished, and tank C advanced with W-3, each on weights two minutes apart.
"""
import datetime

from lab_server import call, edit_object, edit_tank, expect_refusal, objects, open_lab, tanks


def check_records():
    found = objects()
    weighings = {number: call("records/of_object", id=it["id"])["weighings"] for number, it in found.items()}
    assert {number: len(it) for number, it in weighings.items()} == {"W-1": 2, "Wー1": 1, "W-2": 2, "W-3": 2}
    assert {name: it["strength"] for name, it in tanks().items()} == {"A-1": 20, "Aー1": 20, "C": 40}
    assert found["W-2"]["status"] == "finished" and found["W-3"]["progress"]["strength"] == 40
    assert found["W-2"]["progress"]["steadiness"] == "too_old"
    assert found["W-1"]["holdup"] == "needs another weighing (its last weighing is too old)"


def check_old_dates():
    tank, progress = tanks()["Aー1"], objects()["Wー1"]["progress"]
    days = datetime.date.fromisoformat(progress["today"]) - datetime.date(27, 1, 5)
    assert tank["since"] == "0027-01-05" and int(progress["days"]) == days.days

    entry = {"number": "W-4", "name": "Stake", "steps": [{"strength": 20, "days": 1}]}
    expect_refusal(
        "the earliest date is 2000-01-01",
        lambda: call("objects/register", entry=entry, tank_id=tank["id"], since="0027-01-05"),
    )


def check_batches():
    twins = [objects()[number]["id"] for number in ("W-1", "Wー1")]
    revision = {"steps": [{"strength": 20, "days": 7}]}
    question = call("batches/ask", action={"set_days": revision}, ids=twins)
    assert call("batches/confirm", seen=question["batch"]) == []
    assert [objects()[number]["progress"]["days_needed"] for number in ("W-1", "Wー1")] == [7, 7]

    listing = {"lines": "W−1\tStake", **revision}
    expect_refusal("already the number", lambda: call("object_lists/register", listing=listing))


def check_twins():
    for number, other_tank in [("W-1", "Aー1"), ("Wー1", "A-1")]:
        object_id = objects()[number]["id"]
        today = objects()[number]["progress"]["today"]
        call("weighings/log", seen={"object_id": object_id, "strength": 20}, day=today, grams=1001)
        moves = {it["name"]: it["move"] for it in call("moves/destinations", id=object_id)}
        call("moves/move", seen=moves[other_tank])
        edit_object(object_id, name="Board", steps=[{"strength": 20, "days": 5}])
        edit_tank(tanks()[other_tank], strengths="20, 30")

        shown = objects()[number]
        assert (shown["name"], shown["progress"]["days_needed"]) == ("Board", 5)
        assert shown["progress"]["steadiness"] == "steady" and shown["tank"]["name"] == other_tank
        assert tanks()[other_tank]["ladder"] == [20, 30]

    for number, taken in [("W-1", "Wー1"), ("Wー1", "W-1"), ("W-3", "W−1")]:
        expect_refusal("already the number", lambda: edit_object(objects()[number]["id"], number=taken))
    expect_refusal("already a tank", lambda: edit_tank(tanks()["Aー1"], name="A-1"))

    edit_object(objects()["Wー1"]["id"], number="W-5")
    edit_tank(tanks()["A-1"], name="B")
    assert set(objects()) == {"W-1", "W-2", "W-3", "W-5"} and set(tanks()) == {"Aー1", "B", "C"}


with open_lab("old_lab.zip"):
    check_records()
    check_old_dates()
    check_batches()
    check_twins()
