#!/usr/bin/env python3
"""Opens a lab that was saved before there was Put back, and puts its objects back.

lifted_lab.zip is the store that the server wrote at commit ffb3382. W-1 and W-2 have 4.1 days each.
    W-1 was moved from Tank A to Tank B, and lifted out alone.
    W-2 was lifted out of Tank A as a batch.
"""
from lab_server import call, open_lab


def places():
    return [
        (it.get("tank", {}).get("name"), it.get("lifted_from_name"), it["progress"]["days"])
        for it in call("overview/objects")
    ]


with open_lab("lifted_lab.zip"):
    assert places() == [(None, "Tank B", 4.1), (None, "Tank A", 4.1)]

    one, two = [it["id"] for it in call("overview/objects")]
    call("moves/put_back", seen=call("records/of_object", id=one)["put_back_question"]["offer"])
    question = call("batches/ask", action="put_back", ids=[two])
    assert call("batches/confirm", seen=question["batch"]) == []
    assert places() == [("Tank B", None, 4.1), ("Tank A", None, 4.1)]
