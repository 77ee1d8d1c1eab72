#!/usr/bin/env python3
"""Has the built server hand over 1,500 promises whose words are the longest allowed, and restarts it."""
import os
from concurrent.futures import ThreadPoolExecutor

from built_server import call, day, running, timed

PROMISES = 1_500
LETTER = "\U0001f600"
DESCRIPTION = {"title": LETTER * 200, "contract": LETTER * 200, "clause": LETTER * 40, "wording": LETTER * 4000}
TERM = {"first": day(0), "last": None}


def add_promise(owner_id):
    promise_id = call("promises/add", details={"description": DESCRIPTION, "term": TERM})
    call("owners/assign", promise_id=promise_id, owner_id=owner_id, dates=TERM)
    check_in = {"first": day(0), "last": day(30), "verdict": "kept", "note": ""}
    call("statements/make", promise_id=promise_id, seen=DESCRIPTION, check_in=check_in)


os.environ["SMTP"] = "log"
with running() as admin_id:
    call("people/invite", name="Bo", email="bo@example.com", role="owner")
    [bo_id] = [person["id"] for person in call("people/list") if person["id"] != admin_id]
    with ThreadPoolExecutor(16) as pool:
        list(pool.map(add_promise, [admin_id] * PROMISES))

    plan = timed("handovers/plan", old_owner_id=admin_id, first_day=day(60))
    assert len(plan["moves"]) == PROMISES
    timed("handovers/hand_over", old_owner_id=admin_id, new_owner_id=bo_id, first_day=day(60), seen=plan["digest"])

with running():
    assert call("handovers/plan", old_owner_id=bo_id, first_day=day(0)) == plan
    assert call("handovers/plan", old_owner_id=admin_id, first_day=day(60))["moves"] == []
