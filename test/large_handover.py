#!/usr/bin/env python3
"""Has the built server hand over 1,500 promises whose words are the longest allowed, and restarts it."""
import os
from concurrent.futures import ThreadPoolExecutor

from built_server import call, running, timed
from sample_promises import add_promise, day, days

PROMISES = 1_500
LETTER = "\U0001f600"
DESCRIPTION = {"title": LETTER * 200, "contract": LETTER * 200, "clause": LETTER * 40, "wording": LETTER * 4000}
TERM = {"first": day(0), "last": None}


def add_with_statement(owner_id):
    add_promise(TERM, [owner_id], **DESCRIPTION).say_kept(days(0, 30))


os.environ["SMTP"] = "log"
with running() as admin_id:
    call("people/invite", name="Bo", email="bo@example.com", role="owner")
    [bo_id] = [person["id"] for person in call("people/list") if person["id"] != admin_id]
    with ThreadPoolExecutor(16) as pool:
        list(pool.map(add_with_statement, [admin_id] * PROMISES))

    plan = timed("handovers/plan", old_owner_id=admin_id, first_day=day(60))
    assert len(plan["moves"]) == PROMISES
    timed("handovers/hand_over", old_owner_id=admin_id, new_owner_id=bo_id, first_day=day(60), seen=plan["digest"])

with running():
    assert call("handovers/plan", old_owner_id=bo_id, first_day=day(0)) == plan
    assert call("handovers/plan", old_owner_id=admin_id, first_day=day(60))["moves"] == []
