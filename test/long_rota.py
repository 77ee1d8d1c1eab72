#!/usr/bin/env python3
"""Gives the built server a promise that has been assigned a day at a time for four years, and opens its screens."""
from built_server import call, day, running, timed

DAYS = 4 * 365

with running() as owner_id:
    description = {"title": "Be on call", "contract": "Support", "clause": "", "wording": ""}
    term = {"first": day(0), "last": day(DAYS - 1)}
    promise_id = call("promises/add", details={"description": description, "term": term})
    for offset in range(DAYS):
        dates = {"first": day(offset), "last": day(offset)}
        call("owners/assign", promise_id=promise_id, owner_id=owner_id, dates=dates)

    assert len(timed("promise_view/get", id=promise_id)["assignments"]) == DAYS
    events = timed("history/of_promise", promise_id=promise_id)
    assert [len(event["changes"]) for event in events] == [1] * (DAYS + 1)

    for offset in range(0, DAYS, 4):
        check_in = {"first": day(offset), "last": day(offset + 2), "verdict": "kept", "note": ""}
        call("statements/make", promise_id=promise_id, seen=description, check_in=check_in)
    was = {"description": description, "term": term}
    now = {**was, "description": {**description, "clause": "2"}}
    call("promises/change", id=promise_id, edited={"was": was, "now": now})
    segments = timed("board/get")["contracts"][0]["rows"][0]["segments"]
    assert [segment["reworded_days"] for segment in segments] == [3, 0] * (DAYS // 4)

    quarterly = {**now, "schedule": {"rhythm": "quarterly", "grace": 30}}
    call("promises/change", id=promise_id, edited={"was": now, "now": quarterly})
    segments = timed("board/get")["contracts"][0]["rows"][0]["segments"]
    assert [segment["timing"]["overdue_days"] for segment in segments] == [0, 1] * (DAYS // 4)
    assert timed("reminders/list")[0]["backlog"]["overdue"] == DAYS // 4
