#!/usr/bin/env python3
"""Gives the built server a promise that has been assigned a day at a time for four years, and opens its screens."""
from built_server import running, timed
from sample_promises import add_promise, days

DAYS = 4 * 365

with running() as owner_id:
    promise = add_promise(days(0, DAYS - 1), title="Be on call", contract="Support")
    for offset in range(DAYS):
        promise.assign(owner_id, days(offset, offset))

    assert len(timed("promise_view/get", id=promise.id)["assignments"]) == DAYS
    events = timed("history/of_promise", promise_id=promise.id)
    assert [len(event["changes"]) for event in events] == [1] * (DAYS + 1)

    for offset in range(0, DAYS, 4):
        promise.say_kept(days(offset, offset + 2))
    promise.change(description={**promise.details["description"], "clause": "2"})
    segments = timed("board/get")["contracts"][0]["rows"][0]["segments"]
    assert [segment["reworded_days"] for segment in segments] == [3, 0] * (DAYS // 4)

    promise.change(schedule={"rhythm": "quarterly", "grace": 30})
    segments = timed("board/get")["contracts"][0]["rows"][0]["segments"]
    assert [segment["timing"]["overdue_days"] for segment in segments] == [0, 1] * (DAYS // 4)
    assert timed("reminders/list")[0]["backlog"]["overdue"] == DAYS // 4
