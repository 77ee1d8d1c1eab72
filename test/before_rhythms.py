#!/usr/bin/env python3
"""Starts the built server on data that the release before rhythms saved, and has it make a round of reminders.

That has a promise with gaps in the names of Ann, the administrator and nobody, a deleted promise from
which Ann had been removed, and Bo, who holds nothing.
"""
import os

from built_server import call, make_it, reminded, running, spreadsheet, unpack_data
from sample_promises import add_promise, days

# What that release's spreadsheet said, and then the days overdue.
ROWS = [
    "Lease,,Insure it,2026-01-01,2026-01-02,2,Gap: no owner,Nobody,0,2",
    "Lease,,Insure it,2026-01-03,2026-01-20,18,Kept,Administrator,0,0",
    "Lease,,Insure it,2026-01-21,2026-01-31,11,Gap: no statement,Administrator,0,0",
    "Lease,,Insure it,2026-02-01,2026-03-31,59,Gap: no statement,Ann,0,0",
]

unpack_data(__file__)

# Mail isn't set up yet, so there's no round.
with running():
    assert spreadsheet().splitlines()[1:] == ROWS
    [row] = call("board/get")["contracts"][0]["rows"]
    assert call("promise_view/get", id=row["id"])["schedule"]["rhythm"] == "no_rhythm"
    [deletion] = call("company/history", page=1)["entries"]
    events = call("history/of_deleted", promise_id=deletion["deleted_id"])["events"]
    assert events[0]["changes"][0].startswith("Removed Ann")

    # Bo's mail will show that the round has been made.
    [bo] = [person["id"] for person in call("people/list") if person["name"] == "Bo"]
    add_promise(days(0, 30), [bo], rhythm="weekly", grace=1, title="Heat it")
    make_it(12)

os.environ["SMTP"] = "log"
with running() as admin_id:
    assert reminded(1) == ["bo@example.com"]
    assert [owner["is_reminded_today"] for owner in call("reminders/list") if owner["id"] == admin_id] == [False]
