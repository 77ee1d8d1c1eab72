#!/usr/bin/env python3
"""Gives the built server 600 promises with three owners and five years of weekday check-ins, and asks for each screen."""
import os

from built_server import call, running, timed
from weekdays import add_owner, add_promises, sign_in, spreadsheet

WEEKEND = {"first": "2022-01-15", "last": "2022-01-16", "verdict": "kept", "note": ""}


def check_board():
    board = timed("board/get", page=24)
    totals = board["totals"]
    assert board["page_count"] == 24 and sum(len(contract["rows"]) for contract in board["contracts"]) == 25
    assert totals["kept"] == {"day_count": 780_000, "stretch_count": 156_000}
    assert totals["unanswered"] == {"day_count": 312_000, "stretch_count": 156_000}
    assert totals["overdue_days"] == 312_000


def find_gaps(**asked):
    return timed("findings/list", query={"search": "", "filter": "", "sort": "", "page": 1, "page_size": 25, **asked})


os.environ["SMTP"] = "log"
with running():
    add_promises({name: add_owner(name) for name in ["Ann", "Bo", "Cy"]}, count=600, weeks=260)

    check_board()
    longest = find_gaps(sort="-day_count", page_size=1000)
    shortest = find_gaps(sort="-day_count", page=156_000 // 25)
    assert longest["match_count"] == 156_000 and len(shortest["rows"]) == 25
    assert {row["day_count"] for row in longest["rows"] + shortest["rows"]} == {2}
    assert find_gaps(search="599", filter="each_owner:Cy")["match_count"] == 260
    assert [owner["backlog"]["overdue"] for owner in timed("reminders/list")] == [312_000] * 3
    rows = [line.split(",") for line in spreadsheet().splitlines()[1:]]
    assert len(rows) == len({(row[2], row[3]) for row in rows}) == 312_000
    assert [(row[5], row[9]) for row in rows if row[6] != "Kept"] == [("2", "2")] * 156_000

    sign_in("Ann")
    check_board()
    worklist = timed("duties/worklist", page=60)
    assert timed("duties/days_waiting") == worklist["days_waiting"] == 312_000
    duty = worklist["entries"][9]["duty"]
    call("statements/make", promise_id=duty["promise_id"], seen=duty["description"], check_in=WEEKEND)
    assert call("duties/days_waiting") == 311_998

    sign_in("admin")
    assert find_gaps()["match_count"] == 155_999
