#!/usr/bin/env python3
"""Gives the built server 600 promises with three owners and five years of weekday check-ins, and asks for each screen."""
import os

from built_server import call, running, timed
from weekdays import add_owner, add_promises, sign_in, spreadsheet

os.environ["SMTP"] = "log"
with running():
    add_promises({name: add_owner(name) for name in ["Ann", "Bo", "Cy"]}, count=600, weeks=260)

    timed("board/get")
    timed("findings/list")
    assert [owner["backlog"]["overdue"] for owner in timed("reminders/list")] == [312_000] * 3
    rows = [line.split(",") for line in spreadsheet().splitlines()[1:]]
    assert len(rows) == len({(row[2], row[3]) for row in rows}) == 312_000
    assert [(row[5], row[9]) for row in rows if row[6] != "Kept"] == [("2", "2")] * 156_000

    sign_in("Ann")
    timed("board/get")
    assert timed("duties/days_waiting") == timed("duties/worklist")["days_waiting"] == 312_000
