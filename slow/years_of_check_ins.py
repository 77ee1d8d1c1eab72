#!/usr/bin/env python3
"""Gives the built server 600 promises with three owners and five years of weekday check-ins.

It checks what each screen is sent, and that each opens in Chromium within ten seconds. The gate
doesn't run this, so run `stet build && slow/years_of_check_ins.py`, which takes a minute or two.
"""
import os
import sys
import tempfile
from pathlib import Path

PROJECT = Path(__file__).resolve().parent.parent
PORT = os.environ.setdefault("PORT", "8093")
os.environ.update(PROGRAM=str(PROJECT / "tmp/main"), URL=f"http://127.0.0.1:{PORT}", SMTP="log")
sys.path.append(str(PROJECT / "test"))

from built_server import ADMIN, URL, running, spreadsheet, timed
from chromium import open_tab
from weekdays import add_owner, add_weekday_promises


def check_board():
    board = timed("board/get", page=24)
    totals = board["totals"]
    assert board["page_count"] == 24 and sum(len(contract["rows"]) for contract in board["contracts"]) == 25
    assert totals["kept"] == {"day_count": 780_000, "stretch_count": 156_000}
    assert totals["unanswered"] == {"day_count": 312_000, "stretch_count": 156_000}
    assert totals["overdue_days"] == 312_000


def find_gaps(**asked):
    return timed("findings/list", query={"search": "", "filter": "", "sort": "", "page": 1, "page_size": 25, **asked})


def check_replies():
    check_board()
    longest = find_gaps(sort="-day_count", page_size=1000)
    shortest = find_gaps(sort="-day_count", page=156_000 // 25)
    assert longest["match_count"] == 156_000 and len(shortest["rows"]) == 25
    assert {row["day_count"] for row in longest["rows"] + shortest["rows"]} == {2}
    assert find_gaps(search="599", filter="each_owner:Cy")["match_count"] == 260
    assert [owner["backlog"]["overdue"] for owner in timed("reminders/list")] == [312_000] * 3
    rows = [line.split(",") for line in spreadsheet().splitlines()[1:]]
    assert len(rows) == len({(row[2], row[3]) for row in rows}) == 312_000
    assert [(row[5], row[9]) for row in rows if row[6] != "Kept"] == [("2", "2")] * 156_000


def sign_in(tab, name):
    tab.open("/", "Forgot your password?")
    tab.type("[name=email]", f"{name}@example.com")
    tab.type("[name=password]", ADMIN["password"])
    tab.expect(lambda: tab.click("form button", "Sign in"), "71%", "Overdue\n312,000 days")


def sign_out(tab):
    tab.expect(lambda: tab.click("[aria-label='Your menu']"), "Sign out")
    tab.expect(lambda: tab.click("[role=menuitem]", "Sign out"), "Forgot your password?")


def check_administrators_screens(tab, promise_id):
    sign_in(tab, "admin")
    tab.open("/?zoom=all_time&page=24", "Promise 589", "in 156,000 stretches")
    tab.expect(lambda: tab.type("[aria-label=Search]", "Promise 599"), "CONTRACT 19", "in 156,000 stretches")
    tab.open("/gaps", "Gaps (156,000)", "of 156,000", "312,000 days to answer for")
    tab.expect(lambda: tab.type("input[type=search]", "Promise 599"), "of 260")
    tab.open(f"/promises/{promise_id}", "in 260 stretches")
    tab.open("/people", "cy@example.com")
    tab.open("/history", "Invited Cy")
    tab.open("/settings", "Time zone")
    sign_out(tab)


def check_owners_screens(tab):
    sign_in(tab, "ann")
    tab.open("/account", "Current password", "312,000")
    tab.open("/check-in?page=60", "Promise 589", "You have 312,000 days to answer for")
    tab.expect(lambda: tab.click("[aria-label='Check in 11–12 Jan 2020']"), "Put on the record")
    tab.click("[aria-label=Kept]")
    tab.expect(lambda: tab.click("button", "Put on the record"), "You have 311,998 days to answer for")
    sign_out(tab)


with tempfile.TemporaryDirectory(ignore_cleanup_errors=True) as folder:
    os.chdir(folder)
    with running(), open_tab(URL) as tab:
        ids = add_weekday_promises({name: add_owner(name) for name in ["Ann", "Bo", "Cy"]}, count=600, weeks=260)
        check_replies()
        check_administrators_screens(tab, ids[0])
        check_owners_screens(tab)
        assert find_gaps()["match_count"] == 155_999
