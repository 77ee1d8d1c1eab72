#!/usr/bin/env python3
"""Gives the built server a large company's records, and checks the gaps that it finds in them.

There are 100 promises with two years of weekly statements each. Every tenth statement stops a day
short, so the answer is known. It prints how long each screen's query takes.
"""
from concurrent.futures import ThreadPoolExecutor

from built_server import board_rows, gaps, running, timed
from sample_promises import add_promise, days

PROMISES, WEEKS = 100, 104


def add_with_statements(number, owner_id):
    promise = add_promise(days(0, WEEKS * 7 - 1), [owner_id], title=f"Promise {number}", contract=f"Contract {number % 20}")
    for week in range(WEEKS):
        promise.say_kept(days(week * 7, week * 7 + (5 if week % 10 == 0 else 6)), "Checked.")
    return promise.id


with running() as owner_id:
    with ThreadPoolExecutor(16) as pool:
        ids = list(pool.map(lambda number: add_with_statements(number, owner_id), range(PROMISES)))

    gap_count = PROMISES * len(range(0, WEEKS, 10))
    assert [finding["day_count"] for finding in gaps()] == [1] * gap_count
    assert timed("duties/days_waiting") == gap_count
    assert sorted(row["id"] for row in board_rows()) == sorted(ids)
    assert len(timed("promise_view/get", id=ids[0])["statements"]) == WEEKS
