#!/usr/bin/env python3
"""Has the built server remind 300 owners of 1,500 weekly promises, each unanswered since the year 1."""
import os
import time
from concurrent.futures import ThreadPoolExecutor

from built_server import call, gaps, make_it, reminded, running, timed
from sample_promises import add_promise

OWNERS, PROMISES = 300, 1_500
ADDRESSES = sorted(f"owner{number}@example.com" for number in range(OWNERS))
TERM = {"first": "0001-01-01", "last": None}

# Mail is only set up once it's too early for a round.
with running():
    make_it(2)

os.environ["SMTP"] = "log"
with running() as admin_id:
    for address in ADDRESSES:
        call("people/invite", name=address, email=address, role="owner")
    ids = [person["id"] for person in call("people/list") if person["id"] != admin_id]
    with ThreadPoolExecutor(16) as pool:
        list(pool.map(
            lambda number: add_promise(TERM, [ids[number % OWNERS]], rhythm="weekly", grace=30, title=f"Promise {number}"),
            range(PROMISES),
        ))

    assert all(0 < gap["day_count"] - gap["overdue_days"] <= 36 for gap in gaps())
    assert [owner["is_reminded_today"] for owner in timed("reminders/list")] == [False] * OWNERS

    began = time.monotonic()
    make_it(12)
    assert reminded(OWNERS) == ADDRESSES
    print(f"the round and its mail: {(time.monotonic() - began) * 1000:.0f} ms")
