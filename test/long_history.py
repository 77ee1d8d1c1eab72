#!/usr/bin/env python3
"""Buries a deletion under a flood of renames with the longest names, and finds it in the company history."""
from built_server import call, running, timed
from sample_promises import add_promise, days

RENAMES = 5_000

with running() as admin_id:
    promise = add_promise(days(0, 30), title="Insure it")
    call("promises/delete", id=promise.id, seen={"details": promise.details, "assignments": []})

    name = "Administrator"
    for number in range(RENAMES):
        name = call("people/rename", id=admin_id, change={"was": name, "now": chr(0x1F600 + number % 2) * 100})

    last_page = timed("company/history", page=1)["page_count"]
    [oldest] = timed("company/history", page=last_page)["entries"]
    assert oldest["lines"][0].startswith("Deleted “Insure it”")
    assert call("company/history", page=2**53 - 1)["entries"] == []
