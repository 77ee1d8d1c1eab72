#!/usr/bin/env python3
"""Buries a deletion under a flood of renames with the longest names, and finds it in the company history."""
from built_server import call, day, running, timed

RENAMES = 5_000

with running() as admin_id:
    description = {"title": "Insure it", "contract": "Lease", "clause": "", "wording": ""}
    details = {"description": description, "term": {"first": day(0), "last": day(30)}}
    promise_id = call("promises/add", details=details)
    call("promises/delete", id=promise_id, seen={"details": details, "assignments": []})

    name = "Administrator"
    for number in range(RENAMES):
        name = call("people/rename", id=admin_id, change={"was": name, "now": chr(0x1F600 + number % 2) * 100})

    last_page = timed("company/history", page=1)["page_count"]
    [oldest] = timed("company/history", page=last_page)["entries"]
    assert oldest["lines"][0].startswith("Deleted “Insure it”")
    assert call("company/history", page=2**53 - 1)["entries"] == []
