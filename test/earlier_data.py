#!/usr/bin/env python3
"""Starts the built server on data that the release before the company history saved, and changes it.

That has two people named Ann, a canceled invitation to Cy, and a promise for March 2026. Ann said
that 10 to 12 March were broken, and Dee both withdrew that and said that March was kept.
"""
import os
import urllib.error

from built_server import call, running, sign_in, unpack_data

APRIL = {"first": "2026-04-01", "last": "2026-04-30"}


def status_of(export, **arguments):
    try:
        call(export, **arguments)
    except urllib.error.HTTPError as refusal:
        return refusal.code
    return 200


def rename(person_id, name):
    return status_of("people/rename", id=person_id, change={"was": "Ann", "now": name})


unpack_data(__file__)

os.environ["SMTP"] = "log"
with running():
    sign_in("dee")
    ids = {person["email"].split("@")[0]: person["id"] for person in call("people/list")}
    [row] = call("board/get")["contracts"][0]["rows"]
    [march] = row["segments"]
    assert (march["span"], march["kind"], march["reworded_days"]) == (row["term"], "kept", 0)
    assert [owner["name"] for owner in march["owners"]] == ["Ann", "Dee"]

    promise = call("promise_view/get", id=row["id"])
    was = {"description": promise["description"], "term": {"first": "2026-03-01", "last": "2026-03-31"}}
    now = {**was, "term": {"first": "2026-03-01", "last": APRIL["last"]}}
    call("promises/change", id=row["id"], edited={"was": was, "now": now})
    for name in ["ann", "other.ann"]:
        call("owners/assign", promise_id=row["id"], owner_id=ids[name], dates=APRIL)
        sign_in(name)
        check_in = {**APRIL, "verdict": "kept", "note": ""}
        call("statements/make", promise_id=row["id"], seen=promise["description"], check_in=check_in)
        sign_in("dee")
        call("people/set_disabled", id=ids[name], is_disabled=True)
        assert (rename(ids[name], "Ann"), rename(ids[name], "ANN")) == (200, 400)

    assert (rename(ids["ann"], "Ann Lee"), rename(ids["other.ann"], "Ann Ng")) == (200, 200)
    assert len(call("company/history", page=1)["entries"]) == 2
    call("people/invite", name="Cy", email="cy@example.com", role="owner")
    assert len(call("company/history", page=1)["entries"]) == 3

    check_in = {"first": "2026-03-01", "last": "2026-03-09", "verdict": "kept", "note": ""}
    call("statements/make", promise_id=row["id"], seen=promise["description"], check_in=check_in)
    call("withdrawals/withdraw", promise_id=row["id"], statement_id=promise["statements"][1]["id"], reason="A slip")
