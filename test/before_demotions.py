#!/usr/bin/env python3
"""Starts the built server on data from the release that left a removed administrator's invitees as they were.

Dee invited Eve and Gus, and was marked as having left. Kit invited Ivy, and was made an owner and
then an administrator again. Flo invited Hal. All were invited as administrators, and only Gus accepted.
"""
from built_server import call, running, unpack_data


def owners():
    return [person["name"] for person in call("people/list") if person["role"] == "owner"]


def latest(count):
    return [(entry["by"], *entry["lines"]) for entry in call("company/history", page=1)["entries"][:count]]


unpack_data(__file__)

for _ in range(2):
    with running():
        assert owners() == ["Eve", "Ivy"], owners()
        assert latest(3) == [
            ("The server", "Changed the role of Ivy from administrator to owner."),
            ("The server", "Changed the role of Eve from administrator to owner."),
            ("Administrator", "Changed the role of Kit from owner to administrator."),
        ]

with running():
    [flo] = [person["id"] for person in call("people/list") if person["name"] == "Flo"]
    call("people/set_disabled", id=flo, is_disabled=True)
    assert owners() == ["Eve", "Hal", "Ivy"]
    assert latest(1) == [("Administrator", "Changed the role of Hal from administrator to owner.")]
