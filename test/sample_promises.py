"""Adds promises to the built server. Every script counts its days from the same Monday, 6 January 2020."""
from dataclasses import dataclass
from datetime import date, timedelta

from built_server import call


def day(offset):
    return str(date(2020, 1, 6) + timedelta(days=offset))


def days(first, last):
    return {"first": day(first), "last": day(last)}


@dataclass
class Promise:
    id: str
    details: dict

    def assign(self, owner_id, dates):
        call("owners/assign", promise_id=self.id, owner_id=owner_id, dates=dates)

    def vouching(self, dates, note=""):
        """Gives the arguments of a statement that those days were kept."""
        check_in = {**dates, "verdict": "kept", "note": note}
        return {"promise_id": self.id, "seen": self.details["description"], "check_in": check_in}

    def say_kept(self, dates, note=""):
        call("statements/make", **self.vouching(dates, note))

    def change(self, **parts):
        self.details = call("promises/change", id=self.id, edited={"was": self.details, "now": {**self.details, **parts}})


def add_promise(term, owner_ids=(), rhythm="no_rhythm", grace=5, **words):
    """Each owner holds the whole term. `words` can give the title, contract, clause and wording."""
    description = {"title": "Insure it", "contract": "Lease", "clause": "", "wording": "", **words}
    details = {"description": description, "term": term, "schedule": {"rhythm": rhythm, "grace": grace}}
    promise = Promise(call("promises/add", details=details), details)
    for owner_id in owner_ids:
        promise.assign(owner_id, term)
    return promise
