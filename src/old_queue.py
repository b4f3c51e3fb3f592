"""Answers old_queue.stet by calling legacy/callqueue.py. It converts values, and has no rules."""
from __future__ import annotations

from datetime import datetime
from sys import intern

from callqueue import CallQueue, Record
from stet import Contact, Outcome, Volunteer


class OldQueue:
    def __init__(self, queue: CallQueue):
        self.queue = queue

    @staticmethod
    def open(contacts: list[Contact]) -> OldQueue:
        # Every request compares each record's language, which is quicker if they share one string.
        records = [Record(c.index, c.first_name, c.last_name, c.phone, intern(c.language)) for c in contacts]
        return OldQueue(CallQueue(records))

    def contacts(self) -> list[Contact]:
        return [
            Contact(r.id, r.first_name, r.last_name, r.phone, r.language)
            for r in self.queue.records.values()
        ]

    def choose(self, volunteer: Volunteer, now: datetime) -> int | None:
        return self.queue.next_for(volunteer.name, set(map(intern, volunteer.languages)), now)

    def start_call(self, volunteer: str, contact: int, now: datetime) -> None:
        self.queue.check_out(volunteer, contact, now)

    def report(self, volunteer: str, outcome: Outcome, now: datetime) -> None:
        match outcome:
            case Outcome.call_back(callback):
                # The old records have no place for a callback's language.
                self.queue.report(volunteer, outcome.name, now, callback_at=callback.due)
            case _:
                self.queue.report(volunteer, outcome.name, now)

    def stop_calling(self, contact: int) -> None:
        self.queue.mark_do_not_call(contact)

    def merge(self, kept: int, dropped: int) -> None:
        self.queue.merge(kept, dropped)
