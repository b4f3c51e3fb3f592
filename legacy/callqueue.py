"""The campaign's older calling queue.

It keeps the contact records, and remembers attempts and unfinished calls. Its callback and
household rules are the ones being replaced, so their weak spots are here on purpose. README.md
lists them.
"""
from dataclasses import dataclass, field
from datetime import datetime, timedelta

MAX_ATTEMPTS = 3
REST = timedelta(hours=1)  # A family is left alone for this long after any attempt.
CALL_TIMEOUT = timedelta(minutes=15)  # A call that's still open after this is presumed dropped.
CALLBACK_GRACE = timedelta(minutes=30)  # A due callback is saved this long for whoever promised it.


@dataclass
class Attempt:
    at: datetime
    volunteer: str
    result: str


@dataclass(eq=False)  # A record only equals itself, so it's quick to find in a large family.
class Record:
    id: int
    first_name: str
    last_name: str
    phone: str
    language: str
    do_not_call: bool = False
    attempts: list[Attempt] = field(default_factory=list)
    callback_at: datetime | None = None
    callback_owner: str | None = None
    checked_out_at: datetime | None = None

    def family_key(self):
        return (self.phone, self.last_name)

    def is_out(self, now):
        return self.checked_out_at is not None and now - self.checked_out_at < CALL_TIMEOUT

    def is_resting(self, now):
        return bool(self.attempts) and now - self.attempts[-1].at < REST

    def is_finished(self):
        return len(self.attempts) >= MAX_ATTEMPTS or any(a.result == "talked" for a in self.attempts)


class CallQueue:
    def __init__(self, records):
        self.records = {record.id: record for record in records}
        self.families = {}
        for record in records:
            self.families.setdefault(record.family_key(), []).append(record)
        self.open_calls = {}  # The id that each volunteer has yet to report on.
        self.merged_into = {}

    def find(self, id):
        while id in self.merged_into:
            id = self.merged_into[id]
        return self.records[id]

    def next_for(self, volunteer, languages, now):
        """Returns the id to ring next, or None. Nothing changes until it's checked out."""
        best = None
        standings = {}  # By family, so that a large one is looked through once, and not for each member.
        for record in self.records.values():
            if record.language not in languages:
                continue
            rank = self._rank(record, volunteer, now)
            if rank is not None and (best is None or rank < best[0]) and self._is_free(record, now, standings):
                best = (rank, record.id)
        return None if best is None else best[1]

    def _rank(self, record, volunteer, now):
        """Dropped calls come first, then callbacks, then whoever has been tried least."""
        if record.checked_out_at is not None:
            return (0, record.checked_out_at)
        if record.callback_at is not None:
            wait = timedelta() if record.callback_owner == volunteer else CALLBACK_GRACE
            return (1, record.callback_at) if now - record.callback_at >= wait else None
        return None if record.is_finished() else (2, len(record.attempts))

    def _is_free(self, record, now, standings):
        key = record.family_key()
        standing = standings.get(key)
        if standing is None:
            standing = standings[key] = self._standing(self.families[key], now)
        if standing == "resting":
            return record.checked_out_at is not None or record.callback_at is not None
        return standing == "free"

    def _standing(self, family, now):
        if any(member.do_not_call or member.is_out(now) for member in family):
            return "held"
        return "resting" if any(member.is_resting(now) for member in family) else "free"

    def check_out(self, volunteer, id, now):
        self.records[id].checked_out_at = now
        self.open_calls[volunteer] = id

    def report(self, volunteer, result, now, callback_at=None):
        record = self.find(self.open_calls.pop(volunteer))
        record.checked_out_at = None
        record.attempts.append(Attempt(now, volunteer, result))
        if result == "do_not_call":
            record.do_not_call = True
        if result != "unfinished":
            record.callback_at = callback_at
            record.callback_owner = volunteer if callback_at else None

    def mark_do_not_call(self, id):
        self.find(id).do_not_call = True

    def merge(self, keep_id, drop_id):
        """Deletes a duplicate. Its attempts move to the record that's kept, but its flag doesn't."""
        keep, drop = self.records[keep_id], self.records.pop(drop_id)
        self.families[drop.family_key()].remove(drop)
        self.merged_into[drop_id] = keep_id
        keep.attempts = sorted(keep.attempts + drop.attempts, key=lambda attempt: attempt.at)
        if keep.callback_at is None:
            keep.callback_at, keep.callback_owner = drop.callback_at, drop.callback_owner
