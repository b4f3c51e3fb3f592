// The new selection: who a volunteer should ring next.
import ./book { Book, Promise, Record, is_on_file }
import ./campaign { ContactIndex, Language, Volunteer }
import ./phone { Number }

// Someone who has been rung this often is only rung again for a callback.
const max_attempts = 3

// Whom to ring, and why. A fresh call is in the language that the person last asked for, or else
// the one on file.
pub type Choice = callback(Promise) | fresh(ContactIndex, Language)

pub fn Choice.contact(self) -> ContactIndex {
  match self {
    :callback(promise) => promise.contact
    :fresh(contact, _) => contact
  }
}

pub spec fn Choice.is_spoken_by(self, volunteer: Volunteer) -> Bool {
  match self {
    :callback(promise) => volunteer.languages.has(promise.callback.language)
    :fresh(_, language) => volunteer.languages.has(language)
  }
}

spec fn can_keep(book: Book, promise: Promise, volunteer: Volunteer, now: Moment) -> Bool {
  promise.callback.due <= now
    and volunteer.languages.has(promise.callback.language)
    and not book.is_stopped(promise.contact)
    and not book.is_on_a_call(promise.contact)
}

spec fn is_cooling_off(book: Book, contact: Int, now: Moment) -> Bool {
  any other in 0..book.records.size {
    book.are_housemates(contact, other)
      and book.records[other].rests_until is some(end)
      and now < end
  }
}

spec fn can_ring_fresh(book: Book, contact: Int, volunteer: Volunteer, now: Moment) -> Bool {
  record = book.records[contact]
  not (record.is_merged_away or record.has_talked or record.attempts >= 3)
    and volunteer.languages.has(record.requested_language else record.filed_language)
    and not book.is_stopped(contact)
    and not book.is_on_a_call(contact)
    and not is_cooling_off(book, contact, now)
    and not any promise in book.promises { book.are_housemates(contact, promise.contact) }
}

// Fresh calls go to whoever has been tried least, and then in the file's order.
spec fn is_no_later(records: [Record], a: Int, b: Int) -> Bool {
  records[a].attempts < records[b].attempts
    or (records[a].attempts == records[b].attempts and a <= b)
}

pub fn choose(book: Book, volunteer: Volunteer, now: Moment) -> Choice? {
  // Nobody is rung who shares a household with a request not to be called, or with an open call.
  claim if result is some(choice) {
    is_on_file(book.records, choice.contact())
      and not book.is_stopped(choice.contact())
      and not book.is_on_a_call(choice.contact())
  }

  // The same harm in terms of numbers alone, whatever a household is taken to be.
  claim if result is some(choice) {
    spec number = book.records[choice.contact()].number
    not book.stopped.has(number)
      and every call in book.calls { book.records[call.contact].number != number }
  }

  // A due callback comes before any fresh call, and the longest overdue comes first.
  claim every promise in book.promises {
    if can_keep(book, promise, volunteer, now) {
      result is some(:callback(chosen)) and chosen.callback.due <= promise.callback.due
    }
  }

  claim if result is some(:callback(chosen)) {
    book.promises.has(chosen) and can_keep(book, chosen, volunteer, now)
  }

  // Of two that are due at the same time, the earlier promise is kept first.
  claim if result is some(:callback(chosen)) {
    every position, promise in book.promises {
      if can_keep(book, promise, volunteer, now) and promise.callback.due == chosen.callback.due {
        book.promises[..position + 1].has(chosen)
      }
    }
  }

  // A fresh call follows every rule, and a volunteer is only sent away if there's nobody to ring.
  claim if result is some(:fresh(chosen, language)) {
    spec record = book.records[chosen]
    can_ring_fresh(book, chosen, volunteer, now)
      and language == (record.requested_language else record.filed_language)
  }

  claim if result is none {
    every contact in 0..book.records.size { not can_ring_fresh(book, contact, volunteer, now) }
  }

  // Nobody who could have had the fresh call was ahead of the person who got it.
  claim if result is some(:fresh(chosen, _)) {
    every other in 0..book.records.size {
      if can_ring_fresh(book, other, volunteer, now) { is_no_later(book.records, chosen, other) }
    }
  }

  var blocked = unreachable_households(book)
  due = book.promises.filter(promise => {
    promise.callback.due <= now
      and volunteer.speaks(promise.callback.language)
      and not blocked.has(book.records[promise.contact].household)
  })

  if due.min_by(promise => promise.callback.due) is some(promise) { return :callback(promise) }

  blocked.add_all(waiting_households(book, now))
  contact = try least_tried(book.records, volunteer, blocked)
  :fresh(contact, book.records[contact].language())
}

// Returns the households that can't be rung even for a callback.
fn unreachable_households(book: Book) -> Set<Number> {
  claim every index in 0..book.records.size {
    result.has(book.records[index].household)
      == (book.is_stopped(index) or book.is_on_a_call(index))
  }

  var households = Set<Number>()
  for record in book.records {
    if book.stopped.has(record.number) { households.add(record.household) }
  }

  for call in book.calls { households.add(book.records[call.contact].household) }
  households
}

// Returns the households that are cooling off, or that expect their next call to be a callback.
fn waiting_households(book: Book, now: Moment) -> Set<Number> {
  claim every index in 0..book.records.size {
    result.has(book.records[index].household)
      == (is_cooling_off(book, index, now)
        or any promise in book.promises { book.are_housemates(index, promise.contact) })
  }

  var households = Set<Number>()
  for record in book.records {
    if record.rests_until is some(end) and now < end { households.add(record.household) }
  }

  for promise in book.promises { households.add(book.records[promise.contact].household) }
  households
}

fn needs_a_call(record: Record) -> Bool {
  not record.is_merged_away and not record.has_talked and record.attempts < max_attempts
}

fn is_candidate(record: Record, volunteer: Volunteer, blocked: Set<Number>) -> Bool {
  needs_a_call(record) and volunteer.speaks(record.language()) and not blocked.has(record.household)
}

// A tie goes to the earlier record. The old queue has the same order, so the two only differ where
// their rules do.
fn least_tried(records: [Record], volunteer: Volunteer, blocked: Set<Number>) -> ContactIndex? {
  claim if result is some(chosen) {
    chosen < records.size and is_candidate(records[chosen], volunteer, blocked)
  }

  claim every index, record in records {
    if is_candidate(record, volunteer, blocked) {
      result is some(chosen) and is_no_later(records, chosen, index)
    }
  }

  var best: ContactIndex? = none
  for index, record in records {
    if best is some(chosen) and records[chosen].attempts <= record.attempts { continue }
    if is_candidate(record, volunteer, blocked) { best = index }
  }

  best
}
