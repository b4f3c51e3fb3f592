// What the new selection knows about the old queue's contacts. It keeps its own account of calls,
// callbacks and requests not to be called, because the old records lose some of those in a merge.
//
// It records each call that's rung, whether the new selection chose it, the old queue did or a log
// says that it was made. The last two can break the rules, so the book refuses no call, and
// selection.stet is what keeps the new choices within them.
import ./campaign { Callback, Contact, ContactIndex, Language, Outcome }
import ./phone { Number }

pub data Record {
  number: Number,
  household: Number,  // One of the household's numbers, which stands for them all.
  filed_language: Language,
  requested_language: Language? = none,
  attempts: Int = 0,
  has_talked: Bool = false,
  rests_until: Moment? = none,

  // A record that's merged away is never rung. It stays, so that its number is still the
  // household's.
  is_merged_away: Bool = false,
}

pub data Call { volunteer: Text, contact: ContactIndex }
pub data Promise { contact: ContactIndex, callback: Callback }

pub type Book {
  pub readonly records: List<Record>,
  pub readonly stopped: Set<Number> = Set(),  // The numbers that asked not to be called.
  pub readonly calls: List<Call> = [],        // Those that haven't been reported.
  pub readonly promises: List<Promise> = [],
  // Of each household, so a merge needn't search the file.
  members: Map<Number, List<ContactIndex>>,
}
  claim lists_the_households(@members, @records)
  claim every call in @calls { is_on_file(@records, call.contact) }
  claim every promise in @promises { is_on_file(@records, promise.contact) }

  // A volunteer has one call at a time.
  claim every i in 0..@calls.size {
    every j in 0..i { @calls[i].volunteer != @calls[j].volunteer }
  }

  // Everyone on a number is in one household.
  claim every a in 0..@records.size {
    every b in 0..@records.size {
      if @records[a].number == @records[b].number { @records[a].household == @records[b].household }
    }
  }

  // Nothing takes back a request not to be called, changes a number or splits a household.
  claim every method {
    has_the_same_numbers(old self, self)
      and (every number in old @stopped { @stopped.has(number) })
      and every a in 0..@records.size {
        every b in 0..@records.size {
          if (old self).are_housemates(a, b) { @are_housemates(a, b) }
        }
      }
  }

  // So whoever is covered by a request stays covered. That follows, and stays as rule 1 of
  // NOTES.md.
  claim every method {
    every index in 0..@records.size {
      if (old self).is_stopped(index) { @is_stopped(index) }
    }
  }

spec fn lists_the_households(members: Map<Number, List<ContactIndex>>, records: [Record]) -> Bool {
  (every index in 0..records.size {
    members.get(records[index].household) is some(listed) and listed.has(index)
  })
    and every household, listed in members {
      every index in listed {
        index < records.size and records[index].household == household
      }
    }
}

pub fn is_on_file(records: [Record], contact: ContactIndex) -> Bool {
  contact < records.size and not records[contact].is_merged_away
}

pub spec fn Book.are_housemates(self, a: Int, b: Int) -> Bool {
  @records[a].household == @records[b].household
}

pub spec fn Book.is_stopped(self, contact: Int) -> Bool {
  any other in 0..@records.size {
    @are_housemates(contact, other) and @stopped.has(@records[other].number)
  }
}

pub spec fn Book.is_on_a_call(self, contact: Int) -> Bool {
  any call in @calls { @are_housemates(contact, call.contact) }
}

spec fn Book.is_with_another(self, contact: Int, volunteer: Str) -> Bool {
  any call in @calls {
    call.volunteer != volunteer and @are_housemates(contact, call.contact)
  }
}

// The new selection never gives a volunteer a number that's closed to them (see `Shadow.ask`).
pub spec fn Book.is_closed_to(self, contact: ContactIndex, volunteer: Str) -> Bool {
  contact < @records.size and (@is_stopped(contact) or @is_with_another(contact, volunteer))
}

// Joining two such households would put one with two volunteers.
pub spec fn Book.are_on_separate_calls(self, a: Int, b: Int) -> Bool {
  not @are_housemates(a, b) and @is_on_a_call(a) and @is_on_a_call(b)
}

pub spec fn Book.has_one_volunteer_per_household(self) -> Bool {
  every i in 0..@calls.size {
    every j in 0..i { not @are_housemates(@calls[i].contact, @calls[j].contact) }
  }
}

pub spec fn has_the_same_numbers(before: Book, after: Book) -> Bool {
  after.records.size == before.records.size
    and every index, was in before.records { after.records[index].number == was.number }
}

// Unlike the numbers, the households only stay the same until there's a merge.
pub spec fn has_the_same_households(before: Book, after: Book) -> Bool {
  has_the_same_numbers(before, after) and every index, was in before.records {
    after.records[index].household == was.household
      and after.records[index].is_merged_away == was.is_merged_away
  }
}

pub spec fn has_the_same_calls(before: Book, after: Book) -> Bool {
  after.calls.size == before.calls.size and every i, call in before.calls {
    after.calls[i].volunteer == call.volunteer
      and call.contact < after.records.size
      and after.are_housemates(after.calls[i].contact, call.contact)
  }
}

pub spec fn stops_only(before: Set<Number>, after: Set<Number>, asked: Number) -> Bool {
  every number: Number { after.has(number) == (before.has(number) or number == asked) }
}

pub fn Book.new(contacts: [Contact]) -> Book {
  claim if succeeds {
    result.records.size == contacts.size and result.calls.is_empty()
  }

  // Each number is its own household until there's a merge.
  claim if succeeds {
    every index in 0..contacts.size {
      spec record = result.records[index]
      phone.parse(contacts[index].phone) == record.number and record.household == record.number
    }
  }

  // Nobody begins shut out, and only a number that can't be read is refused.
  claim succeeds == every contact in contacts { phone.parse(contact.phone) is not none }
  claim if succeeds {
    result.stopped.is_empty()
      and result.promises.is_empty()
      and every index, record in result.records {
        record == Record {
          number: record.number,
          household: record.number,
          filed_language: contacts[index].language,
          requested_language: none,
          attempts: 0,
          has_talked: false,
          rests_until: none,
          is_merged_away: false,
        }
      }
  }

  var records = List<Record>(), members = Map<Number, List<ContactIndex>>()
  for contact in contacts {
    number = contact.number()
    members.get_or_insert(number, []).push(records.size)
    records.push(Record { number, household: number, filed_language: contact.language })
  }

  Book { records, members }
}

pub fn Record.language(self) -> Language { @requested_language else @filed_language }

pub fn Book.call_of(self, volunteer: Str) -> Int? {
  // Other claims lean on this function, so it has its own.
  claim (result is none) == every call in @calls { call.volunteer != volunteer }
  claim if result is some(position) { @calls[position].volunteer == volunteer }

  @calls.find_where(call => call.volunteer == volunteer)
}

// Says whether anyone in the household has asked not to be called.
pub fn Book.must_not_call(self, contact: ContactIndex) -> Bool {
  require contact < @records.size
  claim result == @is_stopped(contact)

  housemates = @members.get(@records[contact].household) else panic("every household is listed")
  housemates.any(index => @stopped.has(@records[index].number))
}

pub fn Book.start_call(edit self, volunteer: Str, contact: ContactIndex) {
  require is_on_file(@records, contact), @call_of(volunteer) is none
  claim @calls == old @calls + [Call { volunteer, contact }]
  claim @promises == old @promises and @records == old @records
  claim identical(@stopped, old @stopped)
  claim if (old self).has_one_volunteer_per_household() and not (old self).is_on_a_call(contact) {
    @has_one_volunteer_per_household()
  }

  @calls.push(Call { volunteer, contact })
}

pub fn Book.stop_calling(edit self, contact: ContactIndex) {
  require contact < @records.size
  claim stops_only(old @stopped, @stopped, @records[contact].number)
  claim @calls == old @calls and @promises == old @promises and @records == old @records

  @stopped.add(@records[contact].number)
}

// How long a household is left alone after a call.
table cooling_off(outcome: Outcome) -> Duration {
  :no_answer or :unfinished                => 1h
  :talked or :call_back(_) or :do_not_call => 20h
}

// Says whether a call to the person settles a callback that they were promised.
fn settles(outcome: Outcome, callback: Callback, now: Moment) -> Bool {
  match outcome {
    :talked | :call_back(_) | :do_not_call => true
    :no_answer => callback.due <= now
    :unfinished => false  // The number may never have been dialed.
  }
}

// Says all that a report does to the book. It takes its periods and cases from NOTES.md and
// README.md, and not from the two functions above, so that it can catch a slip in them.
pub spec fn is_reported(
  before: Book,
  after: Book,
  volunteer: Str,
  outcome: Outcome,
  now: Moment,
) -> Bool {
  position = before.call_of(volunteer) else return false
  rung = before.calls[position].contact
  is_answered = outcome is not :no_answer | :unfinished
  was = before.records[rung]
  record = after.records[rung]
  rested = now + if is_answered { 20h } else { 1h }
  still_owed = before.promises.filter(promise => {
    promise.contact != rung
      or not (is_answered or (outcome is :no_answer and promise.callback.due <= now))
  })

  after.calls == before.calls.without(position)
    and after.records.size == before.records.size
    and after.records == before.records.with_item_at(rung, record)
    and record.attempts == was.attempts + 1
    and record == Record {
      ..was,
      attempts: record.attempts,
      has_talked: was.has_talked or outcome is :talked,
      rests_until: if was.rests_until is some(end) and end > rested { end } else { rested },
      requested_language: if outcome is :call_back(callback) {
        callback.language
      } else {
        was.requested_language
      },
    }
    and (if outcome is :call_back(callback) {
      after.promises == still_owed + [Promise { contact: rung, callback }]
    } else {
      after.promises == still_owed
    })
    and if outcome is :do_not_call {
      stops_only(before.stopped, after.stopped, was.number)
    } else {
      identical(after.stopped, before.stopped)
    }
}

pub data NotOnACall {}

// Ends the volunteer's call, and returns whom it was to.
pub fn Book.report(edit self, volunteer: Str, outcome: Outcome, now: Moment) -> ContactIndex {
  claim fails == ((old self).call_of(volunteer) is none)
  claim if fails { identical(self, old self) }
  claim if succeeds { is_reported(old self, self, volunteer, outcome, now) }

  // These two follow from `is_reported`. They stay because they state rules 1 and 2 of NOTES.md in
  // terms of households, so they would catch a mistake that it shared with the code.
  claim every index in 0..@records.size {
    @is_stopped(index)
      == ((old self).is_stopped(index)
        or (outcome is :do_not_call and any call in old @calls {
          call.volunteer == volunteer and @are_housemates(index, call.contact)
        }))
  }

  claim if (old self).has_one_volunteer_per_household() { @has_one_volunteer_per_household() }

  contact = @calls.remove(@call_of(volunteer) else fail NotOnACall {}).contact
  @promises.retain(promise => {
    promise.contact != contact or not settles(outcome, promise.callback, now)
  })

  edit record = @records[contact]
  record.attempts += 1
  rested = now + cooling_off(outcome)
  record.rests_until = max(record.rests_until else rested, rested)
  match outcome {
    :talked => record.has_talked = true
    :call_back(callback) => {
      record.requested_language = callback.language
      @promises.push(Promise { contact, callback })
    }
    :do_not_call => { @stopped.add(record.number) }
    :no_answer | :unfinished => {}
  }

  contact
}

// Says what it does to the book when a volunteer gives up on any call that they haven't reported.
pub spec fn is_given_up(before: Book, after: Book, volunteer: Str, now: Moment) -> Bool {
  if before.call_of(volunteer) is none {
    identical(after, before)
  } else {
    is_reported(before, after, volunteer, :unfinished, now)
  }
}

// Closes the call that the volunteer hasn't reported, if they have one, and returns whom it was to.
pub fn Book.give_up_call(edit self, volunteer: Str, now: Moment) -> ContactIndex? {
  claim is_given_up(old self, self, volunteer, now)

  @report(volunteer, :unfinished, now) catch NotOnACall(_) { none }
}

pub type MergeRefusal = not_two_records | both_on_a_call

fn Book.has_call_to(self, household: Number) -> Bool {
  @calls.any(call => @records[call.contact].household == household)
}

fn Book.merge_refusal(
  self,
  kept: ContactIndex,
  dropped: ContactIndex,
  can_wait: Bool,
) -> MergeRefusal? {
  if kept == dropped or @records[kept].is_merged_away or @records[dropped].is_merged_away {
    return :not_two_records
  }

  if not can_wait { return none }
  (own, other) = (@records[kept].household, @records[dropped].household)
  if own != other and @has_call_to(own) and @has_call_to(other) { :both_on_a_call } else { none }
}

// Says all that a merge does to the book.
pub spec fn is_merged(
  before: Book,
  after: Book,
  kept: ContactIndex,
  dropped: ContactIndex,
) -> Bool {
  (own, other) = (before.records[kept], before.records[dropped])
  person = after.records[kept]
  moved_calls = before.calls.map(call => {
    if call.contact == dropped { Call { ..call, contact: kept } } else { call }
  })

  after.calls == moved_calls
    and identical(after.stopped, before.stopped)
    and after.promises == before.promises.map(promise => {
      if promise.contact == dropped { Promise { ..promise, contact: kept } } else { promise }
    })
    and person.attempts == own.attempts + other.attempts
    and person == Record {
      ..own,
      attempts: person.attempts,
      has_talked: own.has_talked or other.has_talked,
      requested_language: if own.requested_language is none {
        other.requested_language
      } else {
        own.requested_language
      },
    }
    and after.records.size == before.records.size
    and every index, was in before.records {
      index == kept
        or after.records[index] == Record {
          ..was,
          household: if before.are_housemates(index, dropped) {
            own.household
          } else {
            was.household
          },
          is_merged_away: was.is_merged_away or index == dropped,
        }
    }
}

// Merges two records of one person, which makes one household of both their numbers. A call to the
// dropped record goes on as a call to the kept one, so that's whose report it will be. A merge
// that can't wait is made even if that leaves the household with two volunteers.
pub fn Book.merge(edit self, kept: ContactIndex, dropped: ContactIndex, can_wait: Bool = true) {
  require kept < @records.size, dropped < @records.size
  claim fails
    == (kept == dropped
      or (old @records)[kept].is_merged_away
      or (old @records)[dropped].is_merged_away
      or (can_wait and (old self).are_on_separate_calls(kept, dropped)))
  claim if fails { identical(self, old self) }
  claim if succeeds { is_merged(old self, self, kept, dropped) }

  // These two follow from `is_merged`, and stay for the same reason as those in `report`.
  claim if succeeds and ((old self).is_stopped(kept) or (old self).is_stopped(dropped)) {
    every index in 0..@records.size {
      if (old self).are_housemates(index, kept) or (old self).are_housemates(index, dropped) {
        @is_stopped(index)
      }
    }
  }

  claim if can_wait and (old self).has_one_volunteer_per_household() {
    @has_one_volunteer_per_household()
  }

  if @merge_refusal(kept, dropped, can_wait) is some(refusal) { fail refusal }

  duplicate = @records[dropped]
  move_household(edit @records, edit @members, duplicate.household, @records[kept].household)
  for edit promise in @promises {
    if promise.contact == dropped { promise.contact = kept }
  }

  for edit call in @calls {
    if call.contact == dropped { call.contact = kept }
  }

  @records[dropped].is_merged_away = true
  edit person = @records[kept]
  person.attempts += duplicate.attempts
  person.has_talked = person.has_talked or duplicate.has_talked
  person.requested_language = person.requested_language else duplicate.requested_language
}

fn move_household(
  edit records: List<Record>,
  edit members: Map<Number, List<ContactIndex>>,
  from: Number,
  to: Number,
) {
  proved require lists_the_households(members, records), members.has(from)
  claim records.size == (old records).size
  claim every index in 0..records.size {
    spec before = (old records)[index]
    records[index]
      == if before.household == from { Record { ..before, household: to } } else { before }
  }

  claim lists_the_households(members, records)

  if from == to { return }
  moved = members.swap_remove(from) else panic("every household is listed")
  for done, index in moved {
    invariant every other in 0..records.size {
      spec before = (old records)[other]
      records[other]
        == if moved[..done].has(other) { Record { ..before, household: to } } else { before }
    }

    records[index].household = to
  }

  members.get_or_insert(to, []).extend(moved)
}
