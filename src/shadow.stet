// Runs the two versions side by side. Both choose on every request, one of them leads and has its
// choice rung, and both hear what happened. So they always choose from the same past. In a replay
// neither leads, and the call that's rung is the log's.
import ./book { Book, Call, is_on_file }
import ./campaign { Contact, ContactIndex, Outcome, Volunteer }
import ./history { Entry, History, Household }
import ./old_queue { OldQueue }
import ./referee { Fault, Referee }
import ./selection { Choice }

// Whoever has a pick for a request. The log only has one in a replay.
pub type Chooser = log | old | new

// The choosers that can lead an invented evening.
pub table Version | chooser: Chooser {
  old             | :old
  new             | :new
}

// Where a request for a number comes from. A log also says whom the volunteer was given, which is
// none if they were sent away.
pub type Origin = invented | logged(given: ContactIndex?)

// What one chooser would do. A contact of none sends the volunteer away.
pub data Pick { contact: ContactIndex?, faults: List<Fault> }

// One request for a number.
pub data Turn {
  at: Moment,
  volunteer: Volunteer,
  old_pick: Pick,
  new_choice: Choice?,
  new_faults: List<Fault>,
  log_pick: Pick? = none,       // What really happened, in a replay.
  households: List<Household>,  // Each one that a pick or a fault names, before this call began.
  rung: ContactIndex?,
}

pub fn Turn.new_pick(self) -> Pick {
  Pick { contact: @new_choice?.contact(), faults: @new_faults }
}

pub fn Turn.differs(self) -> Bool { @old_pick.contact != @new_choice?.contact() }

pub fn Turn.has_fault(self) -> Bool {
  @old_pick.faults.size + @new_faults.size > 0
    or (@log_pick is some(pick) and not pick.faults.is_empty())
}

pub type Shadow {
  pub readonly lead: Chooser,  // Whose pick is rung.
  queue: OldQueue,
  pub readonly book: Book,
  referee: Referee,
}
  // While the new selection leads, no household is ever with two volunteers.
  claim if @lead is :new { @book.has_one_volunteer_per_household() }

  // The lead never changes, and whoever is covered by a request not to be called stays covered.
  claim every method {
    @lead == old @lead
      and @book.records.size == (old @book).records.size
      and every index in 0..@book.records.size {
        if (old @book).is_stopped(index) { @book.is_stopped(index) }
      }
  }

  // Nothing undoes a merge.
  claim every method {
    every index, was in (old @book).records {
      if was.is_merged_away { @book.records[index].is_merged_away }
    }
  }

pub table WrongAnswer | message: LogLine {
  misnumbered         | "its records aren't numbered in order"
  unknown_choice      | "it chose a record that isn't on file"
  other_records       | "its records are no longer the ones that it began with"
}

// The contact records are the queue's, which mustn't have been used yet.
pub fn Shadow.new(take queue: OldQueue, lead: Chooser) -> Shadow {
  claim if succeeds { result.lead == lead }

  contacts = queue.contacts()
  for position, contact in contacts {
    if contact.index != position { fail WrongAnswer.misnumbered }
  }

  Shadow { lead, queue, book: Book(contacts), referee: Referee(History(contacts)) }
}

// This includes the records that have been merged away.
pub fn Shadow.contacts(self) -> [Contact] { @referee.history.contacts }

// A volunteer who asks without reporting has given up on their last call.
pub fn Shadow.ask(
  edit self,
  volunteer: Volunteer,
  now: Moment,
  origin: Origin = :invented,
) -> Turn {
  require (origin is :logged(_)) == (@lead is :log)
  require origin is not :logged(some(contact)) or is_on_file(@book.records, contact)

  // Whoever leads, the new choice is made by `choose`, so all that's claimed there holds here. It
  // sees the book once the volunteer's last call is closed.
  claim if succeeds {
    any selection.choose(seen, asker, time) returned choice {
      (choice, asker, time) == (result.new_choice, volunteer, now)
        and book.is_given_up(old @book, seen, volunteer.name, now)
        and gains_only_the_call(seen, @book, volunteer.name, result.rung)
    }
  }

  // This follows from the claim above. It stays because it states the rules by the book as the
  // volunteer found it, so it would catch a mistake in how their last call is closed.
  claim if succeeds {
    keeps_rules_1_to_3(old @book, result.new_choice, volunteer, now)
  }

  claim if succeeds { rings_the_leaders_pick(result, @lead, origin) }

  // The referee's verdict on the new pick is passed on. No test can show that, since it's never a
  // fault.
  claim if succeeds {
    any Referee.judge(_, contact, asker, time) returned faults {
      (contact, asker, time) == (result.new_choice?.contact(), volunteer, now)
        and faults == result.new_faults
    }
  }

  @give_up_call(volunteer.name, now)

  old_choice = @queue.choose(volunteer, now)
  if old_choice is some(contact) and not is_on_file(@book.records, contact) {
    fail WrongAnswer.unknown_choice
  }

  new_choice = selection.choose(@book, volunteer, now)
  old_pick = @judged(old_choice, volunteer, now)
  new_pick = @judged(new_choice?.contact(), volunteer, now)
  log_pick: Pick? = match origin {
    :logged(given) => @judged(given, volunteer, now)
    :invented => none
  }

  picks: List<Pick> = if log_pick is some(pick) {
    [pick, old_pick, new_pick]
  } else {
    [old_pick, new_pick]
  }

  turn = Turn {
    at: now,
    volunteer,
    old_pick,
    new_choice,
    new_faults: new_pick.faults,
    log_pick,
    households: households_named(@referee.history, picks),
    rung: match @lead {
      :log => log_pick?.contact
      :old => old_pick.contact
      :new => new_pick.contact
    },
  }

  if turn.rung is some(contact) {
    @queue.start_call(volunteer.name, contact, now)

    // allow(slow-guard): It searches the open calls, as the top of this function already has.
    @book.start_call(volunteer.name, contact)
    @referee.witness(Entry { at: now, contact, event: :given_to(volunteer.name) })
  }

  turn
}

spec fn gains_only_the_call(
  before: Book,
  after: Book,
  volunteer: Str,
  rung: ContactIndex?,
) -> Bool {
  after.records == before.records
    and after.promises == before.promises
    and identical(after.stopped, before.stopped)
    and if rung is some(contact) {
      after.calls == before.calls + [Call { volunteer, contact }]
    } else {
      after.calls == before.calls
    }
}

// The choice is never covered by a request, or with another volunteer. Subject to that, a due
// callback comes first, even if it's the call that this volunteer is giving up on.
spec fn keeps_rules_1_to_3(book: Book, choice: Choice?, volunteer: Volunteer, now: Moment) -> Bool {
  (choice is not some(chosen)
      or (is_on_file(book.records, chosen.contact())
        and not book.is_closed_to(chosen.contact(), volunteer.name)))
    and every promise in book.promises {
      if promise.callback.due <= now
          and volunteer.languages.has(promise.callback.language)
          and not book.is_closed_to(promise.contact, volunteer.name) {
        choice is some(:callback(kept)) and kept.callback.due <= promise.callback.due
      }
    }
}

spec fn rings_the_leaders_pick(turn: Turn, lead: Chooser, origin: Origin) -> Bool {
  match lead {
    :log =>
      origin == :logged(turn.rung) and turn.log_pick is some(pick) and pick.contact == turn.rung
    :old => turn.rung == turn.old_pick.contact and turn.log_pick is none
    :new => turn.rung == turn.new_choice?.contact() and turn.log_pick is none
  }
}

fn Shadow.judged(self, contact: ContactIndex?, volunteer: Volunteer, now: Moment) -> Pick {
  Pick { contact, faults: @referee.judge(contact, volunteer, now) }
}

fn households_named(history: History, picks: [Pick]) -> List<Household> {
  named = picks.filter_map(pick => pick.contact)
    + picks.flat_map(pick => pick.faults.filter_map(fault => fault.evidence?.contact))

  var households = List<Household>()
  for contact in named { households.push_unique(history.household_of(contact)) }
  households
}

pub fn Shadow.report(edit self, volunteer: Str, outcome: Outcome, now: Moment) {
  claim if succeeds { book.is_reported(old @book, @book, volunteer, outcome, now) }

  // It's only refused if the volunteer has no call.
  claim (fails book.NotOnACall(_)) == ((old @book).call_of(volunteer) is none)

  contact = @book.report(volunteer, outcome, now)
  @pass_on_report(contact, volunteer, outcome, now)
}

// Closes the call that the volunteer hasn't reported, if they have one.
pub fn Shadow.give_up_call(edit self, volunteer: Str, now: Moment) {
  claim if succeeds { book.is_given_up(old @book, @book, volunteer, now) }

  if @book.give_up_call(volunteer, now) is some(contact) {
    @pass_on_report(contact, volunteer, :unfinished, now)
  }
}

// Tells the old queue and the referee of a report that the book has recorded.
fn Shadow.pass_on_report(
  edit self,
  contact: ContactIndex,
  volunteer: Str,
  outcome: Outcome,
  now: Moment,
) {
  @queue.report(volunteer, outcome, now)
  @referee.witness(Entry { at: now, contact, event: :reported(volunteer, outcome) })
}

// Records a request not to be called that came to the office.
pub fn Shadow.write_in(edit self, contact: ContactIndex, now: Moment) {
  claim book.stops_only((old @book).stopped, @book.stopped, @book.records[contact].number)
  claim @book.records == (old @book).records
    and @book.calls == (old @book).calls
    and @book.promises == (old @book).promises

  @book.stop_calling(contact)
  @queue.stop_calling(contact)
  @referee.witness(Entry { at: now, contact, event: :wrote_in })
}

// A logged merge has already happened, so it never waits for a call.
pub fn Shadow.merge(edit self, kept: ContactIndex, dropped: ContactIndex, now: Moment) {
  claim if succeeds { book.is_merged(old @book, @book, kept, dropped) }
  claim if fails book.MergeRefusal(_) { identical(@book, old @book) }
  claim (fails book.MergeRefusal(_))
    == (kept == dropped
      or (old @book).records[kept].is_merged_away
      or (old @book).records[dropped].is_merged_away
      or (@lead is not :log and (old @book).are_on_separate_calls(kept, dropped)))

  // Any other merge that has to wait for two calls still has to. This isn't a rule of its own, but
  // a step in the proof of `Player.run_errands`.
  claim if @lead is not :log {
    every a in 0..@book.records.size {
      every b in 0..@book.records.size {
        if (old @book).are_on_separate_calls(a, b) { @book.are_on_separate_calls(a, b) }
      }
    }
  }

  @book.merge(kept, dropped, can_wait: @lead is not :log)
  @queue.merge(kept, dropped)
  @referee.witness(Entry { at: now, contact: dropped, event: :merged_into(kept) })
}

// Ends the calls that nobody reported, and checks that both versions still have the same records.
pub fn Shadow.close_evening(edit self, now: Moment) {
  // No household is left on a call, none is shut out, and no callback is lost.
  claim if succeeds {
    @book.calls.is_empty()
      and identical(@book.stopped, (old @book).stopped)
      and @book.promises == (old @book).promises
  }

  for done, call in copy @book.calls {
    invariant @book.calls == (old @book).calls[done..]
    invariant identical(@book.stopped, (old @book).stopped)
    invariant @book.promises == (old @book).promises

    @report(call.volunteer, :unfinished, now)
  }

  on_file = @contacts().filter(contact => is_on_file(@book.records, contact.index))
  if @queue.contacts() != on_file { fail WrongAnswer.other_records }
}
