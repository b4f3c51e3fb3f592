// Runs the two versions side by side. Both choose on every request, one of them leads and has its
// choice rung, and both hear what happened. So they always choose from the same past. In a replay
// neither leads, and the call that's rung is the log's.
import ./book { Book, Call, is_on_file }
import ./campaign { Contact, ContactId, Outcome, Volunteer }
import ./history { Entry, History, Household }
import ./old_queue { OldQueue }
import ./referee { Fault, Referee }
import ./selection { Choice, can_ring_fresh }

// Whoever has a pick for a request. The log only has one in a replay.
pub type Chooser = log | old | new

// The choosers that can lead an invented evening.
pub table Version | chooser: Chooser {
  old             | :old
  new             | :new
}

// Where a request for a number comes from. A log also says whom the volunteer was given, which is
// none if they were sent away.
pub type Origin = invented | logged(given: ContactId?)

// What one chooser would do. A contact of none sends the volunteer away.
pub data Pick { contact: ContactId?, faults: List<Fault> }

// One request for a number.
pub data Turn {
  at: Moment,
  volunteer: Volunteer,
  old_pick: Pick,
  new_choice: Choice?,
  new_faults: List<Fault>,
  log_pick: Pick? = none,       // What really happened, in a replay.
  households: List<Household>,  // Each one that a pick or a fault names, before this call began.
  rung: ContactId?,
}

pub fn Turn.new_pick(self) -> Pick {
  Pick { contact: @new_choice?.contact(), faults: @new_faults }
}

pub fn Turn.differs(self) -> Bool { @old_pick.contact != @new_choice?.contact() }

pub fn Turn.has_fault(self) -> Bool {
  @old_pick.faults.size + @new_faults.size > 0
    or (@log_pick is some(pick) and not pick.faults.is_empty())
}

pub type Shadow {
  pub readonly lead: Chooser,  // Whose pick is rung.
  queue: OldQueue,
  pub readonly book: Book,
  referee: Referee,
}
  // While the new selection leads, no household is ever with two volunteers.
  claim if @lead is :new { @book.has_one_volunteer_per_household() }

  // The lead never changes, and whoever is covered by a request not to be called stays covered.
  claim every method {
    @lead == old @lead
      and @book.records.size == (old @book).records.size
      and every id in 0..@book.records.size {
        if (old @book).is_stopped(id) { @book.is_stopped(id) }
      }
  }

  // Nothing undoes a merge.
  claim every method {
    every id, was in (old @book).records {
      if was.is_merged_away { @book.records[id].is_merged_away }
    }
  }

pub table WrongAnswer | message: LogLine {
  misnumbered         | "its records aren't numbered in order"
  unknown_choice      | "it chose a record that isn't on file"
  other_records       | "its records are no longer the ones that it began with"
}

// The contact records are the queue's, which mustn't have been used yet.
pub fn Shadow.new(take queue: OldQueue, lead: Chooser) -> Shadow {
  claim if succeeds { result.lead == lead }

  contacts = queue.contacts()
  for position, contact in contacts {
    if contact.id != position { fail WrongAnswer.misnumbered }
  }

  Shadow { lead, queue, book: Book(contacts), referee: Referee(History(contacts)) }
}

// This includes the records that have been merged away.
pub fn Shadow.contacts(self) -> [Contact] { @referee.history.contacts }

// A volunteer who asks without reporting has given up on their last call.
pub fn Shadow.ask(
  edit self,
  volunteer: Volunteer,
  now: Moment,
  origin: Origin = :invented,
) -> Turn {
  require (origin is :logged(_)) == (@lead is :log)
  require origin is not :logged(some(contact)) or is_on_file(@book.records, contact)

  // While the new selection leads, nobody is rung who's covered by a request not to be called.
  claim if succeeds and @lead is :new and result.rung is some(contact) {
    contact < @book.records.size and not @book.is_stopped(contact)
  }

  // Whichever version leads, the new one's pick is never covered by a request, or with another
  // volunteer.
  claim if succeeds and result.new_choice?.contact() is some(contact) {
    is_on_file((old @book).records, contact)
      and not (old @book).is_stopped(contact)
      and not (old @book).is_with_another(contact, volunteer.name)
  }

  // A due callback comes first, even if it's the call that this volunteer has just given up on.
  claim if succeeds {
    every promise in (old @book).promises {
      if promise.callback.due <= now
          and volunteer.languages.has(promise.callback.language)
          and not (old @book).is_stopped(promise.contact)
          and not (old @book).is_with_another(promise.contact, volunteer.name) {
        result.new_choice is some(:callback(kept)) and kept.callback.due <= promise.callback.due
      }
    }
  }

  claim if succeeds and result.new_choice is some(:callback(kept)) {
    (old @book).promises.has(kept)
      and kept.callback.due <= now
      and volunteer.languages.has(kept.callback.language)
  }

  // The volunteer is only sent away if there's nobody to ring.
  claim if succeeds and result.new_choice is none {
    every contact in 0..@book.records.size {
      not can_ring_fresh(old @book, contact, volunteer, now)
    }
  }

  // All else that's claimed of `choose` holds here too. It sees the book once the volunteer's last
  // call is closed, and after that the book only gains the call that's rung.
  claim if succeeds {
    any selection.choose(seen, asker, time) returned choice {
      choice == result.new_choice
        and asker == volunteer
        and time == now
        and book.is_given_up(old @book, seen, volunteer.name, now)
        and @book.records == seen.records
        and @book.promises == seen.promises
        and identical(@book.stopped, seen.stopped)
        and if result.rung is some(contact) {
          @book.calls == seen.calls + [Call { volunteer: volunteer.name, contact }]
        } else {
          @book.calls == seen.calls
        }
    }
  }

  claim if succeeds {
    match @lead {
      :new => result.rung == result.new_choice?.contact() and result.log_pick is none
      :old => result.rung == result.old_pick.contact and result.log_pick is none
      :log => {
        origin == :logged(result.rung)
          and result.log_pick is some(pick)
          and pick.contact == result.rung
      }
    }
  }

  // The referee's verdict on the new pick is passed on. No test can show that, since it's never a
  // fault.
  claim if succeeds {
    any Referee.judge(_, choice, asker, time) returned faults {
      choice == result.new_choice?.contact()
        and asker == volunteer
        and time == now
        and faults == result.new_faults
    }
  }

  @give_up_call(volunteer.name, now)

  old_choice = @queue.choose(volunteer, now)
  if old_choice is some(contact) and not is_on_file(@book.records, contact) {
    fail WrongAnswer.unknown_choice
  }

  new_choice = selection.choose(@book, volunteer, now)
  old_pick = @judged(old_choice, volunteer, now)
  new_pick = @judged(new_choice?.contact(), volunteer, now)
  log_pick: Pick? = match origin {
    :logged(given) => @judged(given, volunteer, now)
    :invented => none
  }

  picks: List<Pick> = if log_pick is some(pick) {
    [pick, old_pick, new_pick]
  } else {
    [old_pick, new_pick]
  }

  turn = Turn {
    at: now,
    volunteer,
    old_pick,
    new_choice,
    new_faults: new_pick.faults,
    log_pick,
    households: households_named(@referee.history, picks),
    rung: match @lead {
      :log => log_pick?.contact
      :old => old_pick.contact
      :new => new_pick.contact
    },
  }

  if turn.rung is some(contact) {
    @queue.start_call(volunteer.name, contact, now)

    // allow(slow-guard): It searches the open calls, as the top of this function already has.
    @book.start_call(volunteer.name, contact)
    @referee.witness(Entry { at: now, contact, event: :given_to(volunteer.name) })
  }

  turn
}

fn Shadow.judged(self, contact: ContactId?, volunteer: Volunteer, now: Moment) -> Pick {
  Pick { contact, faults: @referee.judge(contact, volunteer, now) }
}

fn households_named(history: History, picks: [Pick]) -> List<Household> {
  named = picks.filter_map(pick => pick.contact)
    + picks.flat_map(pick => pick.faults.filter_map(fault => fault.evidence?.contact))

  var households = List<Household>()
  for contact in named { households.push_unique(history.household_of(contact)) }
  households
}

pub fn Shadow.report(edit self, volunteer: Str, outcome: Outcome, now: Moment) {
  claim if succeeds { book.is_reported(old @book, @book, volunteer, outcome, now) }

  // It's only refused if the volunteer has no call.
  claim (fails book.NotOnACall(_)) == ((old @book).call_of(volunteer) is none)

  contact = @book.report(volunteer, outcome, now)
  @pass_on_report(contact, volunteer, outcome, now)
}

// Closes the call that the volunteer hasn't reported, if they have one.
pub fn Shadow.give_up_call(edit self, volunteer: Str, now: Moment) {
  claim if succeeds { book.is_given_up(old @book, @book, volunteer, now) }

  if @book.give_up_call(volunteer, now) is some(contact) {
    @pass_on_report(contact, volunteer, :unfinished, now)
  }
}

// Tells the old queue and the referee of a report that the book has recorded.
fn Shadow.pass_on_report(
  edit self,
  contact: ContactId,
  volunteer: Str,
  outcome: Outcome,
  now: Moment,
) {
  @queue.report(volunteer, outcome, now)
  @referee.witness(Entry { at: now, contact, event: :reported(volunteer, outcome) })
}

// Records a request not to be called that came to the office.
pub fn Shadow.write_in(edit self, contact: ContactId, now: Moment) {
  claim book.stops_only((old @book).stopped, @book.stopped, @book.records[contact].number)
  claim @book.records == (old @book).records
    and @book.calls == (old @book).calls
    and @book.promises == (old @book).promises

  @book.stop_calling(contact)
  @queue.stop_calling(contact)
  @referee.witness(Entry { at: now, contact, event: :wrote_in })
}

// A logged merge has already happened, so it never waits for a call.
pub fn Shadow.merge(edit self, kept: ContactId, dropped: ContactId, now: Moment) {
  claim if succeeds { book.is_merged(old @book, @book, kept, dropped) }
  claim if fails book.MergeRefusal(_) { identical(@book, old @book) }
  claim (fails book.MergeRefusal(_))
    == (kept == dropped
      or (old @book).records[kept].is_merged_away
      or (old @book).records[dropped].is_merged_away
      or (@lead is not :log and (old @book).are_on_separate_calls(kept, dropped)))

  // Any other merge that has to wait for two calls still has to. This follows from the claims
  // above, and is a step in the proof of `Player.run_errands`.
  claim if @lead is not :log {
    every a in 0..@book.records.size {
      every b in 0..@book.records.size {
        if (old @book).are_on_separate_calls(a, b) { @book.are_on_separate_calls(a, b) }
      }
    }
  }

  @book.merge(kept, dropped, can_wait: @lead is not :log)
  @queue.merge(kept, dropped)
  @referee.witness(Entry { at: now, contact: dropped, event: :merged_into(kept) })
}

// Ends the calls that nobody reported, and checks that both versions still have the same records.
pub fn Shadow.close_evening(edit self, now: Moment) {
  // No household is left on a call, none is shut out, and no callback is lost.
  claim if succeeds {
    @book.calls.is_empty()
      and identical(@book.stopped, (old @book).stopped)
      and @book.promises == (old @book).promises
  }

  for done, call in copy @book.calls {
    invariant @book.calls == (old @book).calls[done..]
    invariant identical(@book.stopped, (old @book).stopped)
    invariant @book.promises == (old @book).promises

    @report(call.volunteer, :unfinished, now)
  }

  on_file = @contacts().filter(contact => is_on_file(@book.records, contact.id))
  if @queue.contacts() != on_file { fail WrongAnswer.other_records }
}
