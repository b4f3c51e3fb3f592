// Plays invented evenings of calls through a Shadow, a minute at a time.
import random { Rng }
import ./book { Book, has_the_same_calls }
import ./campaign { Callback, Contact, ContactIndex, Language, Outcome, Volunteer }
import ./old_queue { OldQueue }
import ./shadow { Shadow, Turn, Version }
import ./town { Duplicate, HouseholdCount, Town }

// Python's dates end in the year 9999, and the first evening is in 1970.
pub type EveningCount = Int where 1 <= it <= 2_900_000

// That's one for each household of the largest town.
pub type VolunteerCount = Int where 1 <= it <= 5_000_000

pub data Plan {
  seed: Int,
  evenings: EveningCount,
  households: HouseholdCount,
  volunteers: VolunteerCount,
  lead: Version,
}

// Numbers are handed out from 18:00 to 20:00. The evening closes when the longest call has ended.
const calling_minutes = 120
const longest_call_minutes = 25

fn time_of(evening: Int, minute: Int) -> Moment {
  Moment.epoch() + 24h * evening + 18h + 1m * minute
}

spec fn is_a_calling_minute(time: Moment, evenings: Int) -> Bool {
  minutes = (time - time_of(0, 0)).seconds() / 60
  (evening, minute) = (minutes / (24 * 60), minutes % (24 * 60))
  0 <= evening < evenings and 0 <= minute < calling_minutes and time == time_of(evening, minute)
}

// A volunteer's place for one evening. When they're next free, they report and then ask again.
data Seat { volunteer: Volunteer, free_at: Int = 0, to_report: Outcome? = none }

spec fn reports_in_time(seat: Seat, minute: Int) -> Bool {
  seat.to_report is none or minute <= seat.free_at < calling_minutes + longest_call_minutes
}

// The office's work, which goes on during the calls.
type Task = merge(Duplicate) | write_in(ContactIndex)
data Errand { at: Moment, task: Task }

spec fn is_done(book: Book, task: Task) -> Bool {
  match task {
    :write_in(contact) => contact < book.records.size and book.is_stopped(contact)
    :merge(duplicate) => {
      max(duplicate.kept, duplicate.dropped) < book.records.size
        and book.are_housemates(duplicate.kept, duplicate.dropped)
        and book.records[duplicate.dropped].is_merged_away
    }
  }
}

// Only a merge may be put off, and only while it's of two households that are both on a call.
spec fn must_wait(book: Book, task: Task) -> Bool {
  task is :merge(duplicate)
    and max(duplicate.kept, duplicate.dropped) < book.records.size
    and book.are_on_separate_calls(duplicate.kept, duplicate.dropped)
}

// The errands are those still to do.
type Player { rng: Rng, town: Town, shadow: Shadow, errands: List<Errand> }
  claim is_latest_first(@errands)
  claim @shadow.lead is not :log

spec fn is_latest_first(errands: [Errand]) -> Bool {
  every i in 0..errands.size {
    every j in 0..i { errands[j].at >= errands[i].at }
  }
}

spec fn Player.has_lost_none_of(self, errands: [Errand]) -> Bool {
  every errand in errands { @errands.has(errand) or is_done(@shadow.book, errand.task) }
}

spec fn were_run_on_time(errands: [Errand], until: Moment) -> Bool {
  every errand in errands {
    errand.at >= until or Player.run_errands(_, errand.at) called
  }
}

// Passes each request for a number to `on_turn`, with the contact file.
pub fn play<E>(plan: Plan, on_turn: fn([Contact], Turn) fails E) {
  claim if succeeds { Shadow.close_evening.calls.size == plan.evenings }
  claim if succeeds { Shadow.close_evening never failed }

  // Nobody is chosen from records that are out of date. Each errand that has come is done by then,
  // unless it's waiting for two other volunteers' calls.
  claim before Shadow.ask(seen, asker, now) {
    any invent_errands returned all_errands {
      every errand in all_errands {
        errand.at > now
          or is_done(seen.book, errand.task)
          or (must_wait(seen.book, errand.task) and seen.book.call_of(asker.name) is none)
      }
    }
  }

  // Once the office has asked to merge my records, whether or not that's been done, a call or a
  // request not to be called on either of my numbers closes both.
  claim before Shadow.ask(seen, asker, now) {
    any invent_errands returned all_errands {
      every errand in all_errands {
        if errand.at <= now and errand.task is :merge(duplicate) {
          seen.book.is_closed_to(duplicate.kept, asker.name)
            == seen.book.is_closed_to(duplicate.dropped, asker.name)
        }
      }
    }
  }

  // The errands are run in the very minute that each one comes, even if nobody asks for a number
  // then. So none is first tried, and recorded, at a later time.
  claim before Player.run_errands(_, now) {
    any invent_errands returned all_errands { were_run_on_time(all_errands, now) }
  }

  var rng = random.new(plan.seed)
  invented = Town.invent(edit rng, plan.households)
  errands = invent_errands(edit rng, invented, plan.evenings)
  spec planned = errands
  both = Shadow(OldQueue.open(invented.contacts), plan.lead.chooser)
  var player = Player { rng, town: invented, shadow: both, errands }

  for evening in 0..plan.evenings {
    invariant player.has_lost_none_of(planned)
    invariant were_run_on_time(planned, time_of(evening, 0))

    var seats =
      List.filled_by(plan.volunteers, position => Seat { volunteer: town.volunteer(position) })
    for minute in 0..calling_minutes + longest_call_minutes {
      invariant player.has_lost_none_of(planned)
      invariant were_run_on_time(planned, time_of(evening, minute))

      player.run_errands(time_of(evening, minute))
      for position, edit seat in seats {
        invariant player.has_lost_none_of(planned)
        invariant were_run_on_time(planned, time_of(evening, minute + 1))
        invariant every i in 0..seats.size {
          reports_in_time(seats[i], if i < position { minute + 1 } else { minute })
        }

        if player.take_turn(edit seat, evening, minute) is some(turn) {
          on_turn(player.shadow.contacts(), turn)
        }
      }
    }

    // Closing the evening would lose any report that was still to come.
    prove every seat in seats { seat.to_report is none }
    closing = time_of(evening, calling_minutes + longest_call_minutes)
    player.shadow.close_evening(closing)
    player.run_errands(closing)

    // No call is left to wait for, so every errand that has come is done.
    prove every errand in planned {
      errand.at > closing or is_done(player.shadow.book, errand.task)
    }
  }
}

fn invent_errands(edit rng: Rng, invented: Town, evenings: EveningCount) -> List<Errand> {
  claim is_latest_first(result)
  claim every errand in result { is_a_calling_minute(errand.at, evenings) }

  var tasks = invented.duplicates.map(duplicate => Task.merge(duplicate))
  for contact in invented.contacts {
    if rng.chance(0.02) { tasks.push(:write_in(contact.index)) }
  }

  var errands = List<Errand>()
  for task in tasks {
    errands.push(Errand { at: time_of(rng.below(evenings), rng.below(calling_minutes)), task })
  }

  errands.sorted_by(errand => errand.at).reversed()
}

fn Player.run_errands(edit self, now: Moment) {
  // A request not to be called takes effect once it has come, and isn't lost before then.
  claim if succeeds {
    every errand in old @errands {
      if errand.at > now {
        @errands.has(errand)
      } else if errand.task is :write_in(contact) {
        contact < @shadow.book.records.size and @shadow.book.is_stopped(contact)
      }
    }
  }

  // So does a merge, unless both its households are on a call. Then it's kept too.
  claim if succeeds {
    @has_lost_none_of(old @errands)
      and every errand in @errands { errand.at > now or must_wait(@shadow.book, errand.task) }
  }

  // Nothing is passed on before it has come, or with any time but the present.
  claim before Shadow.write_in(_, contact, time) {
    time == now
      and any errand in old @errands { errand.at <= now and errand.task == :write_in(contact) }
  }

  claim before Shadow.merge(_, kept, dropped, time) {
    time == now and any errand in old @errands {
      errand.at <= now and errand.task == :merge(Duplicate { kept, dropped })
    }
  }

  // No call is ended, and no earlier errand is undone.
  claim has_the_same_calls((old @shadow).book, @shadow.book)
  claim every task: Task {
    if is_done((old @shadow).book, task) { is_done(@shadow.book, task) }
  }

  var put_off = List<Errand>()
  while @errands.last() is some(errand) and errand.at <= now {
    invariant @errands.is_prefix_of(old @errands)
    invariant has_the_same_calls((old @shadow).book, @shadow.book)
    invariant every task: Task {
      if is_done((old @shadow).book, task) { is_done(@shadow.book, task) }
    }

    invariant every i in @errands.size..(old @errands).size {
      spec done = (old @errands)[i]
      done.at <= now and (put_off.has(done) or is_done(@shadow.book, done.task))
    }

    invariant every i, waiting in put_off {
      waiting.at <= now
        and must_wait(@shadow.book, waiting.task)
        and (every later in @errands { waiting.at <= later.at })
        and every j in 0..i { put_off[j].at <= waiting.at }
    }

    match errand.task {
      :write_in(contact) => @shadow.write_in(contact, now)
      :merge(duplicate) => @shadow.merge(
        duplicate.kept, duplicate.dropped, now,
      ) catch book.MergeRefusal(refusal) {
        match refusal {
          :both_on_a_call => put_off.push(errand)
          :not_two_records => panic("no record is in two duplicates")
        }
      }
    }

    _ = @errands.pop()
  }

  @errands += put_off.reversed()
}

// Returns none unless the volunteer asks for a number in this minute.
fn Player.take_turn(edit self, edit seat: Seat, evening: Int, minute: Int) -> Turn? {
  // A volunteer who is free makes their report first, however late it is.
  claim if succeeds and minute >= (old seat).free_at and (old seat).to_report is some(outcome) {
    any Shadow.report(_, name, reported, time) returned _ {
      name == seat.volunteer.name and reported == outcome and time == time_of(evening, minute)
    }
  }

  claim if minute < (old seat).free_at { seat == old seat }

  // Each request for a number is handed back, and none is made up.
  claim if succeeds {
    every Shadow.ask returned asked { result == asked }
  }

  claim if succeeds and result is some(turn) { Shadow.ask returned turn }

  // What comes of a new call is kept to be reported, before the evening closes.
  claim if succeeds {
    every invent_call returned call { seat.to_report == call.0 }
  }

  claim if succeeds and minute >= (old seat).free_at and seat.to_report is not none {
    minute < seat.free_at < calling_minutes + longest_call_minutes
  }

  if minute < seat.free_at { return none }
  now = time_of(evening, minute)
  if seat.to_report.take() is some(outcome) { @shadow.report(seat.volunteer.name, outcome, now) }
  if minute >= calling_minutes { return none }

  // A merge may have been waiting for the call that has just ended.
  @shadow.give_up_call(seat.volunteer.name, now)
  @run_errands(now)

  turn = @shadow.ask(seat.volunteer, now)
  (outcome, minutes) = match turn.rung {
    some(contact) => invent_call(edit @rng, seat.volunteer, @town.spoken[contact], now)
    none => (none, 15)
  }

  seat.to_report = outcome
  seat.free_at = minute + minutes
  turn
}

// Returns what the volunteer will report, if anything, and in how many minutes they'll be free.
fn invent_call(
  edit rng: Rng,
  volunteer: Volunteer,
  spoken: Language,
  now: Moment,
) -> (Outcome?, Int) {
  if rng.chance(0.02) { return (none, rng.between(20, 60)) }  // The volunteer wanders off.
  if rng.chance(0.35) { return (:no_answer, rng.between(2, 3)) }
  if rng.chance(0.15) { return (:do_not_call, 2) }
  if not volunteer.speaks(spoken) or rng.chance(0.2) {
    wait = if rng.chance(0.6) { 10m * rng.between(1, 6) } else { 24h }
    return (:call_back(Callback { due: now + wait, language: spoken }), 3)
  }

  (
    :talked,
    if rng.chance(0.9) { rng.between(4, 12) } else { rng.between(13, longest_call_minutes) },
  )
}
