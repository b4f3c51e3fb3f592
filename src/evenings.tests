import ./helpers { ann, ben, call_back, contacts_of, kim, luis, omar, rosa, rosa_again, street }
import ./model { Model }
import ./old_queue { Legacy }
import ./referee { Rule }

fn turns_of(plan: Plan) -> List<Turn> {
  var turns = List<Turn>()
  play(plan, (_, turn) => turns.push(turn))
  turns
}

const usual = Plan { seed: 1, evenings: 3, households: 60, volunteers: 4, lead: :old }

test "a seed always gives the same evenings, and another seed gives others" {
  expect turns_of(usual) == turns_of(usual)
  expect turns_of(usual) != turns_of(Plan { ..usual, seed: 2 })
}

test "the evenings catch the old queue breaking every rule" {
  var broken = Set<Rule>()
  for seed in 1..=3 {
    for turn in turns_of(Plan { ..usual, seed }) {
      broken.extend(turn.old_pick.faults.map(fault => fault.rule))
    }
  }

  expect broken == Set.of(Rule.all)
}

type Few = Int where 1 <= it <= 6
type Street = Int where 1 <= it <= 30

test "the referee never finds a fault in the new selection" (
  seed: Int,
  lead: Version,
  volunteers: Few,
  households: Street,
) {
  for turn in turns_of(Plan { seed, evenings: 2, households, volunteers, lead }) {
    expect turn.new_faults == []
  }
}

// Returns a Player for the street, with the new selection leading. The errands are in time order.
fn player_of_street(errands: [Errand]) -> Player {
  var rng = random.new(1)
  invented = Town.invent(edit rng, 20)
  both = Shadow(OldQueue.open(street()), :new)
  Player { rng, town: invented, shadow: both, errands: errands.reversed() }
}

fn merge_at(minute: Int, kept: ContactIndex, dropped: ContactIndex) -> Errand {
  Errand { at: time_of(0, minute), task: :merge(Duplicate { kept, dropped }) }
}

test "a merge that's refused is tried again once either call has ended" {
  errands = [merge_at(0, rosa, rosa_again)]
  var player = player_of_street(errands)
  expect player.shadow.ask(ann, time_of(0, 0)).rung == rosa
  expect player.shadow.ask(ben, time_of(0, 0)).rung == kim

  player.run_errands(time_of(0, 1))
  expect player.errands == errands
  player.shadow.report(each("Ann", "Ben"), :talked, time_of(0, 2))
  player.run_errands(time_of(0, 3))
  expect player.errands == []
}

test "a merge that waited for a call is made before that volunteer's next number" {
  // Rosa asks not to be called, or doesn't answer, or is due a callback at once, or Ann never says
  // what happened.
  to_report: Outcome? =
    each(some(Outcome.do_not_call), some(Outcome.no_answer), some(call_back(2)), none)
  var player = player_of_street([merge_at(1, rosa, rosa_again)])
  expect player.shadow.ask(ann, time_of(0, 0)).rung == rosa
  expect player.shadow.ask(ben, time_of(0, 0)).rung == kim
  player.run_errands(time_of(0, 2))
  expect player.errands.size == 1

  var seat = Seat { volunteer: ann, free_at: 2, to_report }
  turn = player.take_turn(edit seat, 0, 2) else panic("Ann is free, so she asks")
  expect turn.rung == omar and player.errands == []
}

test "once a merge has come, a call to one number holds the other" {
  (kept, dropped) = each((rosa, rosa_again), (rosa_again, rosa))
  var player = player_of_street([merge_at(1, kept, dropped)])
  expect player.shadow.ask(ann, time_of(0, 0)).rung == rosa

  player.run_errands(time_of(0, 1))
  expect player.shadow.ask(ben, time_of(0, 1)).rung == omar
}

test "once a merge has come, a request during a call to one number covers the other" {
  (kept, dropped) = each((rosa, rosa_again), (rosa_again, rosa))
  request = Errand { at: time_of(0, 2), task: :write_in(luis) }
  var player = player_of_street([merge_at(1, kept, dropped), request])
  expect player.shadow.ask(ann, time_of(0, 0)).rung == rosa

  player.run_errands(time_of(0, 2))
  expect player.shadow.ask(ben, time_of(0, 2)).rung == omar

  // A day later, only the request can be what holds the other number.
  player.shadow.close_evening(time_of(0, 3))
  expect player.shadow.ask(ben, time_of(1, 0)).rung == omar
}

// This repeats the start of `play`, to find out what it was meant to play.
fn town_and_errands(plan: Plan) -> (Town, List<Errand>) {
  var rng = random.new(plan.seed)
  invented = Town.invent(edit rng, plan.households)
  errands = invent_errands(edit rng, invented, plan.evenings)
  (invented, errands.reversed())
}

test "every request that comes to the office is passed on, and so is every merge" {
  plan = Plan { ..usual, households: 200, seed: each(1, 2), lead: each(Version.all) }
  (invented, errands) = town_and_errands(plan)
  requests =
    errands.filter_map(errand => if errand.task is :write_in(index) { index } else { none })
  _ = turns_of(plan)

  expect requests.size > 0 and invented.duplicates.size > 0
  expect Legacy.stop_calling.calls.map(call => call.args.contact) == requests
  expect Set.of(Legacy.merge.calls.map(call => (call.args.kept, call.args.dropped)))
    == Set.of(invented.duplicates.map(duplicate => (duplicate.kept, duplicate.dropped)))
}

test "a merge that waits for the last evening to close is still made" {
  plan = Plan { ..usual, seed: 4811, evenings: 1, lead: :new }
  _ = turns_of(plan)
  expect Legacy.merge.calls.size == town_and_errands(plan).0.duplicates.size

  // Few seeds have such a merge. It's made after the closing has compared the records.
  expect Legacy.merge.calls.any(call => call.start_index > Legacy.contacts.calls[1].start_index)
}

test "a request that's reported after the last number is handed out still counts" {
  var rng = random.new(1)
  invented = Town.invent(edit rng, 1)
  both = Shadow(OldQueue.open(invented.contacts), :new)
  var player = Player { rng, town: invented, shadow: both, errands: [] }
  everyone = Volunteer { name: "Ann", languages: helpers.dao.languages }
  expect player.shadow.ask(everyone, time_of(0, 119)).rung == 0

  minute = each(120, 144)
  var seat = Seat { volunteer: everyone, free_at: minute, to_report: :do_not_call }
  expect player.take_turn(edit seat, 0, minute) is none
  expect player.shadow.book.calls == []
  expect player.shadow.ask(everyone, time_of(9, 0)).new_choice is none
}

test "each evening hands out numbers from 18:00 to 20:00, and has no call open after 20:25" {
  turns = turns_of(Plan { ..usual, households: 200, volunteers: 30 })
  minutes = turns.map(turn => turn.at.seconds() / 60)
  expect Set.of(minutes.map(minute => minute / (24 * 60))) == Set.of([0, 1, 2])
  expect minutes.map(minute => minute % (24 * 60)).min() == 18 * 60
  expect minutes.map(minute => minute % (24 * 60)).max() == 20 * 60 - 1

  reports = Legacy.report.calls.map(call => call.args.now.seconds() / 60 % (24 * 60))
  expect reports.size == turns.count(turn => turn.rung is not none)
  expect reports.max() == 20 * 60 + 25
}

test "a volunteer who is sent away asks again in 15 minutes" {
  turns = turns_of(Plan { ..usual, households: 1, volunteers: 1, evenings: 1 })
  expect turns[turns.size - 2].rung is none
  for i in 1..turns.size {
    if turns[i - 1].rung is none { expect turns[i].at - turns[i - 1].at == 15m }
  }
}

test "the two versions' records are compared at the end of every evening" {
  _ = turns_of(usual)
  expect Legacy.contacts.calls.size == 1 + usual.evenings

  Legacy.contacts.answer_next(town_and_errands(usual).0.contacts)
  Legacy.contacts.answer_next(contacts_of([]))
  expect turns_of(usual) fails shadow.WrongAnswer(:other_records)
}

type Heard =
  | asked
  | given(volunteer: Text, ContactIndex)
  | reported(volunteer: Text, Outcome, Moment)
  | wrote_in(ContactIndex)
  | merged(kept: ContactIndex, dropped: ContactIndex)

// Returns all that the old queue was told, in order. That owes nothing to the book or the history.
fn heard_by_python() -> List<Heard> {
  var heard = Legacy.choose.calls.map(call => (call.start_index, Heard.asked))
  for call in Legacy.start_call.calls {
    heard.push((call.start_index, :given(call.args.volunteer, call.args.contact)))
  }

  for call in Legacy.report.calls {
    heard.push((call.start_index, :reported(call.args.volunteer, call.args.outcome, call.args.now)))
  }

  for call in Legacy.stop_calling.calls {
    heard.push((call.start_index, :wrote_in(call.args.contact)))
  }

  for call in Legacy.merge.calls {
    heard.push((call.start_index, :merged(call.args.kept, call.args.dropped)))
  }

  heard.sorted_by(((index, _)) => index).map(((_, event)) => event)
}

test "on whole evenings, each new choice and each verdict is the model's" (
  seed: Int,
  lead: Version,
  volunteers: Few,
  households: Street,
) {
  plan = Plan { seed, evenings: 3, households, volunteers, lead }
  var turns = turns_of(plan).reversed(), model = Model(town_and_errands(plan).0.contacts)
  any_time = Moment.epoch()
  for heard in heard_by_python() {
    match heard {
      :asked => {
        turn = turns.pop() else panic("a request for a number wasn't passed on")
        expect turn.new_choice == model.next_for(turn.volunteer, turn.at)
        expect turn.old_pick.faults.map(fault => fault.rule)
          == model.broken_by(turn.old_pick.contact, turn.volunteer, turn.at)
      }
      :given(volunteer, contact) => model.hear(contact, :given_to(volunteer), any_time)
      :reported(volunteer, outcome, now) => {
        contact = model.call_of(volunteer) else panic("{volunteer} has no call to report")
        model.hear(contact, :reported(volunteer, outcome), now)
      }
      :wrote_in(contact) => model.hear(contact, :wrote_in, any_time)
      :merged(kept, dropped) => model.hear(dropped, :merged_into(kept), any_time)
    }
  }

  expect turns == []
}

// Checks the time of the office's work in each history that's shown, and says whether any was late.
fn check_office_times(plan: Plan) -> Bool {
  (invented, errands) = town_and_errands(plan)
  var has_waited = false
  for household in turns_of(plan).flat_map(turn => turn.households) {
    for entry in household.entries {
      task: Task = match entry.event {
        :wrote_in => :write_in(entry.contact)
        :merged_into(kept) => :merge(Duplicate { kept, dropped: entry.contact })
        :given_to(_) | :reported(_, _) => continue
      }

      came = errands.first_where(errand => errand.task == task)?.at else panic("it never came")
      expect entry.at >= came
      if entry.at == came { continue }

      // Both households were still on a call when that minute ended.
      var model = Model(invented.contacts)
      for earlier in household.entries {
        if earlier.at <= came { model.hear(earlier.contact, earlier.event, earlier.at) }
      }

      expect entry.event is :merged_into(kept) and model.must_merge_wait(kept, entry.contact)
      has_waited = true
    }
  }

  has_waited
}

test "a history has the office's work at the minute that it came" (
  seed: Int,
  lead: Version,
  volunteers: Few,
  households: Street,
) {
  _ = check_office_times(Plan { seed, evenings: 3, households, volunteers, lead })
}

test "a merge is only later than the minute that it came if both its households were on a call" {
  lead = each(Version.all)
  expect check_office_times(Plan { seed: 1019, evenings: 1, households: 1, volunteers: 2, lead })
}
