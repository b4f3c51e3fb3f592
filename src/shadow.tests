import ./book { Promise }
import ./campaign { Callback }
import ./helpers {
  Person, Result, Spoken, Who, ann, at, ben, call_back, cruz, dao, kim, luis, omar, rosa,
  rosa_again, street, tom,
}
import ./history { Event }
import ./model { Model }
import ./old_queue { Legacy }
import ./referee { Rule }

fn shadow_of_street(lead: Chooser) -> Shadow { Shadow(OldQueue.open(street()), lead) }

fn Pick.broken(self) -> List<Rule> { @faults.map(fault => fault.rule) }

test "the old queue would ring a lodger during another call, and the leader's choice is rung" {
  (lead, rung) = each((Chooser.old, tom), (Chooser.new, kim))
  var shadow = shadow_of_street(lead)
  expect shadow.ask(ann, at(0)).rung == rosa

  turn = shadow.ask(ben, at(1))
  expect turn.old_pick.contact == tom and turn.old_pick.broken() == [:one_volunteer]
  expect turn.new_pick() == Pick { contact: kim, faults: [] }
  expect turn.rung == rung
  expect turn.households == [
    Household {
      members: [rosa, luis, tom],
      entries: [Entry { at: at(0), contact: rosa, event: :given_to("Ann") }],
    },
    Household { members: [kim, rosa_again], entries: [] },
  ]
}

test "the old queue would ring a number whose request was lost in a merge" {
  var shadow = shadow_of_street(:old)
  shadow.write_in(rosa, at(0))
  shadow.merge(rosa_again, rosa, at(1))
  turn = shadow.ask(ann, at(2))
  expect turn.old_pick.contact == luis and turn.old_pick.broken() == [:do_not_call]
  expect turn.new_pick() == Pick { contact: omar, faults: [] }
  shadow.close_evening(at(3))
}

test "the old queue would pass over a callback in another language" {
  var shadow = shadow_of_street(:old)
  _ = shadow.ask(ann, at(0))
  shadow.report("Ann", call_back(10, "Spanish"), at(1))
  turn = shadow.ask(cruz, at(10))
  expect turn.old_pick.broken().has(:callbacks_first)
  expect turn.new_pick() == Pick { contact: rosa, faults: [] }
  expect turn.new_choice
    == :callback(Promise { contact: rosa, callback: Callback { due: at(10), language: "Spanish" } })
}

test "a language is any name, and both versions match it exactly" {
  (spoken, rung) = each(("Somali", some(rosa)), ("somali", none), ("Somali ", none))
  var shadow = Shadow(OldQueue.open([Contact { ..street()[0], language: "Somali" }]), :old)
  turn = shadow.ask(Volunteer { name: "Faduma", languages: [spoken] }, at(0))
  expect turn.old_pick == Pick { contact: rung, faults: [] } and turn.new_pick() == turn.old_pick
}

test "an unreported call ends when its volunteer asks again, or when the evening closes" {
  var shadow = shadow_of_street(:new)
  _ = shadow.ask(ann, at(0))
  if each(true, false) { _ = shadow.ask(ann, at(5)) } else { shadow.close_evening(at(5)) }
  expect shadow.ask(ben, at(65)).rung == luis
}

test "the old queue is asked, and told of the call, with the request's own volunteer and time" {
  var shadow = shadow_of_street(each(Version.all).chooser)
  _ = shadow.ask(ann, at(3))
  turn = shadow.ask(cruz, at(7))
  expect last Legacy.choose(volunteer: cruz, now: at(7)) returned turn.old_pick.contact
  started = Legacy.start_call.calls[1].args
  expect started.volunteer == "Cruz" and started.contact == turn.rung and started.now == at(7)
}

test "a household that only a fault names is shown too" {
  promise = Entry { at: at(0), contact: omar, event: :reported("Ann", call_back(30)) }
  passing_over = Pick {
    contact: tom,
    faults: [Fault { rule: :callbacks_first, evidence: promise }],
  }

  expect households_named(History(street()), [passing_over, Pick { contact: kim, faults: [] }])
      .map(household => household.members[0])
    == [rosa, kim, omar]
}

test "in a replay the logged call is judged and rung, and its household comes first" {
  var shadow = shadow_of_street(:log)
  shadow.write_in(omar, at(0))
  turn = shadow.ask(ann, at(1), :logged(omar))
  expect turn.log_pick?.broken() == [:do_not_call] and not turn.differs()
  expect turn.households.map(household => household.members[0]) == [omar, rosa]
  expect shadow.book.calls == [Call { volunteer: "Ann", contact: omar }]
  expect Legacy.start_call.calls.map(call => call.args.contact) == [omar]

  expect shadow.ask(ann, at(2), :logged(none)).log_pick == Pick { contact: none, faults: [] }
  expect shadow.book.calls == []
}

test "a logged merge is made while both households are on a call, and both calls count" {
  var shadow = shadow_of_street(:log)
  _ = shadow.ask(ann, at(0), :logged(rosa))
  _ = shadow.ask(ben, at(0), :logged(rosa_again))
  shadow.merge(rosa, rosa_again, at(1))

  (first, second) = each(("Ann", "Ben"), ("Ben", "Ann"))
  shadow.report(first, :no_answer, at(2))
  expect shadow.judged(kim, cruz, at(2)).broken().has(:one_volunteer)
  shadow.report(second, call_back(30), at(3))
  expect shadow.book.records[rosa].attempts == 2
  expect shadow.ask(cruz, at(30), :logged(none)).new_pick().contact == rosa
}

test "a choice that isn't on file is refused" {
  var shadow = shadow_of_street(each(Version.all).chooser)
  shadow.merge(rosa, rosa_again, at(0))
  Legacy.choose.answer_next(each(rosa_again, 6))
  expect shadow.ask(ann, at(0)) fails :unknown_choice
}

test "records that are misnumbered, or that change behind the book's back, are refused" {
  expect Shadow(OldQueue.open(street()[1..]), :old) fails :misnumbered

  var shadow = shadow_of_street(:old)
  shadow.queue.merge(rosa, rosa_again)
  expect shadow.close_evening(at(0)) fails :other_records
}

type Minutes = Int where -5 <= it <= 90

type Step =
  | ask(Who)
  | ring(Who, Result<Minutes>)
  | report(Who, Result<Minutes>)
  | write_in(Person)
  | merge(Person, Person)
  | wait(u8)
  | next_evening

fn outcome_of(result: Result<Minutes>, minutes: Int) -> Outcome {
  match result {
    :talked => :talked
    :no_answer => :no_answer
    :call_back(delay, spoken) => call_back(minutes + delay, spoken.language)
    :do_not_call => :do_not_call
  }
}

// Gives each event to a Shadow and to the model, and keeps a log of them all.
type Comparison { shadow: Shadow, model: Model, log: List<Entry> = [] }

fn Comparison.expect_event(edit self, contact: ContactIndex, event: Event, now: Moment) {
  @model.hear(contact, event, now)
  @log.push(Entry { at: now, contact, event })
}

fn Comparison.expect_report(edit self, volunteer: Str, outcome: Outcome, now: Moment) {
  if @model.call_of(volunteer) is some(contact) {
    @expect_event(contact, :reported(volunteer, outcome), now)
  }
}

fn Comparison.household_of(self, contact: ContactIndex) -> Household {
  members = @model.housemates(contact)
  Household { members, entries: @log.filter(entry => members.has(entry.contact)) }
}

fn Comparison.ask(edit self, volunteer: Volunteer, now: Moment, origin: Origin) {
  @expect_report(volunteer.name, :unfinished, now)
  turn = @shadow.ask(volunteer, now, origin)
  expect turn.at == now and turn.volunteer == volunteer
  expect turn.new_choice == @model.next_for(volunteer, now) and turn.new_faults == []
  expect turn.old_pick.broken() == @model.broken_by(turn.old_pick.contact, volunteer, now)

  var picks: List<Pick> = [turn.old_pick, turn.new_pick()]
  if origin is :logged(logged) {
    pick = turn.log_pick else panic("a replay judges the logged call")
    expect pick.contact == logged and turn.rung == logged
    expect pick.broken() == @model.broken_by(logged, volunteer, now)
    picks.push(pick)
  }

  for pick in picks {
    if pick.contact is some(contact) { expect turn.households.has(@household_of(contact)) }
    for entry in pick.faults.filter_map(fault => fault.evidence) {
      expect turn.households.has(@household_of(entry.contact))
    }
  }

  if turn.rung is some(contact) { @expect_event(contact, :given_to(volunteer.name), now) }
}

fn Comparison.report(edit self, volunteer: Str, outcome: Outcome, now: Moment) {
  if @model.call_of(volunteer) is none {
    expect @shadow.report(volunteer, outcome, now) fails book.NotOnACall {}
  } else {
    @shadow.report(volunteer, outcome, now)
    @expect_report(volunteer, outcome, now)
  }
}

fn Comparison.merge(edit self, kept: ContactIndex, dropped: ContactIndex, now: Moment) {
  if kept == dropped or not [kept, dropped].all(index => @model.on_file().has(index)) {
    expect @shadow.merge(kept, dropped, now) fails book.MergeRefusal(:not_two_records)
  } else if @shadow.lead is not :log and @model.must_merge_wait(kept, dropped) {
    expect @shadow.merge(kept, dropped, now) fails book.MergeRefusal(:both_on_a_call)
  } else {
    @shadow.merge(kept, dropped, now)
    @expect_event(dropped, :merged_into(kept), now)
  }
}

fn Comparison.close_evening(edit self, now: Moment) {
  for call in copy @shadow.book.calls { @expect_report(call.volunteer, :unfinished, now) }
  @shadow.close_evening(now)
}

// The referee is asked about every choice, and not just those that a version happens to make.
fn Comparison.check_referee(self, volunteer: Volunteer, now: Moment) {
  choices: List<ContactIndex?> = [none] + @model.on_file().map(index => some(index))
  for choice in choices {
    expect @shadow.judged(choice, volunteer, now).broken()
      == @model.broken_by(choice, volunteer, now)
  }
}

// Three volunteers work one street at once, with their calls overlapping in any order. Each step
// comes with whom the log gives the volunteer, if it's a request for a number.
fn compare(lead: Chooser, volunteers: [Volunteer], omar_speaks: Spoken, steps: [(Step, Person?)]) {
  var contacts = street(), minutes = 0
  contacts[omar].language = omar_speaks.language
  var both = Comparison { shadow: Shadow(OldQueue.open(contacts), lead), model: Model(contacts) }
  for (step, person_given) in steps {
    now = at(minutes)
    if step is :ask(who) | :ring(who, _) {
      logged = both.model.on_file().first_where(index => index == person_given)
      both.ask(volunteers[who], now, if lead is :log { :logged(logged) } else { :invented })
    }

    match step {
      :ask(_) => {}
      :ring(who, result) | :report(who, result) => {
        both.report(volunteers[who].name, outcome_of(result, minutes), now)
      }
      :write_in(person) => {
        both.shadow.write_in(person, now)
        both.expect_event(person, :wrote_in, now)
      }
      :merge(kept, dropped) => both.merge(kept, dropped, now)
      :wait(delay) => minutes += delay
      :next_evening => {
        both.close_evening(now)
        minutes += 22 * 60
      }
    }

    for volunteer in volunteers { both.check_referee(volunteer, at(minutes)) }
  }
}

// Two of these volunteers speak the same languages, and nobody can make a callback in Vietnamese.
test "whatever happens, the referee finds no fault in the new selection" (
  lead: Version,
  steps: List<Step>,
) {
  compare(lead.chooser, [ann, ben, cruz], :english, steps.map(step => (step, none)))
}

test "whatever happens, the new selection, the referee and the histories agree with the model" (
  lead: Version,
  omar_speaks: Spoken,
  steps: List<Step>,
) {
  compare(lead.chooser, [ann, cruz, dao], omar_speaks, steps.map(step => (step, none)))
}

test "whoever a log rings, the new selection, the referee and the histories agree with the model" (
  omar_speaks: Spoken,
  steps: List<(Step, Person?)>,
) {
  compare(:log, [ann, cruz, dao], omar_speaks, steps)
}
