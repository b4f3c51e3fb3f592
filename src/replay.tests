import ./campaign { Callback, ContactIndex, Outcome, Volunteer }
import ./helpers {
  Person, Result, Who, ann, at, ben, cruz, dao, kim, luis, omar, rosa, rosa_again, street, tom,
}
import ./history { Event }
import ./model { Model }
import ./next_calls { Line }
import ./selection { Choice }
import ./wall_clock

// The street's ids, in its order.
const ids: List<Text> = ["rosa", "luis", "tom", "kim", "rosa_again", "omar"]

fn steps_of(lines: Str) -> List<Step> { call_log.read("{call_log.header}\n{lines}", ids) }

fn findings_of(lines: Str) -> Findings {
  play(street(), steps_of(lines), turn => { expect turn.new_faults == [] })
}

fn Findings.rung(self) -> List<ContactIndex> { @unwanted_calls.map(call => call.contact) }
fn Findings.waiting(self) -> List<ContactIndex> { @owed.map(promise => promise.contact) }

test "a call is listed if it follows the request, even in the same minute" {
  expect findings_of("""
    2027-01-05 18:00,asks,Ann,luis,English,,
    2027-01-05 18:00,write_in,,rosa,,,
    2027-01-05 18:00,asks,Ben,tom,English,,
    2027-01-05 18:00,asks,Ann,kim,English,,
    2027-01-05 18:01,merge,,rosa,,,rosa_again
    2027-01-05 18:02,asks,Ann,kim,English,,
    2037-01-05 03:00,asks,Ann,rosa,English,,
    """)
      .rung()
    == [tom, kim, rosa_again]
}

test "both of a merged record's promises are owed, until anyone in the household asks us to stop" {
  lines = """
    2027-01-05 18:00,asks,Ann,rosa,English,,
    2027-01-05 18:00,asks,Ben,omar,English,,
    2027-01-05 18:01,call_back,Ann,rosa,English,2027-01-07 18:00,
    2027-01-05 18:01,call_back,Ben,omar,English,2027-01-06 18:00,
    2027-01-05 18:02,asks,Ann,rosa_again,English,,
    2027-01-05 18:03,call_back,Ann,rosa_again,Somali,2027-01-01 18:00,
    2027-01-05 18:04,merge,,rosa_again,,,rosa
    2027-01-08 18:00,asks,Ann,omar,English,,

    """

  expect findings_of(lines).waiting() == [rosa, omar, rosa]
  expect findings_of("{lines}2027-01-08 18:00,write_in,,kim,,,").waiting() == [omar]
}

test "a log may use the first and the last minute of the calendar" {
  (now, due) =
    (each("0001-01-01 00:00", "9999-12-31 23:59"), each("0001-01-01 00:00", "9999-12-31 23:59"))
  expect findings_of("""
    {now},asks,Ann,rosa,English,,
    {now},call_back,Ann,rosa,English,{due},
    {now},asks,Ben,luis,English,,
    {now},close,,,,,
    """).owed
      .map(promise => wall_clock.format(promise.callback.due))
    == [due]
}

type QuarterHours = Int where -2 <= it <= 6  // There are few, so that callbacks often tie.

type Move =
  | ask(Who, Person?)
  | promise(Who, Person, QuarterHours)
  | report(Who, Result<QuarterHours>)
  | write_in(Person)
  | merge(Person, Person)
  | wait(u8)
  | close

// Writes a log, and works out from the model what a replay of it has to find.
type Scribe {
  model: Model,
  now: Moment,
  stands_for: List<ContactIndex> = [rosa, luis, tom, kim, rosa_again, omar],
  lines: Text = "",
  unwanted_calls: List<Entry> = [],
}

const volunteers: List<Volunteer> = [ann, cruz, dao]

fn Scribe.write(edit self, cells: Str) { @lines += "{wall_clock.format(@now)},{cells}\n" }

fn Scribe.give_up_call(edit self, name: Str) {
  if @model.call_of(name) is some(contact) {
    @model.hear(contact, :reported(name, :unfinished), @now)
  }
}

fn Scribe.ask(edit self, volunteer: Volunteer, person: Person?) {
  record = if person is some(given) { ids[given] } else { "" }
  @write("asks,{volunteer.name},{record},{volunteer.languages.join("+")},,")
  @give_up_call(volunteer.name)

  contact = @stands_for[person else return]
  event = Event.given_to(volunteer.name)
  if @model.broken_by(contact, volunteer, @now).has(:do_not_call) {
    @unwanted_calls.push(Entry { at: @now, contact, event })
  }

  @model.hear(contact, event, @now)
}

fn Scribe.report(edit self, name: Str, result: Result<QuarterHours>) {
  contact = @model.call_of(name) else return
  id = ids[@stands_for.find(contact) else panic("a record stands for itself")]
  (outcome, cells): (Outcome, Text) = match result {
    :talked => (:talked, "talked,{name},{id},,,")
    :no_answer => (:no_answer, "no_answer,{name},{id},,,")
    :do_not_call => (:do_not_call, "do_not_call,{name},{id},,,")
    :call_back(delay, spoken) => {
      due = @now + 15m * delay
      (
        :call_back(Callback { due, language: spoken.language }),
        "call_back,{name},{id},{spoken.language},{wall_clock.format(due)},",
      )
    }
  }

  @write(cells)
  @model.hear(contact, :reported(name, outcome), @now)
}

fn Scribe.make(edit self, move: Move) {
  match move {
    :ask(who, person) => @ask(volunteers[who], person)
    :promise(who, person, delay) => {
      @ask(volunteers[who], person)
      @report(volunteers[who].name, :call_back(delay, :english))
    }
    :report(who, result) => @report(volunteers[who].name, result)
    :write_in(person) => {
      @write("write_in,,{ids[person]},,,")
      @model.hear(@stands_for[person], :wrote_in, @now)
    }
    :merge(record, into) => {
      (dropped, kept) = (@stands_for[record], @stands_for[into])
      if dropped == kept { return }
      @write("merge,,{ids[record]},,,{ids[into]}")
      @model.hear(dropped, :merged_into(kept), @now)
      @stands_for = @stands_for.map(contact => if contact == dropped { kept } else { contact })
    }
    :wait(quarters) => @now += 15m * Int(quarters)
    :close => {
      @write("close,,,,,")
      for volunteer in volunteers { @give_up_call(volunteer.name) }
    }
  }
}

// Three volunteers work one street at once, and ring anyone at all, by any of their ids.
test "whatever a log says, both lists are the model's, and the referee agrees" (moves: List<Move>) {
  var scribe = Scribe { model: Model(street()), now: at(0) }
  for move in moves { scribe.make(move) }

  var judged_wrong = List<(Moment, ContactIndex?)>()
  findings = play(street(), steps_of(scribe.lines), turn => {
    expect turn.new_faults == []
    if turn.log_pick is some(pick) and pick.faults.any(fault => fault.rule is :do_not_call) {
      judged_wrong.push((turn.at, pick.contact))
    }
  })

  expect findings.unwanted_calls == scribe.unwanted_calls
  expect findings.unwanted_calls.map(call => (call.at, some(call.contact))) == judged_wrong
  expect findings.owed.map(promise => (promise.contact, promise.callback))
    == scribe.model.still_owed()
}

// The model's answer if this volunteer asked now, after those who already have.
fn Scribe.next_choice(edit self, volunteer: Volunteer) -> Choice? {
  choice = try @model.next_for(volunteer, @now)
  expect @model.broken_by(choice.contact(), volunteer, @now) == []
  @model.hear(choice.contact(), :given_to(volunteer.name), @now)
  choice
}

// Any of the log's volunteers come back, in any order, and Ben is new.
test "whatever a log says, the next calls are the model's" (
  moves: List<Move>,
  returning: List<Who>,
  quarters_later: u8,
) {
  var scribe = Scribe { model: Model(street()), now: at(0) }
  for move in moves { scribe.make(move) }
  book = findings_of(scribe.lines).book

  scribe.make(:wait(quarters_later))
  seated = Set.of(returning).keys().map(who => volunteers[who]) + [ben]
  for volunteer in seated { scribe.give_up_call(volunteer.name) }

  var expected = List<Line>()
  for volunteer in seated {
    expected.push(Line { volunteer: volunteer.name, choice: scribe.next_choice(volunteer) })
  }

  expect next_calls.list(book, seated, scribe.now) == expected
}
