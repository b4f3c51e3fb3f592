// Reads the campaign's own call log. All of it is checked here, so that a bad line is found before
// anything has been printed.
import ./campaign { Callback, ContactIndex, Language, Outcome, Volunteer }
import ./sheet { BadLine, BadRow }
import ./wall_clock

pub const header = "time,event,volunteer,record,language,due,into"

// Each record is one that's on file at the time, and a report is of the volunteer's open call.
pub type Action =
  | asks(Volunteer, given: ContactIndex?)
  | reports(volunteer: Text, Outcome)
  | write_in(ContactIndex)
  | merge(kept: ContactIndex, dropped: ContactIndex)
  | close

pub data Step { at: Moment, action: Action }

// `ids` are the contact file's, in its order. This fails with the first bad line.
pub fn read(file: [u8], ids: [Text]) -> List<Step> {
  var reader = Reader {}
  for position, id in ids { reader.positions[id] = position }
  bad_lines = sheet.read(file, header, cells => reader.add(cells))
  if bad_lines.first() is some(bad) { fail bad }
  take reader.steps
}

type Need = filled | empty | either

// Which cells each event fills in.
table Event   | volunteer: Need | record: Need | language: Need | due: Need | into: Need {
  asks        | :filled         | :either      | :filled        | :empty    | :empty
  talked      | :filled         | :filled      | :empty         | :empty    | :empty
  no_answer   | :filled         | :filled      | :empty         | :empty    | :empty
  do_not_call | :filled         | :filled      | :empty         | :empty    | :empty
  call_back   | :filled         | :filled      | :filled        | :filled   | :empty
  write_in    | :empty          | :filled      | :empty         | :empty    | :empty
  merge       | :empty          | :filled      | :empty         | :empty    | :filled
  close       | :empty          | :empty       | :empty         | :empty    | :empty
}

fn Event.check(self, column: Str, need: Need, cell: Str) {
  match need {
    :filled if cell.is_empty() => fail BadRow { reason: "{@name} has to fill in {column}" }
    :empty if not cell.is_empty() => fail BadRow { reason: "{@name} has to leave {column} empty" }
    else => {}
  }
}

type Reader {
  positions: Map<Text, ContactIndex> = Map(),
  merged_into: Map<ContactIndex, ContactIndex> = Map(),
  open_calls: Map<Text, ContactIndex> = Map(),  // Each record is as it was when the call began.
  steps: List<Step> = [],
}

fn Reader.add(edit self, cells: [Text]) {
  [time, name, volunteer, record, language, due, into] = cells else panic("there are seven columns")
  at = read_time("time", time)
  if @steps.last() is some(latest) and at < latest.at {
    fail BadRow { reason: "the time goes back from {wall_clock.format(latest.at)}" }
  }

  event = Event.from_name(name) else fail BadRow { reason: "the event \"{name}\" is unknown" }
  event.check("volunteer", event.volunteer, volunteer)
  event.check("record", event.record, record)
  event.check("language", event.language, language)
  event.check("due", event.due, due)
  event.check("into", event.into, into)

  action: Action = match event {
    :asks => @ask(volunteer, record, language)
    :talked => @report(volunteer, record, :talked)
    :no_answer => @report(volunteer, record, :no_answer)
    :do_not_call => @report(volunteer, record, :do_not_call)
    :call_back =>
      @report(volunteer, record, :call_back(Callback { due: read_time("due time", due), language }))
    :write_in => :write_in(@find(record))
    :merge => @merge(record, into)
    :close => {
      @open_calls.clear()
      :close
    }
  }

  @steps.push(Step { at, action })
}

fn read_time(what: Str, cell: Str) -> Moment {
  wall_clock.parse(cell) else fail BadRow { reason: "the {what} {wall_clock.complaint(cell)}" }
}

// Returns none if one of them is empty.
pub fn parse_languages(spoken: Str) -> List<Language>? {
  languages = spoken.split('+').map(language => Text(language))
  if languages.has("") { none } else { languages }
}

fn Reader.ask(edit self, name: Str, record: Str, spoken: Str) -> Action {
  languages = parse_languages(spoken)
    else fail BadRow { reason: "one of the languages \"{spoken}\" is empty" }

  given: ContactIndex? = if record.is_empty() { none } else { @find(record) }
  _ = @open_calls.swap_remove(name)
  if given is some(contact) { @open_calls[name] = contact }
  :asks(Volunteer { name, languages }, given)
}

fn Reader.report(edit self, volunteer: Str, record: Str, outcome: Outcome) -> Action {
  contact = @find(record)
  if @open_calls.swap_remove(volunteer) is not some(rung) or @kept_for(rung) != contact {
    fail BadRow { reason: "\"{volunteer}\" has no open call to \"{record}\"" }
  }

  :reports(volunteer, outcome)
}

fn Reader.merge(edit self, record: Str, into: Str) -> Action {
  (dropped, kept) = (@find(record), @find(into))
  if dropped == kept {
    fail BadRow { reason: "a record can't be merged with itself, and \"{record}\" is \"{into}\"" }
  }

  @merged_into[dropped] = kept
  :merge(kept, dropped)
}

// Returns the record that an id now stands for.
fn Reader.find(self, id: Str) -> ContactIndex {
  @kept_for(@positions.get(id) else fail BadRow { reason: "the id \"{id}\" is unknown" })
}

fn Reader.kept_for(self, contact: ContactIndex) -> ContactIndex {
  var kept = contact
  while @merged_into.get(kept) is some(next) { kept = next }
  kept
}
