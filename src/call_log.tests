import ./helpers { ann, at, call_back, cruz }

const ids: List<Text> = ["A", "B", "C"]

// Reads a log whose lines, given without their times, all happen at one time.
fn actions_of(lines: [Str]) -> List<Action> {
  rows = lines.map(line => "2027-01-05 18:00,{line}\n")
  read("{header}\n{rows.join("")}", ids).map(step => step.action)
}

const every_event: [Str; 8] = [
  "asks,Ann,A,English,,",
  "talked,Ann,A,,,",
  "no_answer,Ann,A,,,",
  "do_not_call,Ann,A,,,",
  "call_back,Ann,A,Somali,1970-01-01 18:30,",
  "write_in,,B,,,",
  "merge,,B,,,C",
  "close,,,,,",
]

test "each event is read" {
  actions: List<Action> = [
    :asks(ann, 0),
    :reports("Ann", :talked),
    :reports("Ann", :no_answer),
    :reports("Ann", :do_not_call),
    :reports("Ann", call_back(30, "Somali")),
    :write_in(1),
    :merge(2, 1),
    :close,
  ]

  which = each(0..8)
  expect actions_of([every_event[0], every_event[which]])[1] == actions[which]
}

expect actions_of(["asks,Cruz,,English+Spanish,,"]) == [:asks(cruz, none)]
expect actions_of([]) == []

test "an event fills in just its own cells" {
  (which, column) = (each(0..8), each(1..6))
  if which == 0 and column == 2 { return }  // A volunteer may be sent away.

  var cells = every_event[which].split(',').map(cell => Text(cell))
  name = header.split(',').list()[column + 1]
  need = if cells[column].is_empty() { "leave {name} empty" } else { "fill in {name}" }
  cells[column] = if cells[column].is_empty() { "A" } else { "" }
  expect actions_of([every_event[0], cells.join(",")]) fails BadLine {
    line: 3,
    reason: "{cells[0]} has to {need}",
  }
}

test "a merged-away id stands for the record that's kept, through any chain" {
  id = each("A", "B", "C")
  actions = actions_of([
    "asks,Ann,A,English,,",
    "merge,,A,,,B",
    "merge,,A,,,C",
    "talked,Ann,{id},,,",
    "asks,Ann,{id},English,,",
    "write_in,,{id},,,",
  ])

  expect actions[2..] == [:merge(2, 1), :reports("Ann", :talked), :asks(ann, 2), :write_in(2)]
}

test "a report has to be of that volunteer's open call" {
  ending = each("asks,Ann,B,English,,", "asks,Ann,,English,,", "no_answer,Ann,A,,,", "close,,,,,")
  expect actions_of([
    "asks,Ben,A,English,,",
    "asks,Ann,A,English,,",
    ending,
    "talked,Ann,A,,,",
  ]) fails BadLine { line: 5, reason: `"Ann" has no open call to "A"` }
}

test "the first bad line is reported, with what's wrong" {
  (line, reason) = each(
    ("Close,,,,,", `the event "Close" is unknown`),
    ("asks,Ann,a,English,,", `the id "a" is unknown`),
    ("write_in,,D,,,", `the id "D" is unknown`),
    ("merge,,A,,,D", `the id "D" is unknown`),
    ("merge,,C,,,C", `a record can't be merged with itself, and "C" is "C"`),
    ("merge,,B,,,A", `a record can't be merged with itself, and "B" is "A"`),
    ("asks,Ann,A,English+,,", `one of the languages "English+" is empty`),
    ("talked,Ben,A,,,", `"Ben" has no open call to "A"`),
    (
      "call_back,Ann,A,English,2027-02-30 18:00,",
      `the due time "2027-02-30 18:00" has to be a real date and time, written as 2027-01-05 18:00`,
    ),
    ("close", "expected 7 cells, but found 2"),
  )

  expect actions_of(["merge,,A,,,B", line, "\"unclosed"]) fails BadLine { line: 3, reason }
}

test "time may stand still, but never goes back" {
  start = "{header}\n1970-01-01 18:01,close,,,,,\n"
  expect read("{start}1970-01-01 18:01,close,,,,,", ids).map(step => step.at) == [at(1), at(1)]
  expect read("{start}1970-01-01 18:00,close,,,,,", ids) fails BadLine {
    line: 3,
    reason: "the time goes back from 1970-01-01 18:01",
  }

  expect read("{start},close,,,,,", ids) fails BadLine { line: 3, .. }
}
