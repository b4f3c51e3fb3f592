// Puts a request for a number into words: the choices, their faults and the households' histories.
// It also words the lists that end a replay.
import ./campaign { Callback, Contact, ContactIndex, Outcome }
import ./history { Entry, Household }
import ./next_calls { Line }
import ./referee { Fault }
import ./replay { Findings }
import ./selection { Choice }
import ./shadow { Pick, Turn }
import ./wall_clock

// What the output calls records and times.
pub type Legend { contacts: [Contact], name_style: NameStyle, clock_style: ClockStyle }

// A real contact file's own ids are in its order.
type NameStyle = positions | ids([Text])

type ClockStyle = day_numbers | dates

pub fn Legend.for_evenings(contacts: [Contact]) -> Legend {
  Legend { contacts, name_style: :positions, clock_style: :day_numbers }
}

pub fn Legend.for_replay(contacts: [Contact], ids: [Text]) -> Legend {
  Legend { contacts, name_style: :ids(ids), clock_style: :dates }
}

// Returns nothing if the two versions agree and the referee has no complaint.
pub fn describe(legend: Legend, turn: Turn) -> Text {
  claim result.is_empty()
    == (turn.old_pick.contact == turn.new_choice?.contact()
      and turn.old_pick.faults.size + turn.new_faults.size == 0
      and (turn.log_pick is not some(logged) or logged.faults.is_empty()))

  if not turn.differs() and not turn.has_fault() { return "" }

  languages = turn.volunteer.languages.join(", ")
  var text = "{legend.clock(turn.at)}  {turn.volunteer.name} ({languages}) asks for a number\n"
  if turn.log_pick is some(pick) { text += describe_pick(legend, "log", pick) }
  text += describe_pick(legend, "old", turn.old_pick)
  text += describe_pick(legend, "new", turn.new_pick(), turn.new_choice)
  for household in turn.households { text += describe_household(legend, household) }
  text + "\n"
}

// Only the new selection has a `choice`, which says whether the call is a callback.
fn describe_pick(legend: Legend, version: Str, pick: Pick, choice: Choice? = none) -> Text {
  who = if pick.contact is some(contact) { legend.name(contact) } else { "nobody" }
  why = if choice is some(:callback(promise)) {
    ", for a callback {legend.terms(promise.callback)}"
  } else {
    ""
  }

  var text = "  {version}: {who}{why}\n"
  for fault in pick.faults { text += "       WRONG: {describe_fault(legend, fault)}\n" }
  text
}

fn describe_fault(legend: Legend, fault: Fault) -> Text {
  entry = fault.evidence else return fault.rule.breach
  "{fault.rule.breach} (see {legend.name(entry.contact)}, {legend.clock(entry.at)})"
}

fn describe_household(legend: Legend, household: Household) -> Text {
  var text = ""
  for position, member in household.members {
    contact = legend.contacts[member]
    heading = if position == 0 { "household:" } else { "".pad_end(10) }
    text += "  {heading} {legend.name(member)}, {contact.phone}, {contact.language} on file\n"
  }

  for entry in household.entries {
    text += "    {legend.clock(entry.at)}  {describe_entry(legend, entry)}\n"
  }

  if household.entries.is_empty() { text += "    no history yet\n" }
  text
}

fn describe_entry(legend: Legend, entry: Entry) -> Text {
  who = legend.name(entry.contact)
  match entry.event {
    :given_to(volunteer) => "{volunteer} is given {who}"
    :reported(volunteer, outcome) => describe_outcome(legend, volunteer, who, outcome)
    :wrote_in => "{who} writes to the office, and asks not to be called"
    :merged_into(kept) => "{who} is merged into {legend.name(kept)}"
  }
}

fn describe_outcome(legend: Legend, volunteer: Str, who: Str, outcome: Outcome) -> Text {
  match outcome {
    :talked => "{volunteer} has talked with {who}"
    :no_answer => "{volunteer} gets no answer from {who}"
    :call_back(callback) => "{volunteer} promises {who} a callback {legend.terms(callback)}"
    :do_not_call => "{who} asks {volunteer} not to call again"
    :unfinished => "{volunteer}'s call to {who} is closed with no report"
  }
}

pub fn describe_findings(legend: Legend, findings: Findings) -> Text {
  calls =
    findings.unwanted_calls.map(call => "{legend.clock(call.at)}  {describe_entry(legend, call)}")
  owed = findings.owed.map(promise => {
    phone = legend.contacts[promise.contact].phone
    "{legend.name(promise.contact)}, {phone}, {legend.terms(promise.callback)}"
  })

  describe_list("Calls made after a request not to be called", calls)
    + describe_list("Callbacks still owed", owed)
}

pub fn describe_next_calls(legend: Legend, lines: [Line], now: Moment) -> Text {
  items = lines.map(line => {
    whom = if line.choice is some(choice) { describe_choice(legend, choice) } else { "nobody" }
    "{line.volunteer}: {whom}"
  })

  describe_list("Who gets called next, at {legend.clock(now)}", items)
}

fn describe_choice(legend: Legend, choice: Choice) -> Text {
  who = "{legend.name(choice.contact())}, {legend.contacts[choice.contact()].phone}"
  match choice {
    :callback(promise) => "{who}, for a callback {legend.terms(promise.callback)}"
    :fresh(_, language) => "{who}, in {language}"
  }
}

fn describe_list(heading: Str, items: [Text]) -> Text {
  var text = "\n{heading}:\n"
  for item in items { text += "  {item}\n" }
  if items.is_empty() { text += "  none\n" }
  text
}

fn Legend.terms(self, callback: Callback) -> Text {
  "in {callback.language}, due {@clock(callback.due)}"
}

fn Legend.name(self, contact: ContactIndex) -> Text {
  id = match @name_style {
    :positions => "{contact}"
    :ids(ids) => ids[contact]
  }

  "{@contacts[contact].first_name} {@contacts[contact].last_name} #{id}"
}

fn Legend.clock(self, moment: Moment) -> Text {
  match @clock_style {
    :dates => wall_clock.format(moment)

    // An invented campaign's first day begins at the epoch.
    :day_numbers =>
      "day {moment.seconds() / (24 * 60 * 60) + 1} {wall_clock.hour_and_minute(moment)}"
  }
}
