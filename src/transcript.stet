// Puts a request for a number into words: both choices, their faults and the households' histories.
import ./campaign { Callback, Contact, ContactId, Outcome }
import ./history { Entry, Household }
import ./referee { Fault }
import ./shadow { Pick, Turn }

// Returns nothing if the two versions agree and the referee has no complaint.
pub fn describe(contacts: [Contact], turn: Turn) -> Text {
  claim result.is_empty()
    == (turn.old_pick.contact == turn.new_pick.contact
      and turn.old_pick.faults.size + turn.new_pick.faults.size == 0)

  if not turn.differs() and turn.old_pick.faults.is_empty() and turn.new_pick.faults.is_empty() {
    return ""
  }

  languages = turn.volunteer.languages.join(", ")
  var text = "{clock(turn.at)}  {turn.volunteer.name} ({languages}) asks for a number\n"
  text += describe_pick(contacts, "old", turn.old_pick, none)
  text += describe_pick(contacts, "new", turn.new_pick, turn.callback)
  for household in turn.households { text += describe_household(contacts, household) }
  text + "\n"
}

fn describe_pick(contacts: [Contact], version: Str, pick: Pick, callback: Callback?) -> Text {
  who = if pick.contact is some(contact) { name(contacts[contact]) } else { "nobody" }
  why = if callback is some(kept) { ", for a callback {terms(kept)}" } else { "" }
  var text = "  {version}: {who}{why}\n"
  for fault in pick.faults { text += "       WRONG: {describe_fault(contacts, fault)}\n" }
  text
}

fn describe_fault(contacts: [Contact], fault: Fault) -> Text {
  entry = fault.evidence else return fault.rule.breach
  "{fault.rule.breach} (see {name(contacts[entry.contact])}, {clock(entry.at)})"
}

fn describe_household(contacts: [Contact], household: Household) -> Text {
  var text = ""
  for position, member in household.members {
    contact = contacts[member]
    heading = if position == 0 { "household:" } else { "".pad_end(10) }
    text += "  {heading} {name(contact)}, {contact.phone}, {contact.language} on file\n"
  }

  for entry in household.entries {
    text += "    {clock(entry.at)}  {describe_entry(contacts, entry)}\n"
  }

  if household.entries.is_empty() { text += "    no history yet\n" }
  text
}

fn describe_entry(contacts: [Contact], entry: Entry) -> Text {
  who = name(contacts[entry.contact])
  match entry.event {
    :given_to(volunteer) => "{volunteer} is given {who}"
    :reported(volunteer, outcome) => describe_outcome(volunteer, who, outcome)
    :wrote_in => "{who} writes to the office, and asks not to be called"
    :merged_into(kept) => "{who} is merged into {name(contacts[kept])}"
  }
}

fn describe_outcome(volunteer: Str, who: Str, outcome: Outcome) -> Text {
  match outcome {
    :talked => "{volunteer} has talked with {who}"
    :no_answer => "{volunteer} gets no answer from {who}"
    :call_back(callback) => "{volunteer} promises {who} a callback {terms(callback)}"
    :do_not_call => "{who} asks {volunteer} not to call again"
    :unfinished => "{volunteer}'s call to {who} is closed with no report"
  }
}

fn terms(callback: Callback) -> Text { "in {callback.language}, due {clock(callback.due)}" }

fn name(contact: Contact) -> Text { "{contact.first_name} {contact.last_name} #{contact.id}" }

// The campaign's first day begins at the epoch.
fn clock(moment: Moment) -> Text {
  minutes = moment.seconds() / 60
  "day {minutes / (24 * 60) + 1} {(minutes / 60 % 24).zero_pad(2)}:{(minutes % 60).zero_pad(2)}"
}
