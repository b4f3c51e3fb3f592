// Judges a choice by either version, or a call that a log says was made, from the history alone. It
// states the rules a second time on purpose: if it shared them with the book or the selection, it
// would share their mistakes.
import ./campaign { Callback, ContactIndex, Language, Outcome, Volunteer }
import ./history { Entry, History }

pub table Rule    | breach: Str {
  do_not_call     | "rings a household that asked not to be called"
  one_volunteer   | "rings a household that's with another volunteer"
  callbacks_first | "passes over a callback that's due"
  language        | "rings someone in a language they don't speak"
  promised_time   | "rings a household that's waiting for a callback"
  cooling_off     | "rings a household that's cooling off"
}

// `evidence` is the entry that the choice ignored. A language that's on file has none.
pub data Fault { rule: Rule, evidence: Entry? }

// `contact` differs from the entry's if that record has since been merged away.
data Owed { contact: ContactIndex, callback: Callback, entry: Entry }

// Where a household stands after everything in its history.
data Standing {
  request: Entry? = none,
  open_calls: List<Entry> = [],
  owed: List<Owed> = [],
  last_asked_for: Map<ContactIndex, Owed> = Map(),
}

fn Standing.of(entries: [Entry]) -> Standing {
  var standing = Standing {}
  for entry in entries { standing.apply(entry) }
  standing
}

fn Standing.apply(edit self, entry: Entry) {
  match entry.event {
    :given_to(_) => @open_calls.push(entry)
    :wrote_in => @request = @request else entry
    :reported(volunteer, outcome) => {
      @open_calls.retain(call => call.event != :given_to(volunteer))
      @apply_report(entry, outcome)
    }
    :merged_into(kept) => {
      for edit owed in @owed {
        if owed.contact == entry.contact { owed.contact = kept }
      }

      if @last_asked_for.swap_remove(entry.contact) is some(asked)
          and not @last_asked_for.has(kept) {
        @last_asked_for[kept] = asked
      }
    }
  }
}

fn Standing.apply_report(edit self, entry: Entry, outcome: Outcome) {
  if outcome is :unfinished { return }
  @owed.retain(owed => {
    owed.contact != entry.contact or (outcome is :no_answer and entry.at < owed.callback.due)
  })

  if outcome is :do_not_call { @request = @request else entry }
  if outcome is :call_back(callback) {
    owed = Owed { contact: entry.contact, callback, entry }
    @owed.push(owed)
    @last_asked_for[entry.contact] = owed
  }
}

fn Owed.is_due_for(self, volunteer: Volunteer, now: Moment) -> Bool {
  now >= @callback.due and volunteer.languages.has(@callback.language)
}

fn is_cooling_off_from(entry: Entry, now: Moment) -> Bool {
  :reported(_, outcome) = entry.event else return false
  now - entry.at < if outcome is :no_answer | :unfinished { 1h } else { 20h }
}

pub type Referee {
  pub readonly history: History,
  maybe_owed: Set<ContactIndex> = Set(),  // Has someone from each household that's owed a callback.
}

pub fn Referee.new(take history: History) -> Referee { Referee { history } }

pub fn Referee.witness(edit self, take entry: Entry) {
  contact = entry.contact
  @history.add(entry)
  standing = Standing.of(@history.entries_of(contact))
  if standing.owed.is_empty() or standing.request is not none {
    _ = @maybe_owed.swap_remove(contact)
  } else {
    _ = @maybe_owed.add(contact)
  }
}

// Returns the rules that the choice would break. A choice of none sends the volunteer away.
pub fn Referee.judge(
  self,
  choice: ContactIndex?,
  volunteer: Volunteer,
  now: Moment,
) -> List<Fault> {
  contact = choice else return @passed_over(volunteer, now)
  entries = @history.entries_of(contact)
  standing = Standing.of(entries)

  var faults = fault_from(:do_not_call, standing.request)
  faults += fault_from(:one_volunteer, standing.open_calls.first())
  if standing.owed.any(owed => owed.contact == contact and owed.is_due_for(volunteer, now)) {
    return faults  // The other rules are only for fresh calls.
  }

  faults += @passed_over(volunteer, now)
  asked = standing.last_asked_for.get(contact)
  if not volunteer.languages.has(
    asked?.callback.language else @history.contacts[contact].language
  ) {
    faults.push(Fault { rule: :language, evidence: asked?.entry })
  }

  faults += fault_from(:promised_time, standing.owed.first()?.entry)
  faults + fault_from(:cooling_off, entries.last_where(entry => is_cooling_off_from(entry, now)))
}

// Returns a fault for the longest overdue callback that this volunteer could make, if there is one.
fn Referee.passed_over(self, volunteer: Volunteer, now: Moment) -> List<Fault> {
  var due = List<Owed>()
  for contact in @maybe_owed {
    standing = Standing.of(@history.entries_of(contact))
    if standing.request is none and standing.open_calls.is_empty() {
      due += standing.owed.filter(owed => owed.is_due_for(volunteer, now))
    }
  }

  fault_from(:callbacks_first, due.min_by(owed => (owed.callback.due, owed.entry.at))?.entry)
}

fn fault_from(rule: Rule, evidence: Entry?) -> List<Fault> {
  if evidence is none { [] } else { [Fault { rule, evidence }] }
}
