// A slow, plain statement of the rules in NOTES.md, for tests to compare with. It shares no code
// with the book, the selection or the referee, and mustn't come to.
import ./book { Promise }
import ./campaign { Callback, Contact, ContactIndex, Language, Outcome, Volunteer }
import ./history { Event }
import ./referee { Rule }
import ./selection { Choice }

// Each person has their own copy of whatever is true of their household.
data Person {
  housemates: List<ContactIndex>,  // In the file's order, and including this person.
  language: Language,
  has_chosen_language: Bool = false,
  is_on_file: Bool = true,
  has_talked: Bool = false,
  attempts: Int = 0,
  is_stopped: Bool = false,
  rests_until: Moment = Moment.epoch(),
}

pub type Model {
  people: List<Person>,
  calls: Map<Text, ContactIndex> = Map(),
  owed: List<(ContactIndex, Callback)> = [],  // In the order that they were promised.
}

pub fn Model.new(contacts: [Contact]) -> Model {
  digits = contacts.map(contact => {
    copy contact.phone.bytes.filter(byte => byte.is_digit()).last_items(10)
  })

  Model {
    people: contacts.map(contact => Person {
      housemates: contacts
        .map(other => other.index)
        .filter(index => digits[index] == digits[contact.index]),
      language: contact.language,
    }),
  }
}

pub fn Model.on_file(self) -> List<ContactIndex> {
  List
    .filled_by(@people.size, index => ContactIndex(index))
    .filter(index => @people[index].is_on_file)
}

pub fn Model.housemates(self, contact: ContactIndex) -> List<ContactIndex> {
  @people[contact].housemates
}

pub fn Model.call_of(self, volunteer: Str) -> ContactIndex? { try @calls.get(volunteer) }

pub fn Model.hear(edit self, contact: ContactIndex, event: Event, now: Moment) {
  match event {
    :given_to(volunteer) => @calls[volunteer] = contact
    :reported(volunteer, outcome) => {
      _ = @calls.swap_remove(volunteer)
      @end_call(contact, outcome, now)
    }
    :wrote_in => for index in @housemates(contact) { @people[index].is_stopped = true }
    :merged_into(kept) => @merge(kept, contact)
  }
}

fn Model.end_call(edit self, contact: ContactIndex, outcome: Outcome, now: Moment) {
  is_reached = outcome is :talked | :call_back(_) | :do_not_call
  for index in @housemates(contact) {
    edit person = @people[index]
    person.rests_until = max(person.rests_until, now + if is_reached { 20h } else { 1h })
    if outcome is :do_not_call { person.is_stopped = true }
  }

  if is_reached { @owed.retain(((index, _)) => index != contact) }
  if outcome is :no_answer {
    @owed.retain(((index, callback)) => index != contact or now < callback.due)
  }

  @people[contact].attempts += 1
  if outcome is :talked { @people[contact].has_talked = true }
  if outcome is :call_back(callback) {
    @owed.push((contact, callback))
    @people[contact].language = callback.language
    @people[contact].has_chosen_language = true
  }
}

fn Model.merge(edit self, kept: ContactIndex, dropped: ContactIndex) {
  (own, other) = (copy @people[kept], copy @people[dropped])
  joined = Set.of(own.housemates + other.housemates).keys().sorted()
  for index in joined {
    @people[index].housemates = joined
    @people[index].is_stopped = own.is_stopped or other.is_stopped
    @people[index].rests_until = max(own.rests_until, other.rests_until)
  }

  @people[dropped].is_on_file = false
  @people[kept].attempts += other.attempts
  if other.has_talked { @people[kept].has_talked = true }
  if other.has_chosen_language and not own.has_chosen_language {
    @people[kept].language = other.language
    @people[kept].has_chosen_language = true
  }

  @owed = @owed.map(((index, callback)) => (if index == dropped { kept } else { index }, callback))
  for volunteer in @calls.keys() {
    if @call_of(volunteer) == dropped { @calls[volunteer] = kept }
  }
}

pub fn Model.must_merge_wait(self, kept: ContactIndex, dropped: ContactIndex) -> Bool {
  not @housemates(kept).has(dropped) and @is_on_a_call(kept) and @is_on_a_call(dropped)
}

pub fn Model.is_on_a_call(self, contact: ContactIndex) -> Bool {
  @calls.any((_, rung) => @people[contact].housemates.has(rung))
}

// Returns the callbacks for the office to ring: earliest due first, and then the earlier promise.
pub fn Model.still_owed(self) -> List<(ContactIndex, Callback)> {
  dues = Set.of(@owed.map(((_, callback)) => callback.due)).keys().sorted()
  dues.flat_map(
    due => @owed.filter(
      ((index, callback)) => callback.due == due and not @people[index].is_stopped
    )
  )
}

fn Model.due_for(self, volunteer: Volunteer, now: Moment) -> List<(ContactIndex, Callback)> {
  @owed.filter(
    ((_, callback)) => callback.due <= now and volunteer.languages.has(callback.language)
  )
}

// Returns the callback that this volunteer has to make next, if there is one.
fn Model.next_callback(self, volunteer: Volunteer, now: Moment) -> (ContactIndex, Callback)? {
  due = @due_for(volunteer, now).sorted_by(((_, callback)) => callback.due)
  try due.first_where(((index, _)) => not @people[index].is_stopped and not @is_on_a_call(index))
}

// Returns the rules that a choice would break, in the order of their table.
pub fn Model.broken_by(
  self,
  choice: ContactIndex?,
  volunteer: Volunteer,
  now: Moment,
) -> List<Rule> {
  has_callback = @next_callback(volunteer, now) is not none
  contact = choice else return if has_callback { [:callbacks_first] } else { [] }
  person = @people[contact]
  is_fresh = not @due_for(volunteer, now).any(((index, _)) => index == contact)
  Rule.all.filter(rule => match rule {
    :do_not_call => person.is_stopped
    :one_volunteer => @is_on_a_call(contact)
    :callbacks_first => is_fresh and has_callback
    :language => is_fresh and not volunteer.languages.has(person.language)
    :promised_time => is_fresh and @owed.any(((index, _)) => person.housemates.has(index))
    :cooling_off => is_fresh and now < person.rests_until
  })
}

// Returns the one right choice, which is none only if there's nobody to ring.
pub fn Model.next_for(self, volunteer: Volunteer, now: Moment) -> Choice? {
  if @next_callback(volunteer, now) is some((contact, callback)) {
    return :callback(Promise { contact, callback })
  }

  for attempts in 0..3 {
    for index in @on_file() {
      if @people[index].attempts == attempts
          and not @people[index].has_talked
          and @broken_by(index, volunteer, now).is_empty() {
        return :fresh(index, @people[index].language)
      }
    }
  }

  none
}
