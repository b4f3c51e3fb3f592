// Everything that has happened, looked up by household. It finds households in its own way, and not
// from the book, so that the referee can catch a mistake in the book.
import ./campaign { Contact, ContactId, Outcome }
import ./phone { Number }

pub type Event =
  | given_to(volunteer: Text)
  | reported(volunteer: Text, outcome: Outcome)
  | wrote_in  // The person asked the office not to call.
  | merged_into(ContactId)

pub data Entry { at: Moment, contact: ContactId, event: Event }

// Its members are in the file's order, including any merged away, and its entries in time order.
pub data Household { members: List<ContactId>, entries: List<Entry> }

pub type History {
  pub readonly contacts: List<Contact>,
  entries: List<Entry> = [],
  positions: List<List<Int>>,    // Where each contact's entries are.
  links: List<List<ContactId>>,  // Each contact's links, by a shared number or a merge.
}

pub fn History.new(take contacts: List<Contact>) -> History {
  size = contacts.size
  var history = History { contacts, positions: List.filled(size, []), links: List.filled(size, []) }
  var first_on_number = Map<Number, ContactId>()
  for id in 0..size {
    first = first_on_number.get_or_insert(history.contacts[id].number(), id)
    if first != id { history.link(first, id) }
  }

  history
}

fn History.link(edit self, a: ContactId, b: ContactId) {
  @links[a].push(b)
  @links[b].push(a)
}

pub fn History.add(edit self, take entry: Entry) {
  if entry.event is :merged_into(kept) { @link(entry.contact, kept) }
  @positions[entry.contact].push(@entries.size)
  @entries.push(entry)
}

pub fn History.household_of(self, contact: ContactId) -> Household {
  var members: List<ContactId> = [contact], unvisited: List<ContactId> = [contact]
  while unvisited.pop() is some(member) {
    for other in @links[member] {
      if members.has(other) { continue }
      members.push(other)
      unvisited.push(other)
    }
  }

  positions = members.flat_map(member => @positions[member]).sorted()
  Household { members: members.sorted(), entries: positions.map(position => @entries[position]) }
}
