// Everything that has happened, looked up by household. It finds households in its own way, and not
// from the book, so that the referee can catch a mistake in the book.
import ./campaign { Contact, ContactIndex, Outcome }
import ./phone { Number }

pub type Event =
  | given_to(volunteer: Text)
  | reported(volunteer: Text, outcome: Outcome)
  | wrote_in  // The person asked the office not to call.
  | merged_into(ContactIndex)

pub data Entry { at: Moment, contact: ContactIndex, event: Event }

// Its members are in the file's order, including any merged away, and its entries in time order.
pub data Household { members: List<ContactIndex>, entries: List<Entry> }

// Who is in a household, in no order, and where their entries are, in time order.
data Group { members: List<ContactIndex> = [], positions: List<Int> = [] }

pub type History {
  pub readonly contacts: List<Contact>,
  entries: List<Entry> = [],
  groups: List<Group>,  // One that a merge has joined to another is left empty.
  group_of: List<Int>,  // Each contact's.
}

pub fn History.new(take contacts: List<Contact>) -> History {
  var groups = List<Group>(), group_of = List<Int>(), on_number = Map<Number, Int>()
  for index, contact in contacts {
    group = on_number.get_or_insert(contact.number(), groups.size)
    if group == groups.size { groups.push(Group {}) }
    groups[group].members.push(index)
    group_of.push(group)
  }

  History { contacts, groups, group_of }
}

// The smaller group is the one that moves, since thousands may share a stand-in number.
fn History.join(edit self, a: Int, b: Int) {
  if a == b { return }
  (from, to) = if @groups[a].members.size < @groups[b].members.size { (a, b) } else { (b, a) }
  moved = replace(edit @groups[from], Group {})
  for member in moved.members { @group_of[member] = to }
  edit joined = @groups[to]
  joined.members.extend(moved.members)
  joined.positions.extend(moved.positions)
  joined.positions.sort()
}

pub fn History.add(edit self, take entry: Entry) {
  if entry.event is :merged_into(kept) { @join(@group_of[entry.contact], @group_of[kept]) }
  @groups[@group_of[entry.contact]].positions.push(@entries.size)
  @entries.push(entry)
}

// Returns the whole household's entries, in time order, without going through its members.
pub fn History.entries_of(self, contact: ContactIndex) -> List<Entry> {
  @groups[@group_of[contact]].positions.map(position => @entries[position])
}

pub fn History.household_of(self, contact: ContactIndex) -> Household {
  Household { members: @groups[@group_of[contact]].members.sorted(), entries: @entries_of(contact) }
}
