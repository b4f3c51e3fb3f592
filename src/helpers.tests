// The people, volunteers and helpers that tests share.
import ./book { Book }
import ./campaign { Callback, Contact, ContactIndex, Language, Outcome, Volunteer }
import ./selection { Choice }
import ./shadow { Pick, Turn }

// Generated tests draw from just a few languages, so that people often share one.
pub table Spoken | language: Str {
  english        | "English"
  spanish        | "Spanish"
  vietnamese     | "Vietnamese"
}

// One of a generated test's three volunteers, and one of the six records in `street`.
pub type Who = Int where 0 <= it < 3
pub type Person = Int where 0 <= it < 6

// What a generated call comes to. Each test chooses the unit and the range of a callback's delay.
pub type Result<Delay> = talked | no_answer | call_back(Delay, Spoken) | do_not_call

pub const ann = Volunteer { name: "Ann", languages: ["English"] }
pub const ben = Volunteer { name: "Ben", languages: ["English"] }
pub const cruz = Volunteer { name: "Cruz", languages: ["English", "Spanish"] }
pub const dao = Volunteer { name: "Dao", languages: ["English", "Spanish", "Vietnamese"] }

// Rosa, Luis and their lodger Tom share a phone. Rosa has a second record, on Kim's phone.
pub const rosa: ContactIndex = 0
pub const luis: ContactIndex = 1
pub const tom: ContactIndex = 2
pub const kim: ContactIndex = 3
pub const rosa_again: ContactIndex = 4
pub const omar: ContactIndex = 5

pub fn street() -> List<Contact> {
  contacts_of([
    ("Rosa", "Diaz", "202-555-0100"),
    ("Luis", "Diaz", "202-555-0100"),
    ("Tom", "Lee", "(202) 555-0100"),
    ("Kim", "Park", "202-555-0101"),
    ("Rosa", "Diaz", "202-555-0101"),
    ("Omar", "Ali", "202-555-0102"),
  ])
}

pub fn contacts_of(rows: [(Str, Str, Str)]) -> List<Contact> {
  var contacts = List<Contact>()
  for index, (first_name, last_name, phone) in rows {
    contacts.push(Contact { index, first_name, last_name, phone, language: "English" })
  }

  contacts
}

// Returns the moment that's this many minutes after 18:00 on the first day.
pub fn at(minutes: Int) -> Moment { Moment.epoch() + 18h + 1m * minutes }

pub fn call_back(minutes: Int, language: Language = "English") -> Outcome {
  :call_back(Callback { due: at(minutes), language })
}

// Ann is given the contact, and reports at once.
pub fn ring(edit book: Book, contact: ContactIndex, outcome: Outcome, minutes: Int = 0) {
  book.start_call("Ann", contact)
  _ = book.report("Ann", outcome, at(minutes))
}

// A request of Ann's that has just these two picks.
pub fn turn_of(old_pick: Pick, new_pick: Pick) -> Turn {
  Turn {
    at: at(0),
    volunteer: ann,
    old_pick,
    new_choice: new_pick.contact.map(contact => Choice.fresh(contact, "English")),
    new_faults: new_pick.faults,
    households: [],
    rung: old_pick.contact,
  }
}
