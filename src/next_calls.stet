// Whom each volunteer rings first, once a replay has reached the end of its log.
import ./book { Book, Promise }
import ./campaign { ContactId, Language, Volunteer }
import ./selection

// `due` is a callback's time, and is none for a fresh call.
pub data NextCall { contact: ContactId, language: Language, due: Moment? }

// A call of none sends the volunteer away.
pub data Line { volunteer: Text, call: NextCall? }

// Everyone on the list dials at once. So the volunteers ask one after another, and each call holds
// its household against those who ask later.
pub fn list(take book: Book, volunteers: [Volunteer], now: Moment) -> List<Line> uses nothing {
  var lines = List<Line>()
  for volunteer in volunteers {
    lines.push(Line { volunteer: volunteer.name, call: ask(edit book, volunteer, now) })
  }

  lines
}

fn ask(edit book: Book, volunteer: Volunteer, now: Moment) -> NextCall? {
  if book.call_of(volunteer.name) is not none {
    book.report(volunteer.name, :unfinished, now) catch _ { panic("the volunteer has a call") }
  }

  choice = try selection.choose(book, volunteer, now)
  book.start_call(volunteer.name, choice.contact())
  match choice {
    :callback(Promise { contact, callback }) => NextCall {
      contact,
      language: callback.language,
      due: callback.due,
    }
    :fresh(contact) => NextCall { contact, language: book.records[contact].language(), due: none }
  }
}
