// The words that both queues share: contacts, volunteers, and what can come of a call.
import ./phone { Number }

// Any name, which is matched exactly.
pub type Language = Text

// A record's position in the contact file, which isn't reused after a merge. It's not the id that a
// real file gives the record: those are only read and printed.
pub type ContactIndex = Size

// A record as the old queue keeps it. The phone number is spelled however it was typed.
pub data Contact {
  index: ContactIndex,
  first_name: Text,
  last_name: Text,
  phone: Text,
  language: Language,
}

pub data BadNumber { contact: ContactIndex }

pub fn Contact.number(self) -> Number {
  phone.parse(@phone) else fail BadNumber { contact: @index }
}

// No two volunteers have the same name.
pub data Volunteer { name: Text, languages: List<Language> }

pub spec fn have_different_names(volunteers: [Volunteer]) -> Bool {
  every i in 0..volunteers.size {
    every j in 0..i { volunteers[i].name != volunteers[j].name }
  }
}

pub fn Volunteer.speaks(self, language: Language) -> Bool { @languages.has(language) }

// Its language is the one that the person asked for, which may not be the one on file.
pub data Callback { due: Moment, language: Language }

pub type Outcome =
  | talked
  | no_answer
  | call_back(Callback)
  | do_not_call
  | unfinished  // The volunteer never said what happened.
