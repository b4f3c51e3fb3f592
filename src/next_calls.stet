// Whom each volunteer rings first, once a replay has reached the end of its log.
import ./book { Book, Call, has_the_same_households, is_on_file }
import ./campaign { ContactIndex, Volunteer, have_different_names }
import ./selection { Choice }

// A choice of none sends the volunteer away.
pub data Line { volunteer: Text, choice: Choice? }

spec fn is_named(volunteers: [Volunteer], name: Str) -> Bool {
  any volunteer in volunteers { volunteer.name == name }
}

// Says whether the household is on a line above, or with a volunteer who isn't named.
spec fn is_taken(
  book: Book,
  volunteers: [Volunteer],
  above: [Line],
  contact: ContactIndex,
) -> Bool {
  (any line in above {
    line.choice is some(choice) and book.are_housemates(contact, choice.contact())
  })
    or any call in book.calls {
      book.are_housemates(contact, call.contact) and not is_named(volunteers, call.volunteer)
    }
}

spec fn puts_callbacks_first(
  book: Book,
  volunteers: [Volunteer],
  above: [Line],
  volunteer: Volunteer,
  now: Moment,
  given: Choice?,
) -> Bool {
  every promise in book.promises {
    if promise.callback.due <= now
        and volunteer.languages.has(promise.callback.language)
        and not book.is_stopped(promise.contact)
        and not is_taken(book, volunteers, above, promise.contact) {
      given is some(:callback(kept)) and kept.callback.due <= promise.callback.due
    }
  }
}

// Everyone on the list dials at once, so none of them is still on a call from the log. They choose
// one after another, and each call holds its household against those who choose later.
pub fn list(take book: Book, volunteers: [Volunteer], now: Moment) -> List<Line> uses nothing {
  proved require have_different_names(volunteers)

  // Each volunteer has a line, in the order given, and speaks the language that it gives.
  claim result.size == volunteers.size
  claim every i, line in result {
    line.volunteer == volunteers[i].name
      and (line.choice is not some(choice) or choice.is_spoken_by(volunteers[i]))
  }

  // I'm never on the list after anyone in my household has asked not to be called.
  claim every line in result {
    if line.choice is some(choice) {
      is_on_file((old book).records, choice.contact())
        and not (old book).is_stopped(choice.contact())
    }
  }

  // Nor am I given to a volunteer while another has my household, from the list or from the log.
  claim every i, line in result {
    if line.choice is some(choice) {
      not is_taken(old book, volunteers, result[..i], choice.contact())
    }
  }

  // A due callback comes first, and the longest overdue comes first.
  claim every i, line in result {
    puts_callbacks_first(old book, volunteers, result[..i], volunteers[i], now, line.choice)
  }

  close_calls(edit book, volunteers, now)

  var lines = List<Line>()
  for done, volunteer in volunteers {
    invariant lines.size == done and every i, line in lines { line.volunteer == volunteers[i].name }
    invariant has_the_same_households(old book, book)
    invariant every line in lines {
      if line.choice is some(choice) {
        book.calls.has(Call { volunteer: line.volunteer, contact: choice.contact() })
      }
    }

    invariant every call in (old book).calls {
      book.calls.has(call) or is_named(volunteers, call.volunteer)
    }

    invariant every call in book.calls {
      (any line in lines {
        line.volunteer == call.volunteer
          and line.choice is some(choice)
          and choice.contact() == call.contact
      }) or ((old book).calls.has(call) and not is_named(volunteers, call.volunteer))
    }

    // So the calls in the book are just those that the claims above count against this volunteer.
    prove every contact in 0..book.records.size {
      book.is_on_a_call(contact) == is_taken(old book, volunteers, lines, contact)
    }

    lines.push(Line { volunteer: volunteer.name, choice: ask(edit book, volunteer, now) })
  }

  lines
}

// Closes these volunteers' unreported calls, and nobody else's.
fn close_calls(edit book: Book, volunteers: [Volunteer], now: Moment) {
  claim has_the_same_households(old book, book)
  claim book.promises == (old book).promises and identical(book.stopped, (old book).stopped)
  claim every call in (old book).calls {
    book.calls.has(call) or is_named(volunteers, call.volunteer)
  }

  claim every call in book.calls {
    (old book).calls.has(call) and not is_named(volunteers, call.volunteer)
  }

  for volunteer in volunteers { _ = book.give_up_call(volunteer.name, now) }
}

fn ask(edit book: Book, volunteer: Volunteer, now: Moment) -> Choice? {
  proved require book.call_of(volunteer.name) is none
  claim book.records == (old book).records
  claim book.promises == (old book).promises and identical(book.stopped, (old book).stopped)
  claim if result is some(choice) {
    book.calls == (old book).calls + [Call { volunteer: volunteer.name, contact: choice.contact() }]
  } else {
    book.calls == (old book).calls
  }

  claim if result is some(choice) {
    is_on_file((old book).records, choice.contact())
      and not (old book).is_stopped(choice.contact())
      and not (old book).is_on_a_call(choice.contact())
      and choice.is_spoken_by(volunteer)
  }

  claim every promise in (old book).promises {
    if promise.callback.due <= now
        and volunteer.languages.has(promise.callback.language)
        and not (old book).is_stopped(promise.contact)
        and not (old book).is_on_a_call(promise.contact) {
      result is some(:callback(kept)) and kept.callback.due <= promise.callback.due
    }
  }

  choice = try selection.choose(book, volunteer, now)

  // allow(slow-guard): It searches the open calls, as choosing already has.
  book.start_call(volunteer.name, choice.contact())
  choice
}
