// Replays a real call log through a Shadow, and finds whom we've wronged and whom we owe a call.
import ./book { Book, Call, Promise, has_the_same_numbers }
import ./call_log { Step }
import ./campaign { Contact, ContactIndex }
import ./history { Entry }
import ./old_queue { OldQueue }
import ./shadow { Shadow, Turn }

pub data Findings {
  unwanted_calls: List<Entry>,  // Those made after a request not to be called, in the log's order.
  owed: List<Promise>,
  book: Book,  // As the log's last line leaves it.
}

spec fn is_listed(calls: [Entry], step: Step) -> Bool {
  step.action is :asks(volunteer, some(contact))
    and calls.has(Entry { at: step.at, contact, event: :given_to(volunteer.name) })
}

spec fn is_unwanted(book: Book, step: Step) -> Bool {
  step.action is :asks(_, some(contact))
    and contact < book.records.size
    and book.is_stopped(contact)
}

spec fn share_a_number(book: Book, a: ContactIndex, b: ContactIndex) -> Bool {
  max(a, b) < book.records.size and book.records[a].number == book.records[b].number
}

spec fn lists_calls_after_writing(calls: [Entry], book: Book, steps: [Step]) -> Bool {
  every later, step in steps {
    every earlier in 0..later {
      if steps[earlier].action is :write_in(me)
          and step.action is :asks(_, some(rung))
          and share_a_number(book, me, rung) {
        is_listed(calls, step)
      }
    }
  }
}

// Passes each request for a number to `on_turn`.
pub fn play<E>(contacts: [Contact], steps: [Step], on_turn: fn(Turn) fails E) -> Findings {
  // Every line is followed, in order.
  claim before follow(_, step) {
    follow.calls.size < steps.size and step == steps[follow.calls.size]
  }

  claim if succeeds { follow.calls.size == steps.size }

  // A call is listed if its household had asked by then not to be called, and no other call is.
  claim if succeeds {
    every follow(seen, step) returned _ {
      if is_unwanted(seen.book, step) { is_listed(result.unwanted_calls, step) }
    }
  }

  claim if succeeds {
    every call in result.unwanted_calls {
      any follow(seen, step) returned _ { is_unwanted(seen.book, step) and is_listed([call], step) }
    }
  }

  // The same harm in terms of the log and the numbers alone, whatever a household is taken to be:
  // once I've written in, each later call to my number is listed, however it's spelled.
  claim if succeeds {
    any Shadow.new returned start {
      lists_calls_after_writing(result.unwanted_calls, start.book, steps)
    }
  }

  // The callbacks are found in the book that the log's last line leaves.
  claim before still_owed(final) {
    follow.calls.size == steps.size
      and (steps.is_empty() or (last follow(seen, _) returned _ and identical(seen.book, final)))
  }

  claim if succeeds { still_owed returned result.owed }

  // That's the book that's returned, and whoever wrote in at any point is still covered in it.
  claim if succeeds {
    any still_owed(final) returned _ { identical(final, result.book) }
  }

  claim if succeeds {
    every step in steps {
      if step.action is :write_in(me) {
        me < result.book.records.size and result.book.is_stopped(me)
      }
    }
  }

  var both = Shadow(OldQueue.open(contacts), :log), unwanted_calls = List<Entry>()
  spec first = both.book
  for done, step in steps {
    // Each unwanted call so far is listed.
    invariant every follow(seen, earlier) returned _ {
      if is_unwanted(seen.book, earlier) { is_listed(unwanted_calls, earlier) }
    }

    // Numbers never change, so the first book can say who shares one.
    invariant has_the_same_numbers(first, both.book)
    invariant every i in 0..done {
      if steps[i].action is :write_in(me) { me < first.records.size and both.book.is_stopped(me) }
    }

    invariant lists_calls_after_writing(unwanted_calls, first, steps[..done])

    if step.action is :asks(volunteer, some(contact)) and both.book.must_not_call(contact) {
      unwanted_calls.push(Entry { at: step.at, contact, event: :given_to(volunteer.name) })
    }

    if follow(edit both, step) is some(turn) { on_turn(turn) }
  }

  Findings { unwanted_calls, owed: still_owed(both.book), book: both.book }
}

// Returns none unless the step is a request for a number.
fn follow(edit both: Shadow, step: Step) -> Turn? {
  proved require both.lead is :log

  // Each line does what it says, and the logged call is the one that's rung.
  claim if succeeds {
    match step.action {
      :asks(volunteer, given) => {
        result is some(turn)
          and turn.rung == given
          and (given is not some(contact)
            or both.book.calls.has(Call { volunteer: volunteer.name, contact }))
      }
      :reports(volunteer, outcome) =>
        book.is_reported((old both).book, both.book, volunteer, outcome, step.at)
      :write_in(contact) => contact < both.book.records.size and both.book.is_stopped(contact)
      :merge(kept, dropped) => book.is_merged((old both).book, both.book, kept, dropped)
      :close => both.book.calls.is_empty()
    }
  }

  // No line changes my number, or takes back my household's request not to be called.
  claim has_the_same_numbers((old both).book, both.book)
  claim every index in 0..(old both).book.records.size {
    if (old both).book.is_stopped(index) { both.book.is_stopped(index) }
  }

  // Handing out a call stops nobody, so it can be judged by the book before it or after it.
  claim if succeeds and step.action is :asks(_, _) {
    every index in 0..both.book.records.size {
      both.book.is_stopped(index) == (old both).book.is_stopped(index)
    }
  }

  // I'm owed my callback until a volunteer reports on a call to me, whatever else happens.
  claim if succeeds {
    every promise in (old both).book.promises {
      match step.action {
        :reports(volunteer, _) => {
          both.book.promises.has(promise)
            or (old both).book.calls.has(Call { volunteer, contact: promise.contact })
        }
        :merge(kept, dropped) if dropped == promise.contact =>
          both.book.promises.has(Promise { ..promise, contact: kept })
        else => both.book.promises.has(promise)
      }
    }
  }

  match step.action {
    :asks(volunteer, given) => return both.ask(volunteer, step.at, :logged(given))
    :reports(volunteer, outcome) => both.report(volunteer, outcome, step.at)
    :write_in(contact) => both.write_in(contact, step.at)
    :merge(kept, dropped) => both.merge(kept, dropped, step.at) catch book.MergeRefusal(_) {
      panic("a logged merge is of two records that are on file")
    }
    :close => both.close_evening(step.at)
  }

  none
}

// The book's promises are in the order that they were made, which the sort keeps in a tie.
fn still_owed(book: Book) -> List<Promise> {
  claim every promise in book.promises {
    result.has(promise) == not book.is_stopped(promise.contact)
  }

  claim every promise in result { book.promises.has(promise) }
  claim every i in 1..result.size { result[i - 1].callback.due <= result[i].callback.due }

  book.promises
    .filter(promise => not book.must_not_call(promise.contact))
    .sorted_by(promise => promise.callback.due)
}
