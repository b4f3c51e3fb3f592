// Replays a real call log through a Shadow, and finds whom we've wronged and whom we owe a call.
import ./book { Book, Promise }
import ./call_log { Step }
import ./campaign { Contact }
import ./history { Entry }
import ./old_queue { OldQueue }
import ./shadow { Shadow, Turn }

pub data Findings {
  unwanted_calls: List<Entry>,  // Those made after a request not to be called, in the log's order.
  owed: List<Promise>,
}

// Passes each request for a number to `on_turn`.
pub fn play<E>(contacts: [Contact], steps: [Step], on_turn: fn(Turn) fails E) -> Findings {
  var both = Shadow(OldQueue.open(contacts), none), unwanted_calls = List<Entry>()
  for step in steps {
    if step.action is :asks(volunteer, some(contact)) and both.book.must_not_call(contact) {
      unwanted_calls.push(Entry { at: step.at, contact, event: :given_to(volunteer.name) })
    }

    if follow(edit both, step) is some(turn) { on_turn(turn) }
  }

  Findings { unwanted_calls, owed: still_owed(both.book) }
}

// Returns none unless the step is a request for a number.
fn follow(edit both: Shadow, step: Step) -> Turn? {
  match step.action {
    :asks(volunteer, given) => return both.ask(volunteer, step.at, given)
    :reports(volunteer, outcome) => both.report(volunteer, outcome, step.at)
    :write_in(contact) => both.write_in(contact, step.at)
    :merge(kept, dropped) => both.merge(kept, dropped, step.at) catch book.MergeRefusal(_) {
      panic("a logged merge is of two records that are on file")
    }
    :close => both.close_evening(step.at)
  }

  none
}

// The book's promises are in the order that they were made, which the sort keeps in a tie.
fn still_owed(book: Book) -> List<Promise> {
  book.promises
    .filter(promise => not book.must_not_call(promise.contact))
    .sorted_by(promise => promise.callback.due)
}
