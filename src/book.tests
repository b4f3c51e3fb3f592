import ./campaign { BadNumber }
import ./helpers {
  at, call_back, contacts_of, kim, luis, omar, ring, rosa, rosa_again, street, tom,
}

fn Book.household_of(self, contact: ContactIndex) -> List<Int> {
  street()
    .map(person => Int(person.index))
    .filter(index => @records[index].household == @records[contact].household)
}

test "a household is everyone on a number, however it's spelled" {
  expect Book(street()).household_of(rosa) == [rosa, luis, tom]
  expect Book(street()).household_of(kim) == [kim, rosa_again]
}

test "a record without a whole number is refused" {
  expect Book(contacts_of([("Al", "Wu", "555-0100")])) fails BadNumber { contact: 0 }
}

test "a report ends only that volunteer's call" {
  var book = Book(street())
  book.start_call("Ben", kim)
  ring(edit book, omar, :no_answer)
  expect book.calls == [Call { volunteer: "Ben", contact: kim }]
  expect book.report("Ann", :talked, at(0)) fails NotOnACall {}
}

test "only a request not to be called stops a number, and only its own" {
  var book = Book(street())
  ring(edit book, omar, each(Outcome.talked, Outcome.no_answer, Outcome.unfinished, call_back(30)))
  if each(true, false) { ring(edit book, tom, :do_not_call) } else { book.stop_calling(tom) }
  expect book.stopped.keys() == [book.records[rosa].number]
}

test "a later call doesn't shorten a cooling-off period" {
  var book = Book(street())
  ring(edit book, omar, :talked)
  ring(edit book, omar, :no_answer, 5)
  expect book.records[omar].rests_until == at(20 * 60)
}

test "a callback stands until the person is reached, or is rung once it's due" {
  (outcome, minutes, is_settled) = each(
    (Outcome.unfinished, 40, false),
    (Outcome.no_answer, 29, false),
    (Outcome.no_answer, 30, true),
    (Outcome.talked, 10, true),
  )

  var book = Book(street())
  ring(edit book, omar, call_back(30))
  ring(edit book, omar, outcome, minutes)
  expect book.promises.is_empty() == is_settled
}

test "a new callback replaces the last, and its language is remembered" {
  var book = Book(street())
  ring(edit book, omar, call_back(30))
  ring(edit book, omar, call_back(90, "Spanish"), 30)
  expect book.promises.map(promise => promise.callback.due) == [at(90)]
  expect book.records[omar].language() == "Spanish"
}

test "a merge joins the households on both numbers, and no others" {
  (kept, dropped) = each((rosa, rosa_again), (rosa_again, rosa))
  var book = Book(street())
  book.merge(kept, dropped)
  expect book.household_of(tom) == [rosa, luis, tom, kim, rosa_again]
  expect book.merge(kept, dropped) fails :not_two_records
}

test "the record that's kept takes over the callback and the attempts" {
  var book = Book(street())
  ring(edit book, rosa, :no_answer)
  ring(edit book, rosa_again, :talked)
  ring(edit book, rosa_again, call_back(30, "Spanish"))
  book.merge(rosa, rosa_again)
  expect book.promises.map(promise => promise.contact) == [rosa]

  record = book.records[rosa]
  expect record.attempts == 3 and record.has_talked and record.language() == "Spanish"
}

test "if both records have asked for a language, the one that's kept stands" {
  (kept, dropped) = each((rosa, rosa_again), (rosa_again, rosa))
  var book = Book(street())
  ring(edit book, kept, call_back(30, "Spanish"))
  ring(edit book, dropped, call_back(40, "Vietnamese"))
  book.merge(kept, dropped)
  expect book.records[kept].language() == "Spanish"
  expect book.promises.map(promise => promise.callback.language) == ["Spanish", "Vietnamese"]
}

test "a merge waits only while both households are on a call" {
  var book = Book(street())
  book.start_call("Ann", each(rosa, tom))
  book.start_call("Ben", each(rosa_again, kim))
  expect book.merge(rosa, rosa_again) fails :both_on_a_call

  freed = each("Ann", "Ben")
  _ = book.report(freed, :no_answer, at(1))
  book.start_call(freed, omar)
  book.merge(rosa, rosa_again)
}

test "a merge within one household doesn't wait, even if both records are on a call" {
  var book = Book(street())
  book.start_call("Ann", rosa)
  book.start_call("Ben", luis)
  book.merge(rosa, luis)
  expect book.calls.map(call => call.contact) == [rosa, rosa]
}

test "a report counts as much if its record was merged away during the call" {
  outcome = each(
    Outcome.talked,
    Outcome.no_answer,
    Outcome.do_not_call,
    Outcome.unfinished,
    call_back(90, "Spanish"),
  )

  // In one book the merge comes during the call, and in the other before it.
  var during = Book(street())
  ring(edit during, each(rosa, rosa_again), call_back(30))
  var before = copy during
  during.start_call("Ann", rosa_again)
  during.merge(rosa, rosa_again)
  _ = during.report("Ann", outcome, at(40))
  before.merge(rosa, rosa_again)
  ring(edit before, rosa, outcome, 40)
  expect during == before and during.records[rosa].attempts == 2
}

test "merges can be chained, and can be within one household" {
  var book = Book(street())
  book.merge(rosa, rosa_again)
  book.merge(luis, kim)
  book.merge(omar, tom)
  expect book.household_of(omar) == [rosa, luis, tom, kim, rosa_again, omar]
}
