import ./book { Promise }
import ./campaign { Callback }
import ./helpers {
  ann, at, ben, call_back, cruz, dao, kim, omar, ring, rosa, rosa_again, street, tom,
}

fn whom(book: Book, volunteers: [Volunteer], minutes: Int) -> List<ContactIndex?> {
  list(book, volunteers, at(minutes)).map(line => line.choice?.contact())
}

test "volunteers who share a language are given different households, until there are none" {
  expect whom(Book(street()), [ann, ben, cruz, dao], 0) == [rosa, kim, omar, none]
}

test "a due callback goes to the first who speaks its language, and to nobody else" {
  var book = Book(street())
  ring(edit book, omar, call_back(30, "Spanish"))
  promise = Promise { contact: omar, callback: Callback { due: at(30), language: "Spanish" } }
  expect list(book, [ann, dao, cruz], at(30)) == [
    Line { volunteer: "Ann", choice: :fresh(rosa, "English") },
    Line { volunteer: "Dao", choice: :callback(promise) },
    Line { volunteer: "Cruz", choice: :fresh(kim, "English") },
  ]
}

test "someone who is owed two callbacks after a merge is only on the list once" {
  var book = Book(street())
  ring(edit book, rosa, call_back(30))
  ring(edit book, rosa_again, call_back(20, "Spanish"))
  book.merge(rosa, rosa_again)
  expect whom(book, [cruz, ann, dao], 30) == [rosa, omar, none]
}

test "asking closes the volunteer's own call, which cools its household off from then" {
  var book = Book(street())
  book.start_call("Ann", tom)
  expect whom(book, each([ann, ben, cruz], [ben, cruz, ann]), 24 * 60) == [kim, omar, none]
}

test "an unreported call holds its household unless its volunteer is on the list" {
  var book = Book(street())
  ring(edit book, omar, call_back(30, "Spanish"))
  book.start_call("Ann", omar)
  expect whom(book, [cruz], 24 * 60) == [rosa]
  expect whom(book, [cruz, ann], 24 * 60) == [omar, rosa]
  expect whom(book, [ann, cruz], 24 * 60) == [rosa, omar]
}

test "a household with two open calls is held until both volunteers are on the list" {
  var book = Book(street())
  ring(edit book, omar, call_back(30, "Spanish"))
  book.start_call("Ann", omar)
  book.start_call("Ben", omar)
  expect whom(book, [cruz, ann], 24 * 60) == [rosa, kim]
  expect whom(book, [cruz, ann, ben], 24 * 60) == [omar, rosa, kim]
}

test "a request not to be called covers a merged household, and outranks its callback" {
  var book = Book(street())
  ring(edit book, kim, call_back(30))
  book.stop_calling(tom)
  book.merge(rosa_again, rosa)
  expect whom(book, [ann, ben], 24 * 60) == [omar, none]
}

test "a fresh call is in the language that was asked for" {
  var book = Book(street())
  ring(edit book, rosa, call_back(0, "Spanish"))
  ring(edit book, rosa, :no_answer)
  speaker = Volunteer { name: "Sol", languages: ["Spanish"] }
  expect list(book, [speaker], at(24 * 60))[0].choice == :fresh(rosa, "Spanish")
}
