import ./campaign { Outcome }
import ./helpers {
  ann, at, ben, call_back, cruz, kim, luis, omar, ring, rosa, rosa_again, street, tom,
}

fn next_for(book: Book, volunteer: Volunteer, minutes: Int) -> ContactIndex? {
  choose(book, volunteer, at(minutes))?.contact()
}

test "a request not to be called covers everyone on the number" {
  var book = Book(street())
  ring(edit book, each(rosa, luis, tom), :do_not_call)
  expect next_for(book, ann, 1_000_000) == kim
}

test "a request covers both merged numbers, whichever record is kept and whenever it was made" {
  (kept, dropped) = each((rosa, rosa_again), (rosa_again, rosa))
  asker = each(rosa, tom, kim, rosa_again)
  is_before_merge = each(true, false)
  var book = Book(street())
  if is_before_merge { book.stop_calling(asker) }
  book.merge(kept, dropped)
  if not is_before_merge { book.stop_calling(asker) }
  expect next_for(book, ann, 0) == omar
}

test "a household stays with its volunteer, however long the call takes" {
  var book = Book(street())
  book.start_call("Ann", rosa)
  expect next_for(book, ben, each(0, 15, 1_000_000)) == kim
}

test "a due callback goes to anyone who speaks its language, even while the household cools off" {
  var book = Book(street())
  ring(edit book, omar, call_back(30, "Spanish"))
  expect next_for(book, cruz, 29) == rosa and next_for(book, cruz, 30) == omar
  expect next_for(book, ann, 30) == rosa
}

test "the longest overdue callback comes first, and a tie goes to the earlier promise" {
  var book = Book(street())
  ring(edit book, rosa, call_back(40))
  ring(edit book, omar, call_back(30))
  ring(edit book, kim, call_back(30))
  expect next_for(book, ann, 50) == omar
}

test "a due callback gives way to a housemate's request or call" {
  var book = Book(street())
  ring(edit book, rosa, call_back(30))
  if each(true, false) { book.stop_calling(tom) } else { book.start_call("Ben", tom) }
  expect next_for(book, ann, 30) == kim
}

test "nobody in a household gets a fresh call while it's waiting for a callback" {
  var book = Book(street()[..3])
  ring(edit book, rosa, each(call_back(1_000_000), call_back(30, "Spanish")))
  expect next_for(book, ann, 5000) is none
}

test "the whole household cools off" {
  (outcome, minutes) =
    each((Outcome.no_answer, 60), (Outcome.unfinished, 60), (Outcome.talked, 1200))
  var book = Book(street()[..3])
  ring(edit book, rosa, outcome)
  expect next_for(book, ann, minutes - 1) is none and next_for(book, ann, minutes) == luis
}

test "whoever has been tried least is next, until everyone has been tried three times" {
  var book = Book(street()[..2]), rung = List<ContactIndex>()
  for hour in 0..8 {
    contact = next_for(book, ann, hour * 60) else continue
    ring(edit book, contact, :no_answer, hour * 60)
    rung.push(contact)
  }

  expect rung == [rosa, luis, rosa, luis, rosa, luis]
}

expect next_for(Book([]), ann, 0) is none
expect next_for(Book(street()), Volunteer { name: "Mute", languages: [] }, 0) is none
