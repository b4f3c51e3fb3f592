// These run the real Python, and record how it behaves, including where it's wrong.
import ./helpers { ann, at, ben, call_back, cruz, kim, luis, omar, rosa, rosa_again, street, tom }

fn OldQueue.ring(edit self, contact: ContactIndex, outcome: Outcome, minutes: Int = 0) {
  @start_call("Ann", contact, at(minutes))
  @report("Ann", outcome, at(minutes))
}

test "the old queue gives back the records that it was given, less those merged away" {
  var queue = OldQueue.open(street())
  expect queue.contacts() == street()
  queue.merge(rosa, rosa_again)
  expect queue.contacts().map(contact => contact.index) == [rosa, luis, tom, kim, omar]
}

test "the old queue rings whoever has been tried least, and gives up after three attempts" {
  var queue = OldQueue.open(street()[..2])
  var rung = List<ContactIndex>()
  for hour in 0..8 {
    contact = queue.choose(ann, at(hour * 60)) else continue
    queue.ring(contact, :no_answer, hour * 60)
    expect queue.choose(ann, at(hour * 60 + 59)) is none
    rung.push(contact)
  }

  expect rung == [rosa, luis, rosa, luis, rosa, luis]
}

test "the old queue needs a volunteer who speaks the language on file" {
  queue = OldQueue.open([Contact { ..street()[0], language: "Spanish" }])
  expect queue.choose(ann, at(0)) is none
  expect queue.choose(cruz, at(0)) == rosa
}

test "a call holds a family but not its lodger, and is handed out again after 15 minutes" {
  var queue = OldQueue.open(street())
  queue.start_call("Ann", rosa, at(0))
  expect queue.choose(ben, at(14)) == tom
  expect queue.choose(ben, at(15)) == rosa
}

test "a request not to be called covers a family but not its lodger" {
  var queue = OldQueue.open(street())
  queue.ring(rosa, :do_not_call)
  expect queue.choose(ann, at(600)) == tom
}

test "a merge loses the request on the record that it drops" {
  var queue = OldQueue.open(street())
  queue.stop_calling(rosa)
  queue.merge(rosa_again, rosa)
  expect queue.choose(ann, at(0)) == luis
  queue.stop_calling(rosa)
  for contact in [luis, tom, kim] { queue.ring(contact, :talked) }
  expect queue.choose(ann, at(600)) == omar
}

test "a callback is saved for whoever promised it, whatever its language" {
  var queue = OldQueue.open(street())
  queue.ring(omar, call_back(10, "Spanish"))
  expect queue.choose(ann, at(9)) == rosa and queue.choose(ann, at(10)) == omar
  expect queue.choose(cruz, at(39)) == rosa and queue.choose(cruz, at(40)) == omar
}

test "a resting family gets no fresh call, but does get a callback" {
  var queue = OldQueue.open(street())
  queue.ring(luis, call_back(10))
  expect queue.choose(ann, at(9)) == tom and queue.choose(ann, at(10)) == luis
}

test "an exception in Python is a failure" {
  var queue = OldQueue.open(street())
  expect queue.report("Ann", :talked, at(0)) fails LibraryError { .. }
}
