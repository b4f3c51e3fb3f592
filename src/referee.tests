import ./campaign { Contact }
import ./helpers { ann, at, ben, call_back, cruz, kim, luis, omar, rosa, rosa_again, street, tom }
import ./history { Event }

fn new_referee() -> Referee { Referee(History(street())) }

fn Referee.see(edit self, contact: ContactIndex, event: Event, minutes: Int = 0) {
  @witness(Entry { at: at(minutes), contact, event })
}

fn Referee.see_call(edit self, contact: ContactIndex, outcome: Outcome, minutes: Int = 0) {
  @see(contact, :given_to("Ann"), minutes)
  @see(contact, :reported("Ann", outcome), minutes)
}

fn Referee.broken(self, choice: ContactIndex?, volunteer: Volunteer, minutes: Int) -> List<Rule> {
  @judge(choice, volunteer, at(minutes)).map(fault => fault.rule)
}

test "ringing a number that asked not to be called is a fault, and the request is its evidence" {
  var referee = new_referee()
  referee.see_call(rosa, :do_not_call)
  request = Entry { at: at(0), contact: rosa, event: :reported("Ann", :do_not_call) }
  expect referee.judge(tom, ann, at(9999)) == [Fault { rule: :do_not_call, evidence: request }]
  expect referee.broken(kim, ann, 9999) == []
}

test "a request follows a merge, whichever record is kept" {
  (kept, dropped) = each((rosa, rosa_again), (rosa_again, rosa))
  var referee = new_referee()
  referee.see(luis, :wrote_in)
  referee.see(dropped, :merged_into(kept))
  expect referee.broken(each(kept, tom, kim), ann, 0) == [:do_not_call]
}

test "a household is with a volunteer until that volunteer reports" {
  var referee = new_referee()
  referee.see(rosa, :given_to("Cruz"))
  referee.see_call(tom, :no_answer)
  expect referee.broken(luis, ben, 60) == [:one_volunteer]
  referee.see(rosa, :reported("Cruz", :unfinished))
  expect referee.broken(luis, ben, 60) == []
}

test "passing over a due callback is a fault only for someone who speaks its language" {
  var referee = new_referee()
  referee.see_call(omar, call_back(30, "Spanish"))
  choice: ContactIndex? = each(some(rosa), none)
  expect referee.broken(choice, cruz, 30) == [:callbacks_first]
  expect referee.broken(choice, cruz, 29) == [] and referee.broken(choice, ann, 30) == []
  expect referee.broken(omar, cruz, 30) == []
}

test "it's no fault to pass over a callback that can't be made, or has been" {
  var referee = new_referee()
  referee.see_call(rosa, call_back(30))
  match each(0..3) {
    0 => referee.see(tom, :wrote_in)
    1 => referee.see(tom, :given_to("Ben"))
    else => referee.see_call(rosa, :no_answer, 30)
  }

  expect referee.broken(omar, ann, 30) == []
}

test "a callback is still owed after an unfinished call, an early one or a merge" {
  var referee = new_referee()
  referee.see_call(rosa, call_back(30))
  referee.see_call(rosa, :no_answer, 29)
  referee.see_call(rosa, :unfinished, 31)
  referee.see(rosa, :merged_into(rosa_again), 32)
  expect referee.broken(omar, ann, 32) == [:callbacks_first]
  expect referee.broken(rosa_again, ann, 32) == []
}

test "a callback can't be made early, to a housemate or in another language" {
  var referee = new_referee()
  referee.see_call(rosa, call_back(2000, "Spanish"))
  expect referee.broken(each(rosa, tom), cruz, 1999) == [:promised_time]
  expect referee.broken(rosa, ann, 2000) == [:language, :promised_time]
}

test "the language on file counts until the person asks for another" {
  referee = Referee(History([Contact { ..street()[0], language: "Spanish" }]))
  expect referee.judge(rosa, ann, at(0)) == [Fault { rule: :language, evidence: none }]
}

test "the whole household cools off" {
  (outcome, minutes) = each((Outcome.no_answer, 60), (Outcome.talked, 1200))
  var referee = new_referee()
  referee.see_call(rosa, outcome)
  expect referee.broken(tom, ann, minutes - 1) == [:cooling_off]
  expect referee.broken(tom, ann, minutes) == []
}

test "the evidence is the callback that's longest overdue, and the call that's cooling off" {
  var referee = new_referee()
  referee.see_call(kim, call_back(50))
  referee.see_call(omar, call_back(40), 1)
  referee.see_call(rosa, :no_answer, 2)
  referee.see_call(tom, :no_answer, 70)
  expect referee.judge(luis, ann, at(80)).map(fault => fault.evidence) == [
    Entry { at: at(1), contact: omar, event: :reported("Ann", call_back(40)) },
    Entry { at: at(70), contact: tom, event: :reported("Ann", :no_answer) },
  ]
}
