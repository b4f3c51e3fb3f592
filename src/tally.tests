import ./helpers { kim, rosa, turn_of }
import ./referee { Fault }
import ./shadow { Pick }

test "each version's faults are counted by rule, and only the new one's spoil the run" {
  right = Pick { contact: kim, faults: [] }
  wrong = Pick { contact: rosa, faults: [Fault { rule: :language, evidence: none }] }
  var tally = Tally.for_evenings()
  tally.add(turn_of(right, right))
  tally.add(turn_of(wrong, right))
  expect tally.is_new_faultless()
  tally.add(turn_of(wrong, wrong))
  expect not tally.is_new_faultless()
  expect tally.summary() == """
    The two versions differed on 1 of 3 requests for a number.
    How often each version                             old  new
      rings a household that asked not to be called      0    0
      rings a household that's with another volunteer    0    0
      passes over a callback that's due                  0    0
      rings someone in a language they don't speak       2    1
      rings a household that's waiting for a callback    0    0
      rings a household that's cooling off               0    0

    """
}

test "a log's faults have a column of their own, and don't spoil the run" {
  right = Pick { contact: kim, faults: [] }
  wrong = Pick { contact: rosa, faults: [Fault { rule: :do_not_call, evidence: none }] }
  var tally = Tally.for_replay()
  tally.add(Turn { ..turn_of(right, right), log_pick: wrong })
  expect tally.is_new_faultless()
  expect tally.summary().lines()[..3] == [
    "The two versions differed on 0 of 1 requests for a number.",
    "How often each version                             log  old  new",
    "  rings a household that asked not to be called      1    0    0",
  ]
}
