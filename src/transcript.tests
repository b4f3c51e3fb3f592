import ./evenings { Plan }
import ./helpers { ann, at, ben, call_back, cruz, omar, rosa, rosa_again, street, turn_of }
import ./old_queue { OldQueue }
import ./shadow { Shadow, Version }

fn ask(edit both: Shadow, volunteer: campaign.Volunteer, minutes: Int) -> Text {
  turn = both.ask(volunteer, at(minutes))
  describe(Legend.for_evenings(both.contacts()), turn)
}

test "a differing choice is printed with both households" {
  var both = Shadow(OldQueue.open(street()), :old)
  expect ask(edit both, ann, 0) == ""
  expect ask(edit both, ben, 1) == """
    day 1 18:01  Ben (English) asks for a number
      old: Tom Lee #2
           WRONG: rings a household that's with another volunteer (see Rosa Diaz #0, day 1 18:00)
      new: Kim Park #3
      household: Rosa Diaz #0, 202-555-0100, English on file
                 Luis Diaz #1, 202-555-0100, English on file
                 Tom Lee #2, (202) 555-0100, English on file
        day 1 18:00  Ann is given Rosa Diaz #0
      household: Kim Park #3, 202-555-0101, English on file
                 Rosa Diaz #4, 202-555-0101, English on file
        no history yet


    """
}

test "a callback is printed with its terms, and one version may have nobody to ring" {
  var both = Shadow(OldQueue.open(street()[..1]), :old)
  _ = ask(edit both, ann, 0)
  both.report("Ann", call_back(24 * 60, "Spanish"), at(3))
  expect ask(edit both, cruz, 24 * 60 + 5) == """
    day 2 18:05  Cruz (English, Spanish) asks for a number
      old: nobody
           WRONG: passes over a callback that's due (see Rosa Diaz #0, day 1 18:03)
      new: Rosa Diaz #0, for a callback in Spanish, due day 2 18:00
      household: Rosa Diaz #0, 202-555-0100, English on file
        day 1 18:00  Ann is given Rosa Diaz #0
        day 1 18:03  Ann promises Rosa Diaz #0 a callback in Spanish, due day 2 18:00


    """
}

test "a fault is printed even if both versions make the same choice" {
  wrong = Pick { contact: omar, faults: [Fault { rule: :language, evidence: none }] }
  households = [rosa, rosa_again, omar].map(member => Household { members: [member], entries: [] })
  turn = Turn { ..turn_of(wrong, wrong), households }
  expect describe(Legend.for_evenings(street()), turn)
      .count("WRONG: rings someone in a language they don't speak\n")
    == 2
  expect describe(Legend.for_evenings(street()), turn).count("household: ") == 3
}

test "a logged call is printed if it breaks a rule, and not just for being another choice" {
  var both = Shadow(OldQueue.open(street()), :log)
  first = both.ask(ann, at(0), :logged(omar))
  second = both.ask(ben, at(1), :logged(omar))
  legend = Legend.for_evenings(street())
  expect describe(legend, first) == ""
  expect describe(legend, second).lines()[..6] == [
    "day 1 18:01  Ben (English) asks for a number",
    "  log: Omar Ali #5",
    "       WRONG: rings a household that's with another volunteer (see Omar Ali #5, day 1 18:00)",
    "  old: Rosa Diaz #0",
    "  new: Rosa Diaz #0",
    "  household: Omar Ali #5, 202-555-0102, English on file",
  ]
}

test "a real file's records go by its own ids, and its times by their dates" {
  ids: List<Text> = ["V9"]
  entry = Entry { at: at(0), contact: rosa, event: :reported("Ann", call_back(24 * 60 + 5)) }
  expect describe_entry(Legend.for_replay(street(), ids), entry)
    == "Ann promises Rosa Diaz #V9 a callback in English, due 1970-01-02 18:05"
}

test "a request to the office, a merge and each report but a callback are put into words" {
  (event, words) = each(
    (history.Event.wrote_in, "Rosa Diaz #0 writes to the office, and asks not to be called"),
    (history.Event.merged_into(rosa_again), "Rosa Diaz #0 is merged into Rosa Diaz #4"),
    (history.Event.reported("Ann", :talked), "Ann has talked with Rosa Diaz #0"),
    (history.Event.reported("Ann", :no_answer), "Ann gets no answer from Rosa Diaz #0"),
    (history.Event.reported("Ann", :do_not_call), "Rosa Diaz #0 asks Ann not to call again"),
    (
      history.Event.reported("Ann", :unfinished),
      "Ann's call to Rosa Diaz #0 is closed with no report",
    ),
  )

  expect describe_entry(Legend.for_evenings(street()), Entry { at: at(0), contact: rosa, event })
    == words
}

test "on whole evenings, every fault is printed, with each member and entry of its households" {
  plan = Plan { seed: 3, evenings: 3, households: 40, volunteers: 4, lead: each(Version.all) }
  evenings.play(plan, (contacts, turn) => {
    legend = Legend.for_evenings(contacts)
    text = describe(legend, turn)
    faults = turn.old_pick.faults + turn.new_faults
    if faults.is_empty() and turn.old_pick.contact == turn.new_choice?.contact() { return }
    expect text.count("WRONG: ") == faults.size
    for fault in faults { expect text.contains("WRONG: {fault.rule.breach}") }

    members = turn.households.flat_map(household => household.members)
    for member in members {
      expect text.contains(" #{member}, {contacts[member].phone}, ")
    }

    entries = turn.households.flat_map(household => household.entries)
    expect text.lines().filter(line => line.starts_with("    day ")).map(line => Text(line))
      == entries.map(entry => "    {legend.clock(entry.at)}  {describe_entry(legend, entry)}")
  })
}
