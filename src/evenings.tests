import ./referee { Rule }

fn turns_of(plan: Plan) -> List<Turn> {
  var turns = List<Turn>()
  play(plan, (_, turn) => turns.push(turn))
  turns
}

const usual = Plan { seed: 1, evenings: 3, households: 60, volunteers: 4, lead: :old }

test "a seed always gives the same evenings, and another seed gives others" {
  expect turns_of(usual) == turns_of(usual)
  expect turns_of(usual) != turns_of(Plan { ..usual, seed: 2 })
}

test "the evenings catch the old queue breaking every rule" {
  var broken = Set<Rule>()
  for seed in 1..=3 {
    for turn in turns_of(Plan { ..usual, seed }) {
      broken.extend(turn.old_pick.faults.map(fault => fault.rule))
    }
  }

  expect broken == Set.of(Rule.all)
}

type Few = Int where 1 <= it <= 6
type Street = Int where 1 <= it <= 30

test "the referee never finds a fault in the new selection" (
  seed: Int,
  lead: Version,
  volunteers: Few,
  households: Street,
) {
  for turn in turns_of(Plan { seed, evenings: 2, households, volunteers, lead }) {
    expect turn.new_pick.faults == []
  }
}

test "a merge that's refused is tried again once the call has ended" {
  var rng = random.new(1)
  invented = Town.invent(edit rng, 20)
  errands: List<Errand> = [
    Errand { at: time_of(0, 0), task: :merge(Duplicate { kept: 0, dropped: 9 }) },
  ]
  var player = Player {
    rng,
    town: invented,
    shadow: Shadow(OldQueue.open(invented.contacts), :new),
    errands,
  }

  everyone = Volunteer { name: "Ann", languages: Language.all }
  expect player.shadow.ask(everyone, time_of(0, 0)).rung == 0

  player.run_errands(time_of(0, 1))
  expect player.errands == errands
  player.shadow.report("Ann", :talked, time_of(0, 2))
  player.run_errands(time_of(0, 3))
  expect player.errands == []
}
