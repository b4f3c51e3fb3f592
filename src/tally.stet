// Counts the requests, and the faults of each version and of a log's calls, for the summary at the
// end of a run.
import unicode
import ./referee { Rule }
import ./shadow { Chooser, Turn }

pub type Tally {
  columns: List<Chooser>,
  requests: Int = 0,
  differences: Int = 0,
  log_faults: Map<Rule, Int> = Map(),
  old_faults: Map<Rule, Int> = Map(),
  new_faults: Map<Rule, Int> = Map(),
}

pub fn Tally.for_evenings() -> Tally { Tally { columns: [:old, :new] } }
pub fn Tally.for_replay() -> Tally { Tally { columns: [:log, :old, :new] } }

pub fn Tally.add(edit self, turn: Turn) {
  claim @is_new_faultless() == ((old self).is_new_faultless() and turn.new_faults.is_empty())

  @requests += 1
  if turn.differs() { @differences += 1 }
  if turn.log_pick is some(pick) {
    for fault in pick.faults { @log_faults.increment(fault.rule) }
  }

  for fault in turn.old_pick.faults { @old_faults.increment(fault.rule) }
  for fault in turn.new_faults { @new_faults.increment(fault.rule) }
}

pub fn Tally.is_new_faultless(self) -> Bool { @new_faults.is_empty() }

fn Tally.times_broken(self, rule: Rule, chooser: Chooser) -> Int {
  match chooser {
    :log => @log_faults.get(rule) else 0
    :old => @old_faults.get(rule) else 0
    :new => @new_faults.get(rule) else 0
  }
}

pub fn Tally.summary(self) -> Text {
  headings = @columns.map(chooser => Text(chooser.name))
  var rows: List<List<Text>> = [["How often each version"] + headings]
  for rule in Rule.all {
    rows.push(["  {rule.breach}"] + @columns.map(chooser => "{@times_broken(rule, chooser)}"))
  }

  "The two versions differed on {@differences} of {@requests} requests for a number.\n"
    + unicode.format_table(rows, [:left, :right, :right, :right])
}
