// Counts what the two versions did, for the summary at the end of a run.
import unicode
import ./referee { Rule }
import ./shadow { Turn }

pub type Tally {
  has_log: Bool,
  requests: Int = 0,
  differences: Int = 0,
  log_faults: Map<Rule, Int> = Map(),
  old_faults: Map<Rule, Int> = Map(),
  new_faults: Map<Rule, Int> = Map(),
}

pub fn Tally.new(has_log: Bool = false) -> Tally { Tally { has_log } }

pub fn Tally.add(edit self, turn: Turn) {
  claim @is_new_faultless() == ((old self).is_new_faultless() and turn.new_pick.faults.is_empty())

  @requests += 1
  if turn.differs() { @differences += 1 }
  if turn.log_pick is some(pick) {
    for fault in pick.faults { @log_faults.increment(fault.rule) }
  }

  for fault in turn.old_pick.faults { @old_faults.increment(fault.rule) }
  for fault in turn.new_pick.faults { @new_faults.increment(fault.rule) }
}

pub fn Tally.is_new_faultless(self) -> Bool { @new_faults.is_empty() }

pub fn Tally.summary(self) -> Text {
  var rows: List<List<Text>> = [["How often each version", "log", "old", "new"]]
  for rule in Rule.all {
    rows.push([
      "  {rule.breach}",
      "{@log_faults.get(rule) else 0}",
      "{@old_faults.get(rule) else 0}",
      "{@new_faults.get(rule) else 0}",
    ])
  }

  if not @has_log {
    for edit row in rows { _ = row.remove(1) }
  }

  "The two versions differed on {@differences} of {@requests} requests for a number.\n"
    + unicode.format_table(rows, [:left, :right, :right, :right])
}
