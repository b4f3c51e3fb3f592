// The command line. The comments on `Options` and its fields are what --help prints.
import cli
import ./evenings { EveningCount, Plan, VolunteerCount }
import ./shadow { Version }
import ./town { HouseholdCount }

// Plays invented evenings of campaign calls, or replays real ones, through the old queue and the
// new selection, and prints each choice that differs or breaks a rule.
pub data Options {
  seed: Int?,  // which town and evenings to invent (1 by default)
  evenings: EveningCount?,  // how many evenings to play (3 by default)
  households: HouseholdCount?,  // how many households the town has (120 by default)
  volunteers: VolunteerCount?,  // how many volunteers call at once (4 by default)
  lead: Version?,  // whose choice is rung (old by default)
  contacts: cli.File?,  // your own contact file, as CSV, for --log
  log: cli.File?,  // the call log to replay, as CSV, with --contacts
  next: List<Text>,  // a volunteer to choose a call for after the log, such as Cruz:English+Spanish
  at: Text?,  // when the --next volunteers ask, such as "2027-01-06 18:30"
}
  where next.is_empty() == (at is none), "--next and --at need each other",
    at is none or (contacts is not none and log is not none),
    "--next and --at go only with --contacts and --log",
    (contacts is none) == (log is none), "--contacts and --log need each other",
    log is none
      or (seed is none
        and evenings is none
        and households is none
        and volunteers is none
        and lead is none), "--contacts and --log go with no other option but --next and --at"

pub Options is cli.Cli {
  lead as "--lead", next as "--next NAME:LANGUAGES", at as "--at TIME"
}

pub fn Options.plan(self) -> Plan {
  Plan {
    seed: @seed else 1,
    evenings: @evenings else 3,
    households: @households else 120,
    volunteers: @volunteers else 4,
    lead: @lead else :old,
  }
}
