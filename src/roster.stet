// Reads --next and --at: who is about to sit down, and when.
import ./call_log { Step }
import ./campaign { Volunteer, have_different_names }
import ./wall_clock

// The volunteers are in the order given.
pub type Roster { pub readonly volunteers: List<Volunteer>, pub readonly at: Moment }
  claim have_different_names(@volunteers)

// Its reason begins with the option's name.
pub data BadOption { reason: Text }

// Each entry is NAME:LANGUAGES.
pub fn read(entries: [Text], time: Str) -> Roster {
  var volunteers = List<Volunteer>()
  for entry in entries {
    volunteer = read_volunteer(entry)
    if volunteers.any(other => other.name == volunteer.name) {
      fail BadOption { reason: "--next names \"{volunteer.name}\" twice" }
    }

    volunteers.push(volunteer)
  }

  at = wall_clock.parse(time) else fail BadOption {
    reason: "--at \"{time}\" has to be a real date and time, written as 2027-01-05 18:00",
  }

  Roster { volunteers, at }
}

fn read_volunteer(entry: Str) -> Volunteer {
  (name, some(spoken)) = entry.cut(':')
    else fail BadOption { reason: "--next \"{entry}\" has to be NAME:LANGUAGES" }

  if name.is_empty() {
    fail BadOption { reason: "--next \"{entry}\" has an empty name" }
  }

  languages = call_log.parse_languages(spoken)
    else fail BadOption { reason: "--next \"{entry}\" has an empty language" }

  Volunteer { name, languages }
}

pub fn Roster.check_is_after(self, log: [Step]) {
  if log.last() is some(latest) and @at < latest.at {
    fail BadOption {
      reason: "--at is before the log's last line, at {wall_clock.format(latest.at)}",
    }
  }
}
