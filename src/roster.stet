// Reads --next and --at: who is about to sit down, and when.
import ./call_log { Step }
import ./campaign { Contact, Language, Volunteer, have_different_names }
import ./wall_clock

// The volunteers are in the order given.
pub type Roster { pub readonly volunteers: List<Volunteer>, pub readonly at: Moment }
  claim have_different_names(@volunteers)

// Its reason begins with the option's name.
pub data BadOption { reason: Text }

// Each entry is NAME:LANGUAGES.
pub fn read(entries: [Text], time: Str) -> Roster {
  var volunteers = List<Volunteer>()
  for entry in entries {
    volunteer = read_volunteer(entry)
    if volunteers.any(other => other.name == volunteer.name) {
      fail BadOption { reason: "--next names \"{volunteer.name}\" twice" }
    }

    volunteers.push(volunteer)
  }

  at = wall_clock.parse(time) else fail BadOption { reason: "--at {wall_clock.complaint(time)}" }
  Roster { volunteers, at }
}

fn read_volunteer(entry: Str) -> Volunteer {
  (name, some(spoken)) = entry.cut(':')
    else fail BadOption { reason: "--next \"{entry}\" has to be NAME:LANGUAGES" }

  if name.is_empty() {
    fail BadOption { reason: "--next \"{entry}\" has an empty name" }
  }

  languages = call_log.parse_languages(spoken)
    else fail BadOption { reason: "--next \"{entry}\" has an empty language" }

  Volunteer { name, languages }
}

pub fn Roster.check_is_after(self, log: [Step]) {
  if log.last() is some(latest) and @at < latest.at {
    fail BadOption {
      reason: "--at is before the log's last line, at {wall_clock.format(latest.at)}",
    }
  }
}

// Returns each volunteer's name with each of their languages that's on no contact and no callback,
// since it may be mistyped.
pub fn Roster.unknown_languages(self, contacts: [Contact], log: [Step]) -> List<(Text, Language)> {
  var known = Set<Language>()
  for contact in contacts { known.add(contact.language) }
  for step in log {
    if step.action is :reports(_, :call_back(callback)) { known.add(callback.language) }
  }

  var unknown = List<(Text, Language)>()
  for volunteer in @volunteers {
    for language in Set.of(volunteer.languages) {
      if not known.has(language) { unknown.push((volunteer.name, language)) }
    }
  }

  unknown
}
