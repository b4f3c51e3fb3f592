import ./helpers { ann, at, cruz }

const six_pm = "1970-01-01 18:00"

test "the volunteers keep their order" {
  roster = read(["Cruz:English+Spanish", "Ann:English"], six_pm)
  expect roster.volunteers == [cruz, ann] and roster.at == at(0)
}

test "a name ends at the first colon, and nothing is trimmed or changes case" {
  expect read(["Al+Jo :Chinese: Hakka+ x", "Ann:a", "ann:a"], six_pm).volunteers == [
    Volunteer { name: "Al+Jo ", languages: ["Chinese: Hakka", " x"] },
    Volunteer { name: "Ann", languages: ["a"] },
    Volunteer { name: "ann", languages: ["a"] },
  ]
}

test "an entry needs a colon, a name and each of its languages" {
  (entry, problem) = each(
    ("", "has to be NAME:LANGUAGES"),
    ("Ann", "has to be NAME:LANGUAGES"),
    (":English", "has an empty name"),
    ("Ann:", "has an empty language"),
    ("Ann:English+", "has an empty language"),
    ("Ann:+English", "has an empty language"),
    ("Ann:English++Somali", "has an empty language"),
  )

  expect read(["Ben:English", entry], six_pm) fails BadOption {
    reason: "--next \"{entry}\" {problem}",
  }
}

expect read(["Ann:English", "Ben:English", "Ann:Somali"], six_pm) fails BadOption {
  reason: `--next names "Ann" twice`,
}

test "--at has to be a real time, written as in the log" {
  time = each("", "2027-02-29 18:00", "2027-01-05 24:00", "2027-01-05T18:00", "18:00")
  expect read(["Ann:English"], time) fails BadOption {
    reason: "--at \"{time}\" has to be a real date and time, written as 2027-01-05 18:00",
  }
}

fn closes_at(minutes: [Int]) -> List<Step> {
  minutes.map(minute => Step { at: at(minute), action: :close })
}

test "--at may be in the minute of the log's last line, but not before" {
  roster = read(["Ann:English"], six_pm)
  roster.check_is_after([])
  roster.check_is_after(closes_at([-5, each(-1, 0)]))
  expect roster.check_is_after(closes_at([-5, 1])) fails BadOption {
    reason: "--at is before the log's last line, at 1970-01-01 18:01",
  }
}
