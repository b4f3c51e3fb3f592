// Times as a call log writes them, such as 2027-01-05 18:00. They have no time zone, so they're
// held as if they were in UTC.
import time { Date, TimeOfDay }

// Returns none for any other form, and for a time that doesn't exist.
pub fn parse(text: Str) -> Moment? {
  (day, some(clock)) = text.cut(' ') else return none
  date = try Date.parse(day)

  // The calendar has no year 0, and nor has Python.
  if date.year == 0 or clock.size != "18:00".size { return none }
  date.at(try TimeOfDay.parse(clock))
}

// Says what's wrong with a time that `parse` refuses.
pub fn complaint(text: Str) -> Text {
  "\"{text}\" has to be a real date and time, written as 2027-01-05 18:00"
}

pub fn format(moment: Moment) -> Text { "{time.date(moment)} {hour_and_minute(moment)}" }

pub fn hour_and_minute(moment: Moment) -> Text {
  clock = time.time_of_day(moment)
  "{clock.hour.zero_pad(2)}:{clock.minute.zero_pad(2)}"
}

expect parse("1970-01-02 18:05") == Moment.epoch() + 24h + 18h + 5m

test "a time is printed as it was read" {
  text = each("0001-01-01 00:00", "1969-12-31 23:59", "2028-02-29 09:05", "9999-12-31 23:59")
  expect parse(text).map(moment => format(moment)) == text
}

test "a time that doesn't exist is refused" {
  expect parse(each("2027-02-29 18:00", "2027-13-01 18:00", "0000-01-01 18:00")) is none
  expect parse(each("2027-01-05 24:00", "2027-01-05 18:60")) is none
}

test "a time in any form but the log's is refused" {
  expect parse(each("", "2027-01-05", "2027-1-5 18:00", "2027-01-05T18:00", "2027-01-05  8:00"))
    is none
  expect parse(each("2027-01-05 8:00", "2027-01-05 18:00:00", "2027-01-05 18:00 ")) is none
}
