// Phone numbers are compared by their digits, since the same one is typed in many ways.

pub type Number = distinct Int

// Returns none unless there are ten digits, which may follow the country code 1.
pub fn parse(spelling: Str) -> Number? {
  digits = spelling.bytes.filter(byte => byte.is_digit())
  national = if digits.size == 11 { try digits.strip_prefix("1") } else { digits[..] }
  if national.size != 10 { return none }
  Number(try national.to_int())
}

test "every spelling of a number is the same number" {
  expect parse(each("2025550100", "202-555-0100", "(202) 555-0100", "+1 202 555 0100"))
    == Number(2025550100)
}

expect parse(each("", "none", "555-0100", "+4 202 555 0100", "202-555-0100 x12")) is none
