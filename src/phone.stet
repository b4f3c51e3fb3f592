// Phone numbers are compared by their digits, since the same one is typed in many ways.

// One that can be dialed: it has ten digits, and no area code begins with 0 or 1.
pub type Number = distinct Int where 2_000_000_000 <= it <= 9_999_999_999

// Returns none unless there are ten digits that can be dialed, which may follow the country code 1.
pub fn parse(spelling: Str) -> Number? {
  // Only the last ten digits count, so punctuation and the country code can't split a household.
  spec typed = spelling.bytes.filter(byte => byte.is_digit())
  claim if result is some(number) {
    (typed.size == 10 or (typed.size == 11 and typed[0] == '1'))
      and parsed_int(typed[typed.size - 10..]) == Int(number)
  }

  Number.of(try ten_digits(spelling))
}

fn ten_digits(spelling: Str) -> Int? {
  digits = spelling.bytes.filter(byte => byte.is_digit())
  national = if digits.size == 11 { try digits.strip_prefix("1") } else { digits[..] }
  if national.size != 10 { return none }
  national.to_int()
}

const punctuation = ascii_set(" +-.()")

// Says whether it's ten digits and nothing else. `parse` alone would count an extension's digits.
pub fn is_plain(spelling: Str) -> Bool {
  ten_digits(spelling) is not none
    and spelling.bytes.all(byte => byte.is_digit() or punctuation.has(byte))
}

expect is_plain(each("2025550100", "1-202-555-0100", " +1 (202) 555.0100 "))

expect not is_plain(
  each("", "555-0100", "2-202-555-0100", "555-0100 x123", "202/555-0100", "202,555,0100")
)

test "every spelling of a number is the same number" {
  expect parse(each("2025550100", "202-555-0100", "(202) 555-0100", "+1 202 555 0100"))
    == Number(2025550100)
}

expect parse(each("", "none", "555-0100", "+4 202 555 0100", "202-555-0100 x12")) is none

type TenDigits = Int where 0 <= it <= 9_999_999_999

test "ten digits are a number unless they begin with 0 or 1, whatever is typed between them" (
  digits: TenDigits,
  has_country_code: Bool,
  filler: Text,
) {
  gap = filler.bytes.filter(byte => byte is not '0'..='9').utf8_lossy()
  var spelling = if has_country_code { "+1" } else { "" }
  for digit in digits.zero_pad(10).chars { spelling += "{gap}{digit}" }
  if digits.zero_pad(10)[0] is '0' | '1' {
    expect parse(spelling) is none
  } else {
    expect parse(spelling) == Number(digits)
  }
}

expect parse(each("000-000-0000", "1-099-999-9999", "199-999-9999", "1-199-999-9999")) is none
expect parse(each("200-000-0000", "1-200-000-0000", "999-999-9999")) is not none
