// Which dates and times there are.
import time

pub spec fn keeps_form(value: [u8], form: [u8]) -> Bool {
  are_digits = every byte in value { byte is '0'..='9' }
  if form == "101".bytes {
    return are_digits and value.size == 6 and is_in_calendar(value)
  }

  if form == "102".bytes {
    return are_digits and value.size == 8 and is_in_calendar(value)
  }

  form != "203".bytes
    or (are_digits and value.size == 12 and is_in_calendar(value[..8]) and is_on_clock(value[8..]))
}

pub spec fn is_in_calendar(digits: [u8]) -> Bool {
  number = parsed_int(digits) else return false
  year = number / 10_000 + if digits.size == 6 { 2000 } else { 0 }
  days = match number / 100 % 100 {
    1 | 3 | 5 | 7 | 8 | 10 | 12 => 31
    4 | 6 | 9 | 11 => 30
    2 => if year % 400 == 0 or (year % 4 == 0 and year % 100 != 0) { 29 } else { 28 }
    else => 0
  }

  1 <= year <= 9999 and 1 <= number % 100 <= days
}

pub spec fn is_on_clock(digits: [u8]) -> Bool {
  digits.size >= 2
    and parsed_int(digits[..2]) is some(hour)
    and hour <= 23
    and parsed_int(digits[2..]) is some(minute)
    and minute <= 59
}

// The forms of a `dated` value that are checked. A time of day follows the date in the last.
pub table Form  | code: Str | date_size: Size | size: Size {
  short_date    | "101"     | 6               | 6
  date          | "102"     | 8               | 8
  date_and_time | "203"     | 8               | 12
}

pub fn Form.named(code: [u8]) -> Form? { Form.all.first_where(form => form.code.bytes == code) }

pub fn Form.allows(self, value: [u8]) -> Bool {
  value.size == @size
    and value.all(byte => byte.is_digit())
    and is_date(value[..@date_size])
    and (@size == @date_size or is_time_of_day(value[@date_size..]))
}

// The digits are YYMMDD, for 20YY, or else YYYYMMDD.
pub fn is_date(digits: [u8]) -> Bool {
  claim result == is_in_calendar(digits)

  number = number_in(digits)
  year = number / 10_000 + if digits.size == 6 { 2000 } else { 0 }
  year >= 1 and time.Date.of(year, number / 100 % 100, number % 100) is not none
}

// The digits are HHMM.
pub fn is_time_of_day(digits: [u8]) -> Bool {
  claim result == is_on_clock(digits)

  number_in(digits[..2]) < 24 and number_in(digits[2..]) < 60
}

fn number_in(digits: [u8]) -> Int { digits.to_int() else panic("its format allows only digits") }
