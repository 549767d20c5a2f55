// Which dates and times there are.
import time

// The forms of a `dated` value that are checked. A time of day follows the date in the last.
pub table Form  | code: Str | date_size: Size | size: Size {
  short_date    | "101"     | 6               | 6
  date          | "102"     | 8               | 8
  date_and_time | "203"     | 8               | 12
}

pub fn Form.named(code: [u8]) -> Form? { Form.all.first_where(form => form.code.bytes == code) }

pub fn Form.allows(self, value: [u8]) -> Bool {
  value.size == @size
    and value.all(byte => byte.is_digit())
    and is_date(value[..@date_size])
    and (@size == @date_size or is_time_of_day(value[@date_size..]))
}

// The digits are YYMMDD, for 20YY, or else YYYYMMDD.
pub fn is_date(digits: [u8]) -> Bool {
  number = number_in(digits)
  year = number / 10_000 + if digits.size == 6 { 2000 } else { 0 }
  year >= 1 and time.Date.of(year, number / 100 % 100, number % 100) is not none
}

// The digits are HHMM.
pub fn is_time_of_day(digits: [u8]) -> Bool {
  number_in(digits[..2]) < 24 and number_in(digits[2..]) < 60
}

fn number_in(digits: [u8]) -> Int { digits.to_int() else panic("its format allows only digits") }
