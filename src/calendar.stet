// Which dates and times there are.
import time

// The digits are YYMMDD, for 20YY, or else YYYYMMDD.
pub fn is_date(digits: [u8]) -> Bool {
  number = number_in(digits)
  year = number / 10_000 + if digits.size == 6 { 2000 } else { 0 }
  year >= 1 and time.Date.of(year, number / 100 % 100, number % 100) is not none
}

// The digits are HHMM.
pub fn is_time_of_day(digits: [u8]) -> Bool {
  number_in(digits[..2]) < 24 and number_in(digits[2..]) < 60
}

fn number_in(digits: [u8]) -> Int { digits.to_int() else panic("its format allows only digits") }
