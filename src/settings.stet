// Judges the settings that an interchange's UNA and UNB give, and works out its dialect from them.
import ./charset { Charset }
import ./problem { Problem }
import ./segment { Dialect, Segment }
import ./una { Advice }

// The element of UNB that has the character set and the syntax version.
pub const element = 1

pub fn read_dialect(header: Segment, advice: Advice?, edit problems: List<Problem>) -> Dialect {
  identifier = given_or_empty(header, 0)
  known = Charset.named(identifier)
  if known is none {
    message = "the character set {header.quote(identifier)} isn't one of UNOA to UNOK, UNOW or UNOY"
    problems.push(header.problem_at(0, message))
  }

  version = given_or_empty(header, 1)
  if version is not ['1'..='4'] {
    message = "the syntax version is {header.quote(version)}, and has to be 1, 2, 3 or 4"
    problems.push(header.problem_at(0, message))
  }

  charset = known else Charset.eight_bit
  if version is ['4'] {
    repetition: u8 = advice?.reserved else '*'
    return Dialect {
      charset,
      is_version_4: true,
      repetition: if repetition == ' ' { none } else { repetition },
    }
  }

  if advice is some(given) { check_old_advice(given, edit problems) }
  Dialect { charset, decimal_mark: advice?.decimal_mark }
}

// Both settings are required, so one that's only spaces is reported as an empty one is.
fn given_or_empty(header: Segment, component: Size) -> List<u8> {
  value = header.value(element, component)
  if segment.is_empty_or_spaces(value) { [] } else { value }
}

// Version 4 ignores the decimal mark, and gives the reserved character a job.
fn check_old_advice(advice: Advice, edit problems: List<Problem>) {
  if advice.decimal_mark is not '.' | ',' {
    message = "UNA's decimal mark has to be a point or a comma"
    problems.push(Problem { offset: advice.offset, message })
  }

  if advice.reserved != ' ' {
    message = "UNA's fifth character has to be a space before syntax version 4"
    problems.push(Problem { offset: advice.offset, message })
  }
}
