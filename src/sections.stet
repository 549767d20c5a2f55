// The letters of a message's UNS segments, and when those decide their places in the table.
import ./grammar { Section, Token }
import ./problem { Problem }
import ./segment { Segment, value_of }

pub spec fn are_sections_in_order(message: [Segment]) -> Bool {
  every later in 0..message.size {
    section = section_of(message[later])
    section.size == 0
      or (section == "D".bytes and every i in 0..later { section_of(message[i]).size == 0 })
      or (section == "S".bytes and every i in 0..later { section_of(message[i]) != "S".bytes })
  }
}

pub spec fn section_of(each: Segment) -> [u8] {
  if each.tag == "UNS".bytes { value_of(each, 1, 0) } else { [] }
}

// No letter is missing, unknown or repeated, and S isn't before D.
pub spec fn has_right_letters(message: [Segment]) -> Bool {
  are_sections_in_order(message)
    and every each in message { each.tag != "UNS".bytes or section_of(each).size > 0 }
}

pub spec fn token_of(each: Segment, uses_letter: Bool) -> Token {
  if uses_letter and section_of(each) == "D".bytes {
    return Token { tag: each.tag, section: :details }
  }

  if uses_letter and section_of(each) == "S".bytes {
    return Token { tag: each.tag, section: :summary }
  }

  Token { tag: each.tag }
}

pub spec fn tokens_after_unh(message: [Segment]) -> [Token] {
  if message.size == 0 { return [] }
  message[1..].map(each => token_of(each, has_right_letters(message)))
}

// The tokens of the segments after UNH. If any letter is wrong, none of them has a section.
pub fn tokenize(message: [Segment]) -> List<Token> {
  require message.size > 0
  claim result == tokens_after_unh(message)

  are_letters_right = check_sections(message).is_empty()
    and not message.any(each => each.tag == "UNS".bytes and each.value(1).is_empty())
  message[1..].map(each => Token {
    tag: each.tag,
    section: if are_letters_right { started_by(each) } else { none },
  })
}

fn started_by(each: Segment) -> Section? {
  if each.tag != "UNS".bytes { return none }
  letter = each.value(1)
  Section.all.first_where(section => section.letter.bytes == letter)
}

pub fn check_sections(message: [Segment]) -> List<Problem> {
  claim result.is_empty() == are_sections_in_order(message)

  var problems = List<Problem>(), allowed: Str = "DS"
  for index, each in message {
    invariant problems.is_empty() == are_sections_in_order(message[..index])
    invariant allowed == "DS" or allowed == "S" or allowed == ""
    invariant if problems.is_empty() {
      (allowed == "DS") == (every i in 0..index { section_of(message[i]).size == 0 })
        and (allowed != "") == (every i in 0..index { section_of(message[i]) != "S".bytes })
    }

    if each.tag != "UNS".bytes { continue }
    section = each.value(1)
    if section is [letter] and allowed.find(letter) is some(at) {
      allowed = allowed[at + 1..]
    } else if not section.is_empty() {  // A missing one is reported with UNS's layout.
      reason =
        "UNS can't start section {each.quote(section)} here: D comes before S, and each only once"
      problems.push(each.problem_at(0, reason))
    }
  }

  problems
}
