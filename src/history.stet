// The choices that one reading of a message has made. Readings share those that they have in
// common.
pub type History<T: Plain> { last: Frozen<Step<T>>? = none }

data Step<T: Plain> { choice: T, previous: Frozen<Step<T>>? }

pub spec fn History.choices<T: Plain>(self) -> [T] { choices_to(@last) }

spec fn choices_to<T: Plain>(last: Frozen<Step<T>>?) -> [T] {
  step = last else return []
  choices_to(step.previous) + [step.choice]
}

pub fn History.new<T: Plain>() -> History<T> { History {} }

pub fn History.then<T: Plain>(self, choice: T) -> History<T> {
  claim result.choices() == @choices() + [choice]

  History { last: Frozen.of(Step { choice, previous: @last }) }
}

pub fn History.list<T: Plain>(self) -> List<T> {
  claim result == @choices()

  var choices = List<T>(), next = @last
  while next is some(step) {
    invariant choices_to(next) + choices.reversed() == @choices()

    choices.push(step.choice)
    next = step.previous
  }

  choices.reverse()
  choices
}
