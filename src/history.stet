// The choices that one reading of a message has made. Readings share those that they have in
// common.
pub type History<T: Plain> { last: Frozen<Step<T>>? = none }

data Step<T: Plain> { choice: T, previous: Frozen<Step<T>>? }

pub fn History.new<T: Plain>() -> History<T> { History {} }

pub fn History.then<T: Plain>(self, choice: T) -> History<T> {
  History { last: Frozen.of(Step { choice, previous: @last }) }
}

pub fn History.list<T: Plain>(self) -> List<T> {
  var choices = List<T>(), next = @last
  while next is some(step) {
    choices.push(step.choice)
    next = step.previous
  }

  choices.reverse()
  choices
}
