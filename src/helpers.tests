import ./problem { Problem }

// Each problem as "offset: message".
pub fn described(problems: [Problem]) -> List<Text> {
  problems.map(each => "{each.offset}: {each.message}")
}
