import random
import ./helpers { table_of }
import ./trees { model_tags, raise_limits, random_message, random_nodes, table_lines }

// Few generated messages need the ceilings at the usual budget. At these, most do.
test "the budget doesn't change the answer" (seed: u64) {
  set_time_limit(120s)
  var rng = random.new(seed)
  var nodes = random_nodes(edit rng, "G", 3)
  raise_limits(edit rng, edit nodes, 40)
  table = table_of(table_lines(nodes, ""))
  var words = random_message(edit rng, nodes)
  words.truncate(300)
  for _ in 0..3 {
    all_words = words + ["UNT"]
    tokens = all_words.map(word => Token { tag: word })
    expected = first_fit(table, tokens, 100_000)
    for budget in [0, 1] { expect first_fit(table, tokens, budget) == expected }
    words.insert(rng.below(words.size + 1), model_tags[rng.below(3)])
  }
}

// So the budget that's needed doesn't depend on the largest limit, or on the message's length.
test "one reading is enough, once there's a ceiling for each count of the small limits" (
  seed: u64,
) {
  set_time_limit(120s)
  var rng = random.new(seed)
  var nodes = random_nodes(edit rng, "G", 3)
  raise_limits(edit rng, edit nodes, 40)
  table = table_of(table_lines(nodes, ""))
  var words = random_message(edit rng, nodes)
  words.truncate(300)
  words.push("UNT")
  tokens = words.map(word => Token { tag: word })

  // An entry is in three groups at most, and all but one of those four limits are 3 or less.
  ceilings = Ceilings.find(table, tokens, 3 * 3 * 3)
  expect follow(table, tokens, 1, ceilings) is not :undecided
}
