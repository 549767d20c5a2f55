import random
import ./helpers { table_of }
import ./trees { Node, model_tags, random_message, random_nodes, table_lines }

// Each segment's groups and tag, with ! if it breaks a rule there, !^ if it follows a lost segment,
// or ? if it's left out.
fn places(table: Grammar, tags: [Text]) -> List<Text> {
  all_tags = tags + ["UNT"]
  var cursor = Cursor(), found = List<Text>()
  for at, step in best_steps(table, all_tags.map(tag => Token { tag })) {
    var place = ""
    match step {
      :move(move) => {
        if not cursor.faults(table, move).is_empty() { place = "!" }
        cursor.apply(table, move)
      }
      :guess(guess) => {
        place = "!^"
        cursor = cursor.after(table, guess.opening).after(table, guess.move)
      }
      :leave_out => {
        found.push("?{all_tags[at]}")
        continue
      }
    }

    for depth in 1..cursor.frames.size { place.add("{cursor.label(table, depth)}/") }
    found.push(place + cursor.entry(table).tag)
  }

  found
}

fn placed(lines: Str, tags: Str) -> Text {
  places(table_of(lines), tags.words().map(tag => copy tag)).join(" ")
}

test "a tag that's allowed at three depths moves outward as each fills up" {
  lines = "group A C 9/ RFF M 1/ group B C 9/  PAC M 1/  DTM C 1/ DTM C 1/DTM C 1"
  expect placed(lines, "RFF PAC DTM DTM DTM")
    == "A[1]/RFF A[1]/B[1]/PAC A[1]/B[1]/DTM A[1]/DTM DTM UNT"
  expect placed(lines, "RFF DTM RFF DTM") == "A[1]/RFF A[1]/DTM A[2]/RFF A[2]/DTM UNT"
  expect placed(lines, "DTM") == "DTM UNT"
}

test "what follows a segment can decide its group" {
  lines = "group A C 9/ RFF M 1/ DTM C 5/DTM M 1"
  expect placed(lines, "RFF DTM") == "A[1]/RFF DTM UNT"
  expect placed(lines, "RFF DTM DTM") == "A[1]/RFF A[1]/DTM DTM UNT"
  expect placed(lines, "RFF DTM RFF DTM") == "A[1]/RFF A[1]/DTM A[2]/RFF DTM UNT"
}

test "the segment that decides can be any distance away" {
  lines = "group A C 1/ RFF M 1/ DTM C 999/group B C 1/ RFF M 1/ DTM C 999/ LOC M 1"
  dates = " DTM".repeat(999)
  expect placed(lines, "RFF{dates}") == "A[1]/RFF{" A[1]/DTM".repeat(999)} UNT"
  expect placed(lines, "RFF{dates} LOC") == "B[1]/RFF{" B[1]/DTM".repeat(999)} B[1]/LOC UNT"
}

// NAD DTM NAD DTM can be one party or two.
const parties: Str = "group P C 99/ NAD M 1/ DTM C 5/ group V C 1/  DTM M 1/  NAD C 1/  DTM C 1"

test "a limit can decide the groups of segments that are long before it's reached" {
  var expected = ""
  for n in 1..=50 { expected.add("P[{n}]/NAD P[{n}]/DTM ") }
  for n in 51..=99 {
    expected.add("P[{n}]/NAD P[{n}]/V[1]/DTM P[{n}]/V[1]/NAD P[{n}]/V[1]/DTM ")
  }

  expect placed(parties, "NAD DTM ".repeat(148)) == "{expected}UNT"
}

test "a run that can be read within its limit isn't blamed for a later mistake" {
  found = placed(parties, "{"NAD DTM ".repeat(198)}XYZ")
  expect found.ends_with(" ?XYZ UNT") and found.count("?") == 1 and not found.contains("!")
  expect placed(parties, "NAD DTM ".repeat(199)).count("!") == 1
}

test "a group that has a place for every tag isn't chosen if it keeps breaking a limit" {
  lines = "group A C 1/ RFF M 1/ group B C 99/  PAC M 1/  DTM C 1/ LOC C 9"
    + "/group C C 1/ RFF M 1/ group D C 99/  PAC M 1/  DTM C 2"
  found = placed(lines, "RFF{" PAC DTM DTM".repeat(10)} LOC LOC LOC")
  expect found.ends_with("C[1]/D[10]/DTM ?LOC ?LOC ?LOC UNT") and not found.contains("!")
}

test "one mistake is blamed on one segment" {
  lines = "BGM M 1/LOC C 2/DTM C 2/FTX C 2/UNS M 1/CNT C 1"
  expect placed(lines, "LOC DTM UNS") == "!LOC DTM UNS UNT"
  expect placed(lines, "BGM XYZ LOC UNS") == "BGM ?XYZ LOC UNS UNT"
  expect placed(lines, "BGM FTX LOC DTM UNS") == "BGM ?FTX LOC DTM UNS UNT"
  expect placed(lines, "BGM DTM LOC UNS") == "BGM DTM ?LOC UNS UNT"
  expect placed(lines, "BGM CNT LOC UNS") == "BGM ?CNT LOC UNS UNT"
  expect placed(lines, "BGM LOC LOC LOC LOC LOC UNS") == "BGM LOC LOC !LOC LOC LOC UNS UNT"
  expect placed(lines, "") == "!UNT"
}

const items: Str =
  "BGM M 1/group I C 2/ CST M 1/ FTX C 1/ MEA C 3/ group P C 9/  PAC M 1/  PCI M 1/  GIN C 9"

test "the segment after a lost one can open a group of its own" {
  expect placed(items, "BGM PAC PCI") == "BGM !^I[1]/P[1]/PAC I[1]/P[1]/PCI UNT"
}

test "a guess is of one segment, and it and the next both have to keep the table" {
  expect placed(items, "BGM PCI GIN GIN") == "BGM ?PCI ?GIN ?GIN UNT"
  expect placed(items, "BGM CST GIN GIN GIN") == "BGM I[1]/CST ?GIN ?GIN ?GIN UNT"
  expect placed(items, "FTX MEA MEA") == "?FTX ?MEA ?MEA !UNT"
  full = each("CST CST", "CST CST CST")
  expect placed(items, "BGM {full} PAC PCI GIN GIN FTX MEA MEA")
    .ends_with("/GIN ?FTX ?MEA ?MEA UNT")
}

test "a guessed group counts toward its limit" {
  expect placed(items, "BGM FTX MEA MEA CST CST")
    == "BGM !^I[1]/FTX I[1]/MEA I[1]/MEA I[2]/CST !I[3]/CST UNT"
}

test "a limit that's reached later can show that a guess was right" {
  expect placed(items, "BGM CST MEA MEA FTX MEA MEA")
    == "BGM I[1]/CST I[1]/MEA I[1]/MEA !^I[2]/FTX I[2]/MEA I[2]/MEA UNT"
}

test "a limit that's reached later can show that a guess gained nothing" {
  expect placed(items, "BGM FTX MEA CST CST") == "BGM ?FTX ?MEA I[1]/CST I[2]/CST UNT"
}

// The model tries every reading by backtracking.
//
// Every way that the nodes can match a prefix of the tags, in order of preference, given that the
// first has already been used `used` times.
fn matches(nodes: [Node], used: Int, tags: [Text], path: Str) -> List<List<Text>> {
  node = nodes.first() else return [[]]
  var heads = List<List<Text>>(), found = List<List<Text>>()
  if used < node.most {
    if not node.children.is_empty() {
      heads = matches(node.children, 0, tags, "{path}{node.name}[{used + 1}]/")
    } else if tags.size > 0 and tags[0] == node.name {
      heads = [[path + node.name]]
    }
  }

  for head in heads {
    for tail in matches(nodes, used + 1, tags[head.size..], path) { found.push(head + tail) }
  }

  if used >= node.least { found.append(matches(nodes[1..], 0, tags, path)) }
  found
}

fn expect_model_agrees(nodes: [Node], table: Grammar, tags: [Text]) {
  found = places(table, tags)
  if matches(nodes, 0, tags, "").first_where(reading => reading.size == tags.size) is some(first) {
    expect found == first + ["UNT"]
  } else {
    expect found.any(place => place.starts_with("!") or place.starts_with("?"))
    expect found[found.size - 1] is "UNT" | "!UNT"
  }
}

test "a message fits just if the model finds a reading, and gets the model's first" (seed: u64) {
  set_time_limit(120s)
  var rng = random.new(seed)
  for _ in 0..5 {
    nodes = random_nodes(edit rng, "G", 2)
    table = table_of(table_lines(nodes, ""))
    for _ in 0..5 {
      // The model takes exponential time.
      var tags = random_message(edit rng, nodes)
      tags.truncate(10)
      expect_model_agrees(nodes, table, tags)
      tags.insert(rng.below(tags.size + 1), model_tags[rng.below(3)])
      expect_model_agrees(nodes, table, tags)
      tags.remove(rng.below(tags.size))
      expect_model_agrees(nodes, table, tags)
    }
  }
}
