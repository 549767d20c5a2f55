import ./helpers { table_of }

const lines: Str = "group A C 2/ RFF M 1/ DTM C 1/ group B M 1/  PAC M 1/ DTM C 1/BGM M 1/DTM C 1"

// Makes each tag's first move.
fn cursor_after(tags: Str) -> Cursor {
  table = table_of(lines)
  var cursor = Cursor()
  for tag in tags.words() { cursor.apply(table, cursor.moves(table, Token { tag })[0]) }
  cursor
}

// Each move's depth and index, and its faults.
fn options(tags: Str, next: Str) -> List<Text> {
  (table, cursor) = (table_of(lines), cursor_after(tags))
  cursor.moves(table, Token { tag: next }).map(move => {
    faults = cursor.faults(table, move).map(fault => match fault {
      :missing(depth, entry) => " no {entry.name} in {cursor.label(table, depth)}"
      :too_many(_, entry) => " too many {entry.name}"
    })

    "{move.depth}.{move.index}{faults.join(",")}"
  })
}

test options {
  "RFF", "DTM"                     => ["1.1", "1.3 no B in A[1]", "0.3 no B in A[1], no BGM in the message"]
  "RFF PAC", "DTM"                 => ["1.3", "0.3 no BGM in the message"]
  "RFF PAC", "PAC"                 => ["1.2 too many B"]
  "RFF PAC", "RFF"                 => ["0.1"]
  "RFF PAC RFF", "RFF"             => ["0.1 no B in A[2], too many A"]
  "RFF PAC RFF PAC RFF PAC", "RFF" => ["0.1"]
  "", "PAC"                        => []
  "BGM", "RFF"                     => []
}

test "a cursor is within one at the same entry that has used as many repeats" {
  (first, second) = (cursor_after("RFF PAC"), cursor_after("RFF PAC RFF PAC"))
  expect first.is_within(first) and first.is_within(second)
  expect not second.is_within(first)
  expect not cursor_after("RFF").is_within(second)
}

test "a cursor offers just the moves that it lists" {
  table = table_of(lines)
  cursor = cursor_after(each("", "RFF", "RFF PAC", "RFF PAC DTM", "BGM"))
  for tag in ["UNH", "RFF", "PAC", "DTM", "UNT"] {
    token = Token { tag }
    for depth in 0..4 {
      for index in 0..6 {
        move = Move { depth, index }
        expect cursor.offers(table, token, move) == cursor.moves(table, token).has(move)
      }
    }
  }
}
