import ./reader

test "a functional group is for declarations" {
  headers = reader.read_segments("UNG+CUSDEC++++++D:96B'UNG'UNG+INVOIC++++++D:01B'").segments
  expect headers.flat_map(each => check_group_header(each)).map(each => each.message) == [
    `UNG has "INVOIC" where a group of declarations has CUSDEC`,
    `UNG has "01B" where a group of declarations has 96B`,
  ]
}
