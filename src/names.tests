test "a name is cut where it's cut for showing" {
  letter: u8 = each('x', 0x8a)
  start = List.filled(130, letter)
  expect User(concat([start, "a"])) != User(concat([start, "b"]))
  expect User(concat([start, "ab"])) == User(concat([start, "a"]))
  expect User(concat([start, [0xeb]])) == User(start)
}
