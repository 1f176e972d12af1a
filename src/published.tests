expect Published.read("3:ff000000000000AB")?.edition
  == Edition { length: 3, root: 0xff00_0000_0000_00ab }

test "an edition is read back as it's shown" (published: Published) {
  expect Published.read("{published}") == published
}

test "a malformed edition is refused" {
  root = "73d44bd11f94ccc1"
  text = each(
    "",
    "3",
    "3:",
    ":{root}",
    "3 {root}",
    "3: {root}",
    "-3:{root}",
    "+3:{root}",
    "281474976710656:{root}",
    "3:{root}0",
    "3:{root}:",
    "3:0x{root[2..]}",
  )
  expect Published.read(text) is none
}
