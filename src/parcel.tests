test "a record's parcel ends at a space, a tab, a line ending or the record's end" {
  name = each("12/3", "!", "~", "x".repeat(64))
  rest = each("", " grant", "\tsale", "\r\n", "\n7/1", " é")
  expect of_record("{name}{rest}") == name
}

test "any other record has no parcel" {
  record = each("", " 12/3 note", "\n12/3", "é grant", "12/3é", "x".repeat(65), "x".repeat(1_000))
  expect of_record(record) is none
}

test "no other byte ends a parcel, and only those from ! to ~ can be in one" {
  byte = u8(each(0..256))
  expected: Text? = match byte {
    9 | 10 | 13 | 32 => "a"
    33..=126 => "a{Char(byte)}b"
    else => none
  }

  expect of_record(['a', byte, 'b', ' ', 0xff]) == expected
}
