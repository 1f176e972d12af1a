expect parse_request("ROOT 281474976710655") == :root(tree.max_length)

expect parse_request("CONFIRM EDITION 3 ff000000000000AB")
  == :confirm_edition(Edition { length: 3, root: 0xff00_0000_0000_00ab })

expect parse_request("FETCH 7 2") == :fetch(Span { start: 7, end: 9 }, none)
expect parse_request("FETCH 7 2 0") == :fetch(Span { start: 7, end: 9 }, 0)
expect parse_request("HISTORY 7 2 b\ta b") == :history(Span { start: 7, end: 9 }, ["b", "a"])
expect parse_request(" AUTH  two  words ") == :auth("two  words")
expect parse_request("APPEND 7 3000") == :append(7, 3_000)
expect parse_request("APPEND 7 3001") fails :large

test "a malformed request is refused" {
  line = each(
    "",
    "latest",
    "LATEST 1",
    "ROOT",
    "ROOT -1",
    "ROOT +1",
    "ROOT 281474976710656",
    "ROOT 99999999999999999999999",
    "CONFIRM EDITION 3 ab",
    "CONFIRM EDITION 3 00000000000000abcd",
    "CONFIRM EDITION 3 0x000000000000ab",
    "FETCH 7 0",
    "FETCH 281474976710655 1",
    "HISTORY 0 6 ",
    "HISTORY 6 12/3",
    "HISTORY 281474976710655 1 12/3",
    "HISTORY 0 6 12\x0c3",
    "HISTORY 0 6 12/3\x7f",
    "CONFIRM BLOCKS 7 0",
    "AUTH",
    "AUTH  ",
    "AUTHx y",
    "APPEND 0 0",
  )
  expect parse_request(line) fails :syntax
}

test "no line makes the parser panic" (line: List<u8>) {
  _ = parse_request(line) catch _ {}
}

expect edition_line(Edition { length: 3, root: 0xab }) == "EDITION 3 00000000000000ab\n"
