test "a list that would hold nothing back is refused" {
  expect parse(" \n\n") fails BadList.no_labels
  expect parse("\u{200b} \u{200e}\n") fails BadList.no_labels
  expect parse("l\0o\0t\0") fails BadList.not_text
  expect parse([0xff, 0xfe, 'l', 0]) fails BadList.not_text
}

test "a comma is part of a label only between two digits" {
  for line in [",", ",4", "2,", "2, 4", "2,,4", "a,4", "2,a", "2,4-DNP,5"] {
    expect parse(line) fails BadList.not_plain(1)
  }
}

test "a refused line's number counts blank lines, however the lines end" {
  list = "\u{feff}one\n\n \t\n2;4\na,b".replace("\n", each("\n", "\r\n", "\r"))
  expect parse(list) fails BadList.not_plain(4)
}
