test "commas, semicolons and tabs all separate cells" {
  separator = each(",", ";", "\t")
  sheet = Sheet.parse("word{separator}sounds\nkat{separator}k a t\n")
  expect sheet.rows == [Row { line: 2, cells: ["kat", "k a t"] }]
}

test "a spreadsheet's habits are accepted" {
  sheet = Sheet.parse("\u{feff}Word; Sounds\r\n;\r\n kat ;k a t\r\n")
  expect sheet.column("word") == 0 and sheet.column("sounds") == 1
  expect sheet.rows == [Row { line: 3, cells: ["kat", "k a t"] }]
}

test "spaces around a quoted cell make no difference" {
  expect Sheet.parse("word, sounds\n\"kat\" , \"k a t\"\n").rows[0].cells == ["kat", "k a t"]
}

test "an accent matches however it was stored" {
  expect Sheet.parse("word,n\ncafe\u{301},1\n").rows[0].cells[0] == "caf\u{e9}"
}

test "a short row is refused with its line" {
  expect Sheet.parse("word,sounds\nkat,k a t\nrat\n") fails Refusal { line: some(3), .. }
}

test "a missing column is refused by name" {
  expect Sheet.parse(each("", "word,n\n")).column("sounds") fails Refusal {
    line: none,
    message: "there is no column called \"sounds\"",
  }
}
