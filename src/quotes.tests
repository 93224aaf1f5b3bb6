import ./helpers { Piece, text_of }

fn parts_of(text: Str) -> List<Str> { quoted_parts(text).map(part => text[part.start..part.end]) }

test "a quoted part goes on past doubled quotes, and to the end if it isn't closed" {
  expect parts_of(`a,b`).is_empty()
  expect parts_of(`"a","",b`) == [`"a"`, `""`]
  expect parts_of(`"a""b""",c`) == [`"a""b"""`]
  expect parts_of(`a,"b,c`) == [`"b,c`]
}

test "a text is split after just the marks that follow an even number of quotes" (
  pieces: List<Piece>,
) {
  text = text_of(pieces)
  var expected: List<Text> = [""]
  for at, byte in text.bytes {
    expected[expected.size - 1].push_char(Char(byte))
    if byte == ',' and text[..at].count("\"") % 2 == 0 { expected.push("") }
  }

  expect split_outside_quotes(text, ',').map(piece => Text(piece)) == expected
}
