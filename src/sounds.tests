const features = """
  sound,vowel,place,voiced,height
  p,no,labial,no,
  b,no,labial,yes,
  aː,yes,,,low
  """

test "symbols are looked up whole, and in order" {
  expect Inventory.read(features).look_up(["b", "aː", "p", "b"]) == [1, 2, 0, 1]
}

test "an unknown symbol is refused, however like a known one it is" {
  symbol = each("q", "a", "a:", "P", "pb", "")
  expect Inventory.read(features).look_up(["p", symbol]) fails UnknownSound { .. }
}

test "only the features that apply to either sound are compared" {
  sounds = Inventory.read(features).sounds
  expect sounds[0].contrast(sounds[0]) == Contrast { differing: 0, compared: 3 }
  expect sounds[0].contrast(sounds[1]) == Contrast { differing: 1, compared: 3 }
  expect sounds[0].contrast(sounds[2]) == Contrast { differing: 4, compared: 4 }
}

test "a badly defined sound is refused with its line" {
  row = each("p,no,x,,", ",no,x,,", "t s,no,x,,", "ˈt,no,x,,", "t,maybe,x,,", "t,no,,,")
  expect Inventory.read("{features}\n{row}") fails Refusal { line: some(5), .. }
}

// R's write.csv and pandas' to_csv both add such a column unless they're told not to.
test "a column of row numbers isn't taken for a feature" {
  expect Inventory.read(",sound,vowel,kind\n1,r,no,trill\n2,R,no,trill") fails Refusal {
    line: some(2),
    message: "column 1 has a value but no name, so name it as a feature or remove it",
  }
}

test "a column with no name never changes how two sounds compare" (is_filled: [Bool; 3]) {
  position = each(0..=5)
  extra = [Text(each("", " "))] + is_filled.map(filled => Text(if filled { "x" } else { "" }))
  var text = ""
  for at, line in features.lines() {
    var cells = line.split(',').map(cell => Text(cell))
    cells.insert(position, extra[at])
    text.add("{cells.join(",")}\n")
  }

  if is_filled.has(true) {
    expect Inventory.read(text) fails Refusal { .. }
    return
  }

  (padded, plain) = (Inventory.read(text).sounds, Inventory.read(features).sounds)
  (a, b) = (each(0..3), each(0..3))
  expect padded[a].contrast(padded[b]) == plain[a].contrast(plain[b])
}
