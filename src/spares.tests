import ./helpers { demo_lexicon, id_of }
import ./sheet { Refusal }

test "spares keep their order, and other columns are ignored" {
  text = each("word\nzon\nbel\n", "File;Word\nz.png;zon\n \nb.png; bel", "word\nzon \n\t\nbel \n")
  lexicon = demo_lexicon()
  expect read_spares(text, lexicon) == [id_of(lexicon, "zon"), id_of(lexicon, "bel")]
}

test "a table of spares needs its header, but no rows" {
  expect read_spares(each("word", "word\n", "word,file\n,\n"), demo_lexicon()).is_empty()
  expect read_spares(each("", "zon\nbel\n"), demo_lexicon()) fails Refusal {
    line: none,
    message: "there is no column called \"word\"",
  }
}

test "two spares on one line are refused" {
  text = "word\nzon{each(",", ";", "\t")}bel\n"
  expect read_spares(text, demo_lexicon()) fails Refusal { line: some(2), .. }
}

test "a spare that's unknown or listed twice is refused with its line and its word" {
  expect read_spares("word\nzon\n\ngiraf\n", demo_lexicon()) fails Refusal {
    line: some(4),
    message: "\"giraf\" isn't in the pronunciation list",
  }

  expect read_spares("word\nzon\nbel\nzon\n", demo_lexicon()) fails Refusal {
    line: some(4),
    message: "\"zon\" is listed twice",
  }
}
