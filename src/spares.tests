import ./helpers { demo_lexicon, frames_of, id_of, lexicon_of }
import ./sheet { Refusal }

test "spares keep their order, and other columns are ignored" {
  text = each("word\nzon\nbel\n", "File;Word\nz.png;zon\n \nb.png; bel", "word\nzon \n\t\nbel \n")
  lexicon = demo_lexicon()
  expect read_spares(text, lexicon) == [id_of(lexicon, "zon"), id_of(lexicon, "bel")]
}

test "a table of spares needs its header, but no rows" {
  expect read_spares(each("word", "word\n", "word,file\n,\n"), demo_lexicon()).is_empty()
  expect read_spares(each("", "zon\nbel\n"), demo_lexicon()) fails Refusal {
    line: none,
    message: "there is no column called \"word\"",
  }
}

test "two spares on one line are refused" {
  text = "word\nzon{each(",", ";", "\t")}bel\n"
  expect read_spares(text, demo_lexicon()) fails Refusal { line: some(2), .. }
}

test "a spare that's unknown or listed twice is refused with its line and its word" {
  expect read_spares("word\nzon\n\ngiraf\n", demo_lexicon()) fails Refusal {
    line: some(4),
    message: "\"giraf\" isn't in the pronunciation list",
  }

  expect read_spares("word\nzon\nbel\nzon\n", demo_lexicon()) fails Refusal {
    line: some(4),
    message: "\"zon\" is listed twice",
  }
}

test "a spare suits the role of its relation, unless it's unrelated and passes the tolerance" {
  lexicon = lexicon_of([
    "kat,k ɑ t,1",
    "kam,k ɑ m,1",
    "rat,r ɑ t,1",
    "vis,v ɪ s,1",
    "zon,z ɔ n,1",
    "ei,ɛi,1",
  ])

  // Vis reaches the tolerance, zon passes it for a moment, and ei is never excited.
  race = Race([4, 3, 2, 1, 0], frames_of("00000 21999 01999"))
  expect stand_ins_for([5, 4, 3, 2, 1], 0, race, lexicon, 2, 0.1) == [
    Picture { word: 5, planned: :unrelated },
    Picture { word: 3, planned: :unrelated },
    Picture { word: 2, planned: :rhyme },
    Picture { word: 1, planned: :onset },
  ]
}
