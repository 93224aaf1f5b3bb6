import ./helpers { demo_features, demo_lexicon, id_of }
import ./sheet { Refusal }

fn read_rows(rows: Str) -> Lexicon {
  frequencies = read_frequencies("word,frequency\nkat,5\nrat,0\nhond,1")
  Lexicon.read("word,sounds\n{rows}", Inventory.read(demo_features), frequencies)
}

test "each word gets its own sounds and frequency" {
  lexicon = demo_lexicon()
  word = lexicon.words[id_of(lexicon, "kaas")]
  symbols = word.pronunciation.sounds.map(id => lexicon.inventory.sounds[id].symbol)
  expect symbols.join(" ") == "k aː s" and word.frequency == 23.0
  expect lexicon.find("Kaas") is none
}

test "a word that only has a frequency is left out" {
  expect read_rows("rat,r ɑ t").words.map(word => word.spelling) == ["rat"]
}

test "an unknown sound is refused with its line and its word" {
  expect read_rows("kat,k ɑ t\nrat,r a t") fails Refusal {
    line: some(3),
    message: "unknown sound \"a\" in \"rat\"",
  }
}

test "a word needs a name, one pronunciation and a frequency" {
  row = each(",r ɑ t", "rat,", "kat,k ɑ t", "mat,m ɑ t")
  expect read_rows("kat,k ɑ t\n{row}") fails Refusal { line: some(3), .. }
}

test "the decimal mark follows the separator" {
  expect read_frequencies("word,frequency\nkat,1.5").get("kat") == 1.5
  expect read_frequencies("word;frequency\nkat;1,5").get("kat") == 1.5
  expect read_frequencies(
    each("word;frequency\nkat;1.500", "word\tfrequency\nkat\t1,500")
  ) fails Refusal { line: some(2), .. }
}

test "a frequency has to be one finite number, 0 or more" {
  row = each("rat,-1", "rat,", "rat,nan", "rat,inf", "rat,1e999", "rat,often", "kat,2")
  expect read_frequencies("word,frequency\nkat,1\n{row}") fails Refusal { line: some(3), .. }
}
