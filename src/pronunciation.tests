import ./sounds { UnknownSound }

const features: Str = embed "../demo/features.csv"

fn said(text: Str, assume_first_stress: Bool = false) -> Pronunciation {
  Pronunciation.read(text, Inventory.read(features), assume_first_stress)
}

fn relation_of(a: Str, b: Str, onset_size: OnsetSize = 2) -> Relation {
  said(a).relation(said(b), onset_size)
}

test "the stressed vowel is the first after the mark, or else the word's only one" {
  assumes = each(false, true)
  expect said(each("k oː ˈn ɛi n", "k oː ˈ n ɛi n", "k oː n 'ɛi n"), assumes).stressed_vowel == 3
  expect said("t r ɛi n", assumes).stressed_vowel == 2
  expect said("p s t", assumes).stressed_vowel is none
}

test "a word with several vowels needs a mark, unless its first is assumed to be stressed" {
  text = each("k oː n ɪ ŋ", "b ə d r ɛi f", "m ɑ m ɑ", "z eː ə", "k aː m ə r aː")
  expect said(text) fails UnmarkedStress {}
  expect said(text, assume_first_stress: true).stressed_vowel == 1
}

test "a malformed pronunciation is refused" {
  assumes = each(false, true)
  expect said(each("", "ˈ"), assumes) fails Malformed.no_sounds
  expect said("ˈk aː ˈb ə l", assumes) fails Malformed.stressed_twice
  expect said(each("k ɑ ˈt", "k ɑ t ˈ"), assumes) fails Malformed.stress_on_nothing
  expect said(each("k ˈq t", "k aː b ə q"), assumes) fails UnknownSound { symbol: "q" }
}

test "no mark or space is taken for a sound, or moves the stress" {
  sounds = Inventory.read(features).look_up(["x", "aː", "ɔ", "s", "s"])
  expect said(each("x aː ˈɔ s s", " x  aː\t' ɔ s\ns "))
    == Pronunciation { sounds, stressed_vowel: 2 }
  expect said(each("ˈ x aː ɔ s s", "x 'aː ɔ s s")) == Pronunciation { sounds, stressed_vowel: 1 }
}

test "what only resembles a stress mark or a space is refused, and not dropped" {
  token = each("ˈˈɑ", "'ˈ", "ɑˈ", "ˌɑ", "’ɑ", ".", "ɑ\u{a0}s")
  expect said("k {token} t ə") fails UnknownSound { .. }
}

test "a shared beginning" {
  expect relation_of("ˈk aː b ə l", "ˈk aː m ə r") == :onset
  expect relation_of("ˈk aː b ə l", "ˈk aː m ə r", onset_size: 3) == :unrelated
  expect relation_of("ˈk aː b ə l", "k ɑ t") == :unrelated
  expect relation_of("ˈk aː b ə l", "k ɑ t", onset_size: 1) == :onset
  expect relation_of("ɛi", "ˈɛi k ə l") == :onset
}

test "a rhyme runs from the stressed vowel to the end" {
  expect relation_of("ˈk aː b ə l", "ˈs aː b ə l") == :rhyme
  expect relation_of("k l ɔ k", "s ɔ k") == :rhyme
  expect relation_of("k oː ˈn ɛi n", "t r ɛi n") == :rhyme
  expect relation_of("ˈk aː b ə l", "ˈl eː p ə l") == :unrelated
  expect relation_of("r ɑ t", "k ɑ t s") == :unrelated
  expect relation_of("p s t", "k s t") == :unrelated
}

test "words can be alike at both ends, or throughout" {
  expect relation_of("s t ɔ k", "s t r ɔ k") == :onset_and_rhyme
  expect relation_of("ˈk aː n ɔ n", "k aː ˈn ɔ n") == :homophone
}

test "symbols with the same features are different sounds for onsets and rhymes" {
  inventory = Inventory.read("sound,vowel,kind\nr,no,trill\nR,no,trill\na,yes,low\nA,yes,low")
  (other, relation) = each(
    ("r a r", Relation.homophone),
    ("r a R", Relation.onset),
    ("R a r", Relation.rhyme),
    ("r A r", Relation.unrelated),
  )
  expect Pronunciation.read("r a r", inventory).relation(Pronunciation.read(other, inventory), 2)
    == relation
}

test "a relation is the same from either side" (a: Pronunciation, b: Pronunciation, n: OnsetSize) {
  expect a.relation(b, n) == b.relation(a, n)
}
