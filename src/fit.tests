import ./helpers { demo_features }

fn fits_of(heard: Str, word: Str) -> Text {
  inventory = Inventory.read(demo_features)
  speech = Speech(inventory.look_up(heard.words().map(symbol => Text(symbol))), inventory)
  fits = speech.fits(inventory.look_up(word.words().map(symbol => Text(symbol))), 3)
  fits.map(fit => F64(fit).to_fixed(2)).join(" ")
}

test "the spoken word fits throughout" {
  expect fits_of("k aː b ə l", "k aː b ə l") == "0.00 1.00 1.00 1.00 1.00 1.00 1.00"
}

// b and m differ in one of four features, which costs 0.625. So after three sounds the fit is
// (1 - 2 * 0.625 / 3) / (1 + 3 * 0.625).
test "an onset competitor fits early, and a rhyme late" {
  expect fits_of("k aː b ə l", "k aː m ə r") == "0.00 1.00 1.00 0.20 0.24 0.11 0.12"
  expect fits_of("k aː b ə l", "s aː b ə l") == "0.00 0.00 0.08 0.15 0.19 0.22 0.23"
}

test "a rhyme fits even if its onset has another length" {
  expect fits_of("k l ɔ k", "l ɔ k") == "0.00 0.00 0.00 0.08 0.13 0.15"
  expect fits_of("l ɔ k", "k l ɔ k") == "0.00 0.00 0.00 0.08 0.13"
}

test "only the silence rules out a longer word" {
  expect fits_of("h ɑ m", "h ɑ m s t ə r") == "0.00 1.00 1.00 1.00 0.00"
}

test "an unlike word never fits" {
  expect fits_of("k aː b ə l", "v ɪ s") == "0.00 0.00 0.00 0.00 0.00 0.00 0.00"
}

// These differ in 7 of 8 features, which costs 0.9375. So the last fit is 1 - 2 * 0.9375 / 2.
test "a cost keeps as many places as a fit does" {
  inventory = Inventory.read("sound,vowel,1,2,3,4,5,6,7\nw,no,,,,x,x,x,x\nb,no,x,x,x,,,,")
  expect Speech([0], inventory).fits([1], 0) == [0, 0, 0.0625]
}
