# What the scripts in this folder share. It isn't run by itself.
demo=$(dirname "$0")/../demo

# Prints $1 made-up words, with their sounds and frequencies. Word n spells n's digits as syllables,
# so that no two words sound the same.
make_words() {
  awk -v count="$1" 'BEGIN {
    split("p b t d k f v s z x h m n l r j", consonants, " ")
    split("ɪ ɛ ɑ ɔ i u eː oː aː ɛi", vowels, " ")
    print "word,sounds,frequency"
    for (n = 1; n <= count; n++) {
      sounds = "ˈ"
      for (rest = n; rest > 0; rest = int(rest / 160))
        sounds = sounds consonants[rest % 16 + 1] " " vowels[int(rest / 16) % 10 + 1] " "
      print "w" n "," sounds "," int(count / n)
    }
  }'
}
