# Notes

## Rules that must always hold
1. A word is recognized only after it has held the required lead over every other word for the
   required time, and then at once. If none does, the trial stays undecided.
2. A word is called an onset or a rhyme competitor exactly when its sounds make it one. Unless I give
   `--assume-first-stress`, no result rests on a guess about which vowel is stressed.
3. An unknown sound symbol is refused, and never skipped or guessed.
4. No trial passes as clean while one of its pictures competes in a way that I didn't plan.
5. The four pictures' shares of looks add up to 100%, and a more active picture never gets less. That
   goes for a window's figures too, even if the picture is more active for only part of it, and
   equally active for the rest.
6. The listener doesn't know a sound before it arrives, and the order of my word list changes no
   word's activation.
7. My files are safe. An input, the spares included, is never overwritten, and input that's refused
   changes no earlier results. Apart from mended.csv, no file is replaced unless it's empty or begins
   as that result does.
8. Adding blank lines or rows of empty cells to a table changes no result, and a ditto mark never
   makes a row vanish.
9. A trial that's called mended is clean when I run mended.csv with the same lists and settings. Only
   its spoiling pictures change, and no spare is given out twice or is already in my trials.
10. `--window` only adds its own lines. Their figures always cover my whole window, and never a
    shorter stretch.

## Other rules
### Tables
- Only the first fault in the input is reported. A file that isn't UTF-8 counts as unreadable.
- A word, sound, trial or spare that's listed twice is refused.
- Words, symbols and features are case-sensitive, and column names and roles aren't. Spaces around a
  cell, quoted or not, and how Unicode stores an accent, make no difference.
- A cell is empty if it has nothing but spaces, quoted or not. A row of empty cells may have another
  separator than its table's, as `;;` between commas, so a spare that's spelled `;` needs quotes.
  Inside a quoted cell, such a row or a blank line is part of the cell.
- A lone ditto mark, which no later quote closes, gets the same message as a pair. Two in one row
  make a quoted cell of what's between them, so that row is refused for its number of cells.

### Sounds and words
- Two symbols may have the same features. They then excite words alike, but still count as different
  sounds for overlap, onsets and rhymes.
- Being a vowel counts as a feature. A feature that's empty for both sounds isn't compared.
- A word has one pronunciation. To try a variant, list it under another name, and it then competes.
- Homophones are separate words that compete, so their trials usually stay undecided. Stress doesn't
  tell words apart, so *kanon* and *canon* are homophones.
- Every word in the pronunciation list needs a frequency, which may be 0. Words that only have a
  frequency are ignored.
- A word that lacks a stress mark and has an unknown sound is refused for the unknown sound.
- A word with no vowel rhymes with nothing.

### Trials
- A trial's four pictures have to differ. It may have any mix of roles.
- Only relations to the target spoil a trial, since only the target is spoken. So *muur* and *vuur*
  pass as two unrelated pictures.
- The first recognition stands, even if it's the wrong word, and the curves go on to the trial's end.
- Times are multiples of 10 ms. A sound lasts at most 1 s, and the other times are at most 10 s, since
  a trial keeps all of its steps in memory.
- Shares of looks have four decimal places. To add up to 1, equally active pictures may differ by 0.0001,
  in favor of the earlier one.
- A window's times are plain digits, with no sign, spaces or unit. Leading zeros aren't printed.

### Spares
- A spare that isn't in the pronunciation list is refused. One that's already in my trials is accepted.
- A word that would spoil a trial with no picture keeps it from being mended, even if that word is one
  of my spares.
- The ratios of frequencies are compared exactly, for frequencies of up to 15 digits, so 0 and 0.21 tie
  as matches for 0.1.
- mended.csv has every cell that isn't replaced as I wrote it, with its spaces and accents. Blank lines
  and rows of empty cells are left out.

### The results' folder
- A symbolic link inside the `--out` folder may not lead out of it, whether it names an input or a
  result.
- An earlier result's first line may end in CR LF, but otherwise has to match exactly, so one that a
  spreadsheet saved with a byte-order mark is kept. So is a file that can't be read.
- A run replaces the result files in its folder, each one whole. If it's stopped or can't save one
  of them, some may still be from the run before.
