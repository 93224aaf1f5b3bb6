# Notes

## Open question
- Does a quote with text after it, as in `" too`, count as a ditto mark for rule 14? It can't be told
  from the start of a real note, so it's read as one, and two of them still swallow the rows between.

## Rules that must always hold
1. A word is recognized only after it has held the required lead over every other word for the
   required time, and then at once. If none does, the trial stays undecided.
2. A word is called an onset or a rhyme competitor exactly when its sounds make it one.
3. An unknown sound symbol is refused, and never skipped or guessed.
4. No trial passes as clean while one of its pictures competes in a way that I didn't plan.
5. The four pictures' shares of looks add up to 100%, and a more active picture never gets less. That
   goes for a window's figures too, even if the picture is more active for only part of it, and
   equally active for the rest.
6. The listener doesn't know a sound before it arrives, and the order of my word list changes no
   word's activation.
7. My input files, the spares included, are never overwritten, and input that's refused changes no
   earlier results.
8. Unless I give `--assume-first-stress`, no result rests on a guess about which vowel is stressed.
9. Adding blank lines or rows of empty cells to a table changes no result.
10. A trial that's called mended is clean when I run mended.csv with the same lists and settings.
11. No spare is given out twice or is already in my trials, and only a mended trial's spoiling
    pictures change.
12. `--window` only adds its own lines. Every table, and every other line, is the same with it as without.
13. A figure of `--window` always covers my whole window, and never a shorter stretch.
14. A ditto mark never makes a row vanish.
15. Apart from mended.csv, no file is replaced unless it's empty or begins as that result does.

## Other rules
- The network is the one in README.md. It's in the family of TRACE and Shortlist, but isn't either.
- A shared beginning is the first two sounds (`--onset-sounds`), or all of a word that's shorter than
  that. A rhyme is the same sounds from the stressed vowel to the end.
- Stress doesn't tell words apart, so *kanon* and *canon* are homophones.
- Only relations to the target spoil a trial, since only the target is spoken. So *muur* and *vuur*
  pass as two unrelated pictures.
- A word that stays within `--tolerance` is never blamed for an undecided trial, even a homophone.
- A word has one pronunciation. To try a variant, list it under another name, and it then competes.
- Homophones are separate words that compete, so their trials usually stay undecided.
- Every word in the pronunciation list needs a frequency, which may be 0. Words that only have a
  frequency are ignored. A word, sound or trial that's listed twice is refused.
- Words, symbols and features are case-sensitive, and column names and roles aren't. Spaces around a
  cell, quoted or not, and how Unicode stores an accent, make no difference.
- Two symbols may have the same features. They then excite words alike, but still count as different
  sounds for overlap, onsets and rhymes.
- Being a vowel counts as a feature. A feature that's empty for both sounds isn't compared.
- A word that lacks a stress mark and has an unknown sound is refused for the unknown sound.
- A word with no vowel rhymes with nothing.
- A trial's four pictures have to differ. It may have any mix of roles.
- The first recognition stands, even if it's the wrong word, and the curves go on to the trial's end.
  A planned competitor that wins or blocks the target doesn't count as spoiling the trial.
- Times are multiples of 10 ms. A sound lasts at most 1 s, and the other times are at most 10 s, since
  a trial keeps all of its steps in memory.
- Shares of looks have four decimal places. To add up to 1, equally active pictures may differ by 0.0001,
  in favor of the earlier one.
- A window's figures are the means in looks.csv, rounded down, and then up for the largest remainders
  until they add up to 100%. A tie goes to the larger mean, then to the picture that was more active
  in the window (`--look-delay-ms` earlier), and then to the earlier one. So equal means may differ by 1%.
- If that gives a more active picture the smaller figure, it trades figures with the less active one,
  or with the nearest in mean if there are several. The other pictures keep theirs.
- A window's times are plain digits, with no sign, spaces or unit. Leading zeros aren't printed.
- Only the first fault in the input is reported. A file that isn't UTF-8 counts as unreadable.
- A cell is empty if it has nothing but spaces, quoted or not. A row of empty cells may have another
  separator than its table's, as `;;` between commas, so a spare that's spelled `;` needs quotes.
  Inside a quoted cell, such a row or a blank line is part of the cell.
- A lone ditto mark, which no later quote closes, gets the same message as a pair. Two in one row
  make a quoted cell of what's between them, so that row is refused for its number of cells.
- A symbolic link inside the `--out` folder may not lead out of it, whether it names an input or a
  result.
- An earlier result's first line may end in CR LF, but otherwise has to match exactly, so one that a
  spreadsheet saved with a byte-order mark is kept. So is a file that can't be read.
- A run replaces the result files in its folder, each one whole. If it's stopped or can't save one
  of them, some may still be from the run before.
- A spare that isn't in the pronunciation list, or is listed twice, is refused. One that's already in
  my trials is accepted, but never given out.
- Spoiled trials are mended in my table's order, each whole or not at all, and never if a word would
  spoil them with no picture, even a word that's one of my spares.
- A spoiling picture gets the free spare that suits its role and is nearest in frequency. The ratios
  are compared exactly, for frequencies of up to 15 digits, so 0 and 0.21 tie as matches for 0.1.
- mended.csv has every cell that isn't replaced as I wrote it, with its spaces and accents. Blank lines
  and rows of empty cells are left out. It's written whenever I give `--spares`, and only then.
