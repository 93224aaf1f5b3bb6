# heard: words competing while heard

Listeners start guessing a word before it ends, so words that sound alike compete for a while. `heard`
is a command for a researcher who plans an experiment in which people hear a word, the *target*, while
they look at four pictures. It plays each trial's target to a network of words, a sound at a time, and
predicts when a word is recognized and where the listener looks. It also names the trials that an
unintended competitor would spoil, and can mend those with spare pictures.

## A first run
The folder demo/ has 70 Dutch words and six trials. From this project's top folder, build the program
and run it on them:

    stet build
    tmp/main --features demo/features.csv --pronunciations demo/pronunciations.csv \
      --frequencies demo/frequencies.csv --trials demo/trials.csv --out tmp/results

The run prints a line for each trial, and below it any word that spoils that trial:

    Trial 1, kabel: recognized at 430 ms
    Trial 2, hamster: recognized at 450 ms
    Trial 3, klok: recognized at 480 ms
    Trial 4, konijn: recognized at 510 ms
      spoiled by trein: planned as unrelated, but its sounds make it rhyme
    Trial 5, boom: recognized at 390 ms
      spoiled by bed: planned as unrelated, but it sounds close enough to draw looks
    Trial 6, hart: undecided
      spoiled by hard: not pictured, but it keeps the target from being recognized

It also saves five tables and a report in tmp/results. Open tmp/results/report.html to see the curves.
`tmp/main --help` lists the settings and their defaults. The demo's frequencies are only illustrative,
and the defaults weren't fitted to listeners' data.

## Your own tables
A run needs four tables, each with a header row that names its columns. The easiest way to start is to
copy those in demo/. Save them as UTF-8 text, with commas, semicolons, tabs or bars between the cells.

| Option | The columns that it needs |
|-|-|
| `--features` | `sound`, `vowel` (yes or no), and one or more features |
| `--pronunciations` | `word`, and `sounds` with spaces between them |
| `--frequencies` | `word` and `frequency`, such as a count per million |
| `--trials` | `trial`, `target`, `picture2`, `role2`, `picture3`, `role3`, `picture4` and `role4` |
| `--spares` (optional) | `word`, with a row for each word that you have a drawing for, if any |

You may add columns of your own, except to the features. There, every other column is a feature, left
empty where it doesn't apply, so leave out notes and row numbers. A column of features that has values
but no name is refused. If the frequencies are separated by semicolons, write them with a decimal comma.

A role is the relation to the target that you plan for a picture:

- An `onset` picture has the same first two sounds (`--onset-sounds`), or as many as the shorter word has.
- A `rhyme` has the same sounds from the stressed vowel to the end.
- An `onset_and_rhyme` picture is both of those, and a `homophone` has the same sounds throughout.
- An `unrelated` picture is none of those.

In a pronunciation, `ˈ` or `'` marks the stressed syllable, as in `k oː ˈn ɛi n`.
A word with two or more vowels needs a stress mark, whether or not it's pictured, and is refused
without one. A vowel is one symbol that the feature table calls a vowel, so the diphthong `ɛi` is one.
With `--assume-first-stress`, a word with no mark is stressed on its first vowel, and the marks that
are written still count. Rhymes of words that are stressed later can then be missed: without its
mark, *konijn* doesn't rhyme with *trein*.

If a table is refused and you can't see why, read "Separators, empty rows and quotes" below.

## Results
Times are in milliseconds from the start of the spoken word.

| File | What it holds |
|-|-|
| recognition.csv | Each trial's outcome (`target`, `other_word` or `undecided`), its time, and whether it's spoiled |
| activations.csv | The curves of the four pictures, and of the three other words that peak highest (`--rivals`) |
| looks.csv | Each picture's share of looks over time |
| competitors.csv | Every word in the list that shares a beginning or a rhyme with the target |
| spoilers.csv | Each word that spoils a trial, with the reason |
| report.html | Charts of the activations and the looks |
| mended.csv | Only with `--spares`: your table of trials, with the replacements put in |

A word spoils a trial for one of four reasons:

- `wrong_relation` means that a picture isn't related to the target as its role says.
- `active_distractor` means that an unrelated picture's activation goes above `--tolerance`.
- `recognized_instead` means that a word that wasn't planned as a competitor is recognized.
- `blocks_recognition` means that the trial is undecided, and at some point in its last `--hold-ms` a
  word with no picture was above `--tolerance` and the target wasn't `--lead` ahead of it. Nobody is
  blamed if the target would stay undecided even with no rivals, as when `--lead` or `--hold-ms` is
  too high.

A planned competitor that wins, or that keeps the target from winning, doesn't spoil the trial.

A file in the `--out` folder is only replaced if it's empty, or its first line is the one that the
program writes for that result. Otherwise the run stops, names the file and changes nothing.
**mended.csv is the exception.** It has your own headings, so a run with `--spares` replaces it whatever
it holds, unless it's one of that run's inputs.

The exit code is 0 if the results were written, even if trials are spoiled. It's 1 for refused input,
such as an unknown sound, 2 for a wrong option, an unreadable file or one that may not be replaced,
and 3 if writing failed. The message then says whether the results were saved, left untouched, or may
be incomplete.

## Mean looks in a window
Add `--window 300-700` to the first command, and each trial gets one more line, in report.html too:

    Trial 1, kabel: recognized at 430 ms
      looks 300-700 ms: kabel 65%, kamer 26%, sabel 5%, vis 4%

The target comes first, and then pictures 2, 3 and 4, as you planned them even with `--spares`. Each
figure is the picture's mean share in looks.csv, over every time in the window with both ends included,
so `500-500` is a single moment. The two times are multiples of 10, from 0 to 10000, and the first is
at most the second. The window changes nothing else.

**The four figures always add up to 100%.** Each mean is rounded down, and then those with the largest
remainders are rounded up. A tie goes to the larger mean, then to the picture that was more active in
the window, and then to the earlier one. So pictures with the same mean may differ by 1%:
`--window 200-600` gives *klok 71%, sok 10%, muur 10%, vaas 9%*.

**A more active picture never gets a smaller figure.** A picture counts as more active than another if
it's never the less active in the window (`--look-delay-ms` earlier), and is the more active at some
time in it. Its mean in looks.csv can still be the smaller, by under 0.0001. If rounding then gives it
less, it trades figures with the less active picture, or with the nearest in mean if there are several.

A figure never covers less than your whole window. A trial that ends too soon gets none, as trial 5
does with `--window 200-1520`. A larger `--silence-ms` makes the trials longer.

    Trial 5, boom: recognized at 390 ms
      looks 200-1520 ms: the trial ends at 1440 ms

## Mending spoiled trials
Add `--spares demo/spares.csv` to the first command, and what it prints ends with

    Trial 4, konijn: recognized at 510 ms
      spoiled by trein: planned as unrelated, but its sounds make it rhyme
      replace trein with zon
    Trial 5, boom: recognized at 390 ms
      spoiled by bed: planned as unrelated, but it sounds close enough to draw looks
      replace bed with huis
    Trial 6, hart: undecided
      spoiled by hard: not pictured, but it keeps the target from being recognized
      not mended: hard spoils it even with no picture
    Mended 2 of 3 spoiled trials

Spoiled trials are taken in your table's order, under the run's settings. Only pictures that are named
as spoilers are replaced, in the order 2, 3, 4. Targets and roles never change.

1. A trial isn't mended if a word spoils it without having a picture, or would do so once the spoiling
   pictures are gone.
2. A spare can replace a picture if its relation to the target is exactly that picture's role, and it
   wouldn't spoil the trial there.
3. It has to be free: not a target or picture in any planned trial, even one that gets replaced, and
   not already given out.
4. The spare that's nearest in frequency wins. Add 1 to both frequencies and divide the larger by the
   smaller. The least ratio is nearest, and a tie goes to the spare that's listed first.
5. A trial is mended whole or not at all. If a picture gets no spare, you see `not mended: no spare
   can replace kam`, the trial stays as planned, and its spares remain free.

**An early trial may take a spare that a later one needed.** Put the trials that matter most first, or
add spares.

mended.csv is comma-separated, and keeps your rows and columns in order, your own columns too. The
other results still describe the trials as you planned them, and report.html adds the lines above. To
see the mended trials' curves, run again with `--trials tmp/results/mended.csv`. With no `--spares`,
mended.csv is neither written nor removed, so `--out` can stay the same. With `--spares`, choose another
`--out`, since an input is never overwritten.

## Separators, empty rows and quotes
If just one of the four separators gives a header the columns that its table needs, that's the table's
separator. Otherwise it's guessed from the rows. The guess can be wrong, and can even pick a third
separator where two both give the needed columns, so put quotes around a heading that has separators
in it.

A blank line or a row of empty cells is skipped, wherever it stands and however many cells it has. It
still counts for the line numbers in messages, and has no say in the separator.

**Don't use `"` as a ditto mark.** It opens a quoted cell, which would swallow the rows below it. So a
quoted cell that runs over several lines is refused if it begins, spaces aside, with a line break,
comma, semicolon, tab or bar. To keep a real note like that, begin it with something else. A quote
with text after it, as in `" too`, isn't taken for a ditto mark. Its cell runs to the next quote, and
takes in any rows between them.

## The model
The network is in the family of TRACE and Shortlist, but isn't either of them.

1. **Cost.** After *n* sounds, a word's cost *c* is the least edit distance between those sounds and
   any beginning of the word. A missing or extra sound costs 1. A sound with other features costs 0.5,
   plus half the share of features that differ. Silence follows the last sound and counts as one more,
   and then the whole word is compared.
2. **Fit** is max(0, 1 − 2*c*/*n*) / (1 + `mismatch` × *c*). It starts at 0, moves evenly to its new
   value while each sound lasts (`--sound-ms`), and keeps its last value.
3. **Excitation** *E* is `excitation` × fit × (1 + `frequency-weight` × ln(1 + *f*) / ln(1 + *F*)),
   where *f* is the word's frequency and *F* is that of the most frequent word.
4. **Inhibition** *I* is `inhibition` × the sum, over all other words, of their squared activation
   times the share of this word's distinct sounds that they have too.
5. **Every 10 ms,** each activation *a* becomes (*a* + *E*) / (1 + *E* + `decay` + *I*). It starts at
   0, and is kept in millionths. The pictures have no effect on it.
6. **A word is recognized** when it has been at least `--lead` ahead of every other for `--hold-ms`.
   If none has been by `--silence-ms` after the spoken word's end, the trial is undecided.
7. **Looks** go to the pictures in proportion to exp(`focus` × *a*), `--look-delay-ms` later.

Words crowd one another in a very large list, so lower `--lead` if many trials stay undecided. On
four cores, 300 trials took 4 s and 100 MB with 40,000 made-up words, and 46 s and 730 MB with 400,000.
Mending 200 trials from 2,000 spares adds less than a tenth to the time with 40,000 words.

## What's proved, and what's tested
The proofs begin once a file has been split into cells, and end before the results are written out as
text. They take the network's activations as given: that those follow the model is only tested. They
don't rule out that a run stops with an error.

These things are proved for every input:

- **Reading.** If your sounds, words, trials and spares are accepted, none of their rows is skipped.
  Each sound has its row's symbol and is a vowel as the row says, each word has its row's spelling and
  sounds, and each trial has its row's words and roles. Each spare is its row's word, and none is listed
  twice. Reading the table of frequencies, and the features' values, is only tested.
- **Pronunciations.** A word has exactly the symbols that are written, in order. It's stressed on the
  first vowel after the mark, or on its first vowel if there's no mark. A pronunciation is refused
  exactly when it has an unknown symbol, no symbols, a second mark, a mark with no vowel after it,
  or, unless you give `--assume-first-stress`, two or more vowels and no mark.
- **Stress.** Unless you give that option, no word's stress is a guess: each has a mark, or at most
  one vowel.
- **Competitors.** Two words are called onset competitors, rhymes or homophones exactly when their
  sounds make them so, and a target's list of competitors has each of those once, and no others.
- **Curves.** A word has one activation at each step, from rest to the trial's end. Each reported
  curve is that of the word that it names, and all four pictures have one.
- **Recognition.** The word that's named has held the lead over every other word for the required
  time, and no word did so sooner. A trial is undecided only if none ever did. Nobody wins on a tie.
- **Spoilers.** A word is blamed for one of the four reasons exactly when that reason is true of it.
  So in a clean trial every picture is related as planned, and no unrelated one is recognized or goes
  above the tolerance. A clean trial may still be undecided, or be won by a planned competitor.
- **Mending.** In a trial that's called mended, just the spoiling pictures are replaced, each by one
  of your spares in the same role. That trial is clean when it's run with the same lists and settings.
  No replacement is in any planned trial, or in another mended one. Which spare is chosen, and that a
  trial is mended whenever the rules allow, are only tested.
- **Looks.** The shares are never negative, and add up to exactly 1. Each is less than 0.0001 from what
  step 7 gives in floating point. A more active picture never gets a smaller share, which rests on a
  check at run time (below).
- **Windows.** A trial gets figures exactly when its looks last to the window's end.
  - The figures are never negative, and add up to 100%.
  - Each figure is its picture's mean over the whole window, rounded down or up.
  - A more active picture never gets a smaller figure. Of two pictures that are equally active
    throughout, the earlier never gets the smaller one.
  - A mean that's over 0.0001 larger than another never gets the smaller figure.
  - The rounding is fair: a larger mean never gets the smaller figure, and moving 1% from one picture
    to another wouldn't bring them nearer to their means. This last point leaves out any picture that
    may have to trade, because its mean and another's go against the rule about activity.
- **Files.** Nothing on disk changes until the four inputs and any spares have been accepted. A result
  is only saved under a name that was found not to be any of them. That doesn't cover a file that you
  pipe in, or one that another program moves during the run. Apart from mended.csv, a result is only
  saved once what's under its name has passed the check of its first line. That check is only tested.

These are checked at run time, on every call:

- Every activation is between 0 and 1, and a trial's four pictures differ.
- In step 7, a larger activation never gives a smaller exp(`focus` × *a*).

These are only tested:

- The network follows steps 1 to 5. It's compared with a separate, plain version of them
  (src/model.tests) on generated words, which include symbols with the same features. It doesn't
  depend on the order of the word list, or on sounds that haven't arrived. Each step is as exact in a
  list of 1,801 words as in a short one. A target that's played with no rivals follows the same steps.
- Generated tables test how a file's separator is found and its cells are split, and that ditto marks
  are refused and empty rows skipped. Examples test that the features' values and the frequencies are
  read, and that valid tables are accepted.
- Each option changes the setting that it names, and no other.
- An earlier result is told from a file of your own. That's tried for each result, with 13 kinds of
  contents.
- A disk that fails at any point leaves each result whole, and the message is true of the folder.
- Generated trials test which words with no picture get a curve.
- The five rules for mending are compared with a plain version that reruns each changed trial
  (src/mending.tests), on experiments drawn from the demo's words. Generated lists test ties in frequency.
- mended.csv is read back and run on drawn experiments, and your own columns are read back on generated
  tables.
- Examples test that `--window` is read rightly, and only adds its own lines. Those lines, with their
  ties and a short trial's last time, are compared with the tables on drawn windows.
- The inputs are passed on to the predictions, and those are written out. All five tables are compared
  with the plain version on generated trials. The printed summary and report.html are tried on examples.

To check all of this, run `stet prove --thorough` and then `stet test --thorough --scripts`.
