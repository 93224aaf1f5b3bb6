# Reviews

## 2027-01-09, of 5248a6e
I found two small bugs. Both refuse a good table with a misleading message. I saw no panic, lost input
or wrong prediction. The examples use README.md's first command, with the changes that they give.

### Bugs
1. **An empty row above the header gets the table refused.** A spreadsheet exports one when the table
   begins on its second row.
   - Input: `--trials` is demo/trials.csv with the line `,,,,,,,` put before its header.
   - Right answer: the demo's results. NOTES.md says "A row of empty cells is skipped, as is a line of
     nothing but spaces and tabs, even before the header." The same row below the header is skipped.
   - Seen: `there is no column called "trial"`, and exit code 1. The features, pronunciations and
     frequencies are refused in the same way, with semicolons too.
2. **Commas in one of my own columns can get a table with semicolons or tabs refused.**
   - Input: `--spares` is

         word;Bron (auteur, jaar, pagina)
         zon;Snodgrass, 1980, p. 12
         huis;Snodgrass, 1980, p. 13

   - Right answer: `Mended 2 of 3 spoiled trials`, as when that heading is just `Bron`. README.md
     allows semicolons, a comma needs no quotes between them, and the spares' other columns are ignored.
   - Seen: `there is no column called "word"`, and exit code 1. It's the same with tabs, and for a
     pronunciation list with such a column. A table of trials with semicolons, a heading `Duur, ms` and
     quoted cells of several lines got `line 2: an unquoted cell contains a quote`.

### For the owner to decide
Each of these is as README.md or NOTES.md says, or is left open there, but could hurt.

1. **Should a window's figures be rounded as by hand?** They're made to add up to 100%, and that often
   changes one: 173 of 432 lines, for the demo in 72 windows from 200 to 1400 ms. With `200-600`, *muur*
   and *vaas* both have a mean of 9.67%, and get 10% and 9%. A paper that quotes them shows a
   difference that the model doesn't predict. This is the open question in NOTES.md.
2. **May the more active picture get the smaller figure?** With the target *vinger*, the unrelated
   pictures *haas*, *klomp* and *sabel*, and `--window 300-700`, they get 4%, 4% and 3%. All three means
   are 3.62%, and *sabel* is the only one that's ever active. NOTES.md makes this an exception to rule 5.
   Ordinary rounding would give 4% to each.
3. **Should a trial be clean if its target is never recognized?** With `--lead 0.02 --hold-ms 50`, trial
   1 is `mistaken for kamer at 160 ms`, and `spoiled` is `no`, since *kamer* was planned. With
   `--lead 0.7`, trial 6 is undecided and clean, despite its homophone. To find the usable trials in
   recognition.csv, you have to look at `outcome` too.
4. **Should `1.500` be refused as a frequency between tabs or commas?** Between semicolons it is, as it
   may mean 1500. Otherwise it's read as 1.5, with no warning. As *kabel*'s frequency, it gives 450 ms,
   where `1500` gives 390 ms.
5. **Should a folder show that its files are from two runs?** I stopped a rerun with `--decay 0.1` while
   it was saving. That left the new activations.csv beside the old looks.csv and recognition.csv, and
   nothing there says so.

### What I tried
- 2,000 random experiments, with odd words, all four separators, quotes, accents and drawn settings,
  against a separate version of README.md's rules in Python. I compared the activations, outcomes,
  competitors, spoilers, replacements and window figures, and ran each mended.csv again. One was
  refused (bug 2), and the rest agreed.
- The ends of the options' ranges, malformed windows, odd frequencies and stress marks, and tables that
  are empty, doubled, cut short, in UTF-16 or have unnamed columns.
- Inputs that are also results, by name, through links and through standard input. Each is refused,
  unless it comes through a pipe: `cat tmp/results/mended.csv` into `--trials /dev/stdin`, with
  `--spares`, replaces that file. Two runs at once in one folder leave the results of just one.
- 10,000 trials (4 s), 200 trials with 40,000 words and 20,000 spares (2 s), 20 trials with 400,000 words
  (4 to 6 s), and the longest times.
- I checked report.html only for escaping, and didn't see it in a browser.

## 2027-01-09, of 47febe2
I looked where the review above didn't, and found no new bug. The code hasn't changed since, so its two
bugs and five questions still stand. The examples again use README.md's first command.

### For the owner to decide
Each of these is as README.md or NOTES.md says, or is left open there, but could hurt.

1. **Should a cell that swallows a whole row be refused?** In a hand-typed table, two ditto marks (`"`)
   are read as one quoted cell, with the rows between them inside it. That's correct CSV, but there's no
   warning, even between tabs, and the exit code is 0.
   - Add a column `note` to the trials, with `"` for trials 3 and 4 and nothing for the rest. The
     spoiled trial 4 then gets no results, and `--spares` says `Mended 1 of 2 spoiled trials`.
   - Do the same for *hart* and *hard* in the pronunciations. *Hard* drops out of the list, and trial 6
     goes from undecided and spoiled to `recognized at 470 ms` and clean.
2. **Should a run replace a file that it didn't write?** If the `--out` folder has your own eye-tracking
   data as looks.csv, as it might with `--out .`, the predictions replace it with no warning. Only the
   run's inputs are protected.
3. **May a spare sound like another picture in its trial?** Only its relation to the target counts. With
   the trial `1,konijn,koning,onset,trein,unrelated,hart,unrelated` and the spares *hard* and *huis*, it
   says `replace trein with hard`, so two of the four pictures have the same spoken name. *Glas* is
   likewise put beside *jas*.
4. **Should `NA` or a capital in the features get a warning?** Both count as values of their own. With
   `NA` in each empty cell, as R writes missing values, *kabel* is recognized at 440 ms, not 430. With
   `Labial` for just *b*, it's 420 ms. The column `vowel` does accept capitals.
5. **Should an input be readable through a link in the `--out` folder?** If `data` is a link to a shared
   folder, `--trials data/trials.csv --out .` gives `access is denied` and exit code 2, with advice to
   edit package.stet. Another `--out` works. A result that's a link is refused even if it stays in the
   folder, as report.html to v1/report.html does, and only after the tables have been replaced.

### What I tried
- report.html against the tables, in 150 runs with drawn trials and settings. All 8,203 curves agreed
  point for point, as did their colors in the legend, the time axes and the marks. This machine has no
  browser, so the page's layout still hasn't been seen.
- Tables as other programs write them. A byte-order mark, unnamed empty columns and SAMPA's `{`, `|` and
  `@` change nothing. These are refused at the right line: lone CRs, stray quotes, repeated headings,
  secondary stress, curly apostrophes, and no-break spaces between sounds.
- Two refusals that are close to the bugs above, and worth trying when those are fixed. A row of empty
  cells that's shorter than the header, such as `,,` in the trials, is refused for its length. Trials
  with a tab after every comma get `there is no column called "trial"`.
- An `--out` that's a file, a link, a dangling link or not UTF-8; a result that's a folder, a pipe or a
  hard link to an input; and a closed standard output. No input was lost.
- Mending with frequencies of -0, 5e-324 and the largest float, for the picture and for the spare.
- Costly settings, with 400,000 made-up words with compounds and endings: 20 trials with 6,300 sounds
  in the features (10 s) or 230,000 spoilers (8 s), and 8 with `--silence-ms 10000` (12 s, 2.3 GB).
