# Notes

## Open questions
SPEC.md is a short brief. These are the choices that its owner is most likely to want another way.

- **Which network?** None is named. This one is in the family of TRACE and Shortlist, but isn't
  either of them, and its defaults weren't fitted to listeners' data.
- **What is a shared beginning?** The first two sounds, or all of a word that's shorter than that.
- **What is a rhyme?** The same sounds from the stressed vowel to the end. A word with no stress
  mark is stressed on its first vowel, even a schwa. So without a mark *bedrijf* doesn't rhyme with
  *vijf*, and a trial that pictures that as unrelated passes as clean. The alternative is to refuse a
  word with several vowels and no mark.
- **Does stress tell words apart?** It doesn't, so *kanon* and *canon* are homophones, and neither is
  recognized. The alternative is to treat a stressed vowel as another sound.
- **What spoils a trial?** A picture that isn't related to the target as planned, an "unrelated"
  picture that becomes active anyway, or a word with no picture that keeps the target from being
  recognized. Only relations to the target count, and not those among the other three pictures. So
  *muur* and *vuur* pass as two unrelated pictures. The alternative is to check all six pairs.
- **Should a faint word be blamed for an undecided trial?** One that stays within `--tolerance` never
  is, even a homophone, so with `--excitation 0.001 --lead 0.005` *hart* is undecided and not spoiled.
  The alternative is to ignore the tolerance for words with no picture, which names many more of them.

## Rules that must always hold
1. A word is recognized only after it has held the required lead over every other word for the
   required time, and then at once. If none does, the trial stays undecided.
2. A word is called an onset or a rhyme competitor exactly when its sounds make it one.
3. An unknown sound symbol is refused, and never skipped or guessed.
4. No trial passes as clean while one of its pictures competes in a way that I didn't plan.
5. The four pictures' shares of looks add up to 100%, and a more active picture never gets less.
6. The listener doesn't know a sound before it arrives, and the order of my word list changes no
   word's activation.
7. My input files are never overwritten, and input that's refused changes no earlier results.

## Other rules
- A word has one pronunciation. To try a variant, list it under another name, and it then competes.
- Homophones are separate words that compete, so their trials usually stay undecided.
- Every word in the pronunciation list needs a frequency, which may be 0. Words that only have a
  frequency are ignored. A word, sound or trial that's listed twice is refused.
- Words, symbols and features are case-sensitive, and column names and roles aren't. Spaces around a
  cell, quoted or not, and how Unicode stores an accent, make no difference.
- Two symbols may have the same features. They then excite words alike, but still count as different
  sounds for overlap, onsets and rhymes.
- Being a vowel counts as a feature. A feature that's empty for both sounds isn't compared.
- A word with no vowel rhymes with nothing.
- A trial's four pictures have to differ. It may have any mix of roles.
- The first recognition stands, even if it's the wrong word, and the curves go on to the trial's end.
  A planned competitor that wins or blocks the target doesn't count as spoiling the trial.
- Times are multiples of 10 ms. A sound lasts at most 1 s, and the other times are at most 10 s, since
  a trial keeps all of its steps in memory.
- Shares of looks have four decimal places. To add up to 1, equally active pictures may differ by 0.0001,
  in favor of the earlier one.
- Only the first fault in the input is reported. An empty line or row is skipped, but a line of just
  spaces is refused as a short row. A file that isn't UTF-8 counts as unreadable.
- A symbolic link inside the `--out` folder may not lead out of it, whether it names an input or a
  result.
- A run replaces the result files in its folder, each one whole. If it's stopped or can't save one
  of them, some may still be from the run before.
