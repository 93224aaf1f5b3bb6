# Notes

## Open questions
SPEC.md is a short brief. These are the choices that its owner is most likely to want another way.

- **Which network?** None is named. This one is in the family of TRACE and Shortlist, but isn't
  either of them, and its defaults weren't fitted to listeners' data.
- **What is a shared beginning?** The first two sounds, or all of a word that's shorter than that.
- **What is a rhyme?** The same sounds from the stressed vowel to the end. A word with no stress
  mark is stressed on its first vowel.
- **What spoils a trial?** A picture that isn't related to the target as planned, an "unrelated"
  picture that becomes active anyway, or a word with no picture that keeps the target from being
  recognized. Only relations to the target count, and not those among the other three pictures.

## Rules that must always hold
1. A word is recognized only after it has held the required lead over every other word for the
   required time, and then at once. If none does, the trial stays undecided.
2. A word is called an onset or a rhyme competitor exactly when its sounds make it one.
3. An unknown sound symbol is refused, and never skipped or guessed.
4. No trial passes as clean while one of its pictures competes in a way that I didn't plan.
5. The four pictures' shares of looks add up to 100%, and a more active picture never gets less.
6. The listener doesn't know a sound before it arrives, and the order of my word list changes no
   word's activation.
7. My input files are never overwritten, and input that's refused changes no earlier results.
