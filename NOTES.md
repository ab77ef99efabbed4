# Notes

## Open questions about the spec
- **What does a weight mean?** Here it's a score, and the best division is the one whose words'
  weights add up to the most. It isn't a frequency.
- **What is an unsupported choice?** Here it's a character with several counterparts that no phrase
  settles, or one that equally good divisions convert differently. A Han character that's in no
  table is taken to be the same in both sets, and isn't marked, since published tables list only the
  characters that change.
- **When does a phrase add nothing?** Here, when removing it changes no text and no mark for any
  input. A phrase that converts just as its characters do may still keep a wrong phrase out, so that
  alone isn't enough.
- **Does the vocabulary respect word boundaries?** Here it does: a term replaces one or more whole
  words, so 內存 → 記憶體 leaves 海內/存/知己 alone.

## Rules that must always hold
1. My text is divided into words in the best way, and a phrase applies only where that division has
   it as a word.
2. A protected name never changes, wherever it appears.
3. Text in other scripts never changes.
4. Without a vocabulary, I get back exactly as many characters as I put in.
5. Every character that was a guess is marked.
6. If I delete phrases that I was told add nothing, no conversion changes.
