# Notes

## Open questions about the spec
- Should `redundant_phrases` allow for decisions that haven't been made yet? For now it judges by the
  converter's own, as it does for the vocabulary, so with no decisions its list is as before. But a
  later decision can make a deleted phrase matter. `头发 頭發 2` adds nothing beside `头 頭 2`, until
  `[发] 髮` brings in a term 髮型 that it would have kept out of 头发型. This takes a vocabulary, and a
  phrase with a guess inside it.

## Rules that must always hold
1. My text is divided into words in the best way, and a phrase applies only where that division has
   it as a word.
2. A protected name never changes, wherever it appears.
3. Text in other scripts never changes.
4. Without a vocabulary, I get back exactly as many characters as I put in.
5. Every guess, about a character or a replacement, is either marked or listed as settled, never
   both, and is settled only to one of its own choices. The vocabulary loses none of them, and a
   replacement that was no guess is neither marked nor settled.
6. If I delete phrases that I was told add nothing, no text, no mark and nothing settled changes,
   even a term's.
7. The vocabulary never joins a letter or digit to a word of another script, and never replaces a
   term that begins or ends inside one.
8. No decision changes a protected name, another script or the division. Without a vocabulary,
   decisions change only characters that were marked.

## Other rules
- Punctuation is never converted.
- An entry that would change another script is refused, such as “ → 「 or U盤 → 隨身碟. A term that's
  all Han may bring one in, as 文化衫 → T恤 does.
- Text isn't normalized. A variation selector counts as a character.
- A name is protected wherever its characters appear in the input, even inside a word or another
  name. No phrase or term applies if it would cover any of them. An empty name protects nothing.
- A table's lines may end in LF, CR LF, CR or any other line break that Unicode has.
- A character that has several rows gets the counterparts of them all, in order.
- A phrase may have several conversions, on one line or on several. The heaviest wins. Of equal ones
  the first is used, and the characters where they differ are marked.
- A phrase may be a single character, and may give a character a form that the character table lacks.
- Terms are applied from left to right, the longest first, and then the one that's listed first. A
  replacement isn't converted or replaced again.
- The letters and digits that a target keeps clear of are Unicode's letters and decimal digits that
  aren't Han, so kana, Hangul, Zhuyin and ２ count, but ② and _ don't. A combining accent or vowel sign
  counts too, so that é is a letter however it's encoded. A variation selector doesn't.
- If a term replaces a guessed character, the mark covers the whole replacement.
- Marks are in the input's order, and a term's mark comes before those of the characters in it.
- A term whose only target is itself is still marked in a tie, with that one choice.
- `marked` doesn't escape delimiters that were already in the text. `marks` is the exact record.
- If I edit the marks, `marked` shows those that overlap as one, and leaves out any that's empty.
- A decision made in code is refused if its part or its choice is empty, and for nothing else.
- A decision that's listed twice counts twice, so both positions are given, in the table's order.
- A decision doesn't say whether it's for a character or a term, so it may settle both in one place.
- A term that's settled to its own spelling still counts as replaced, so no other term applies in it.
- A decision that was outranked, or that disagreed with its equals, settled nothing there.
- Only `[` and `]` are square brackets, in a line and in a context. White space is Unicode's.
- If a decision begins with a byte order mark, as a context at the start of a file may, its line
  begins with a space, so that it reads back even as a table's first line.
- Redundant phrases are judged against the converter's own names, vocabulary and decisions. Deleting
  them may change what `words` returns, and may reveal more.
- A boundary phrase converts the same on its own without its entry, before the vocabulary and after
  it, and with the same things settled, whichever of the redundant phrases are deleted too. Each is
  judged with the other boundary phrases in place.
