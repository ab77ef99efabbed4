# Notes

## Open questions about the spec
- A ” after a digit stays "unless a “ is open on its line". Is an outer “ still open once an inner
  “ ” has closed? For now it is, so “他说“好”是在1984” gives 「他说「好」是在1984」, as it always has.
- The rule for single marks can pair a ‘ at the start of an English sentence with an apostrophe at its
  end: 他说：“‘No,’ said the boys’.” gives 他说：「『No,’ said the boys』.」. I take the rule as what rule 3
  now means for ‘ and ’, and README.md lists this as a limit. Is that acceptable?

## Rules that must always hold
1. My text is divided into words in the best way, and a phrase applies only where that division has
   it as a word.
2. A protected name never changes, wherever it appears, and nor does a quotation mark in it.
3. Text in other scripts never changes, and nor do its own apostrophes and quotation marks, as far as
   the rules below can tell them. A ‘ or ’ with foreign text on both sides never changes.
4. Without a vocabulary, I get back exactly as many characters as I put in.
5. Every guess, about a character or a replacement, is either marked or listed as settled, never
   both, and is settled only to one of its own choices. The vocabulary loses none of them, and a
   replacement that was no guess is neither marked nor settled.
6. If I delete phrases that I was told add nothing, no text, no mark and nothing settled changes,
   even a term's.
7. The vocabulary never joins a letter or digit to a word of another script, and never replaces a
   term that begins or ends inside one.
8. No decision changes a protected name, another script or the division. Without a vocabulary,
   decisions change only characters that were marked.
9. With no quotation style, no quotation mark changes. A style changes nothing but quotation marks,
   each into its one counterpart. Every mark, and all that's settled, keeps its places and choices.
10. A question shows or counts every guess in those texts that an answer to it would fit.

## Other rules
- No table converts punctuation. Only a quotation style does.
- An entry that would change another script is refused, such as “ → 「 or U盤 → 隨身碟. A term that's
  all Han may bring one in, as 文化衫 → T恤 does.
- Text isn't normalized. A variation selector counts as a character.
- A name is protected wherever its characters appear in the input, even inside a word or another
  name. No phrase or term applies if it would cover any of them. An empty name protects nothing.
- A table's lines may end in LF, CR LF, CR or any other line break that Unicode has.
- A character that has several rows gets the counterparts of them all, in order.
- A phrase may have several conversions, on one line or on several. The heaviest wins. Of equal ones
  the first is used, and the characters where they differ are marked.
- A phrase may be a single character, and may give a character a form that the character table lacks.
- Terms are applied from left to right, the longest first, and then the one that's listed first. A
  replacement isn't converted or replaced again.
- The letters and digits that a target keeps clear of are Unicode's letters and decimal digits that
  aren't Han, so kana, Hangul, Zhuyin and ２ count, but ② and _ don't. A combining accent or vowel sign
  counts too, so that é is a letter however it's encoded. A variation selector doesn't.
- If a term replaces a guessed character, the mark covers the whole replacement.
- Marks are in the input's order, and a term's mark comes before those of the characters in it.
- A term whose only target is itself is still marked in a tie, with that one choice.
- `marked` doesn't escape delimiters that were already in the text. `marks` is the exact record.
- If I edit the marks, `marked` shows those that overlap as one, and leaves out any that's empty.
- A decision made in code is refused if its part or its choice is empty, and for nothing else.
- A decision that's listed twice counts twice, so both positions are given, in the table's order.
- A decision doesn't say whether it's for a character or a term, so it may settle both in one place.
- If a character and a term have the same part in one place, each one's question counts the other.
- A term that's settled to its own spelling still counts as replaced, so no other term applies in it.
- A decision that was outranked, or that disagreed with its equals, settled nothing there.
- Only `[` and `]` are square brackets, in a line and in a context. White space is Unicode's.
- If a decision begins with a byte order mark, as a context at the start of a file may, its line
  begins with a space, so that it reads back even as a table's first line.
- Redundant phrases are judged against the converter's own names, vocabulary and decisions, and not
  against any that may be added later. Deleting them may change what `words` returns, and may reveal
  more.
- A boundary phrase converts the same on its own without its entry, before the vocabulary and after
  it, and with the same things settled, whichever of the redundant phrases are deleted too. Each is
  judged with the other boundary phrases in place, and in the converter's own quotation style.

### Quotation marks
- A style leaves every quotation mark in a replaced term, even one that came from the input, and even
  if the term is replaced with itself.
- A quotation mark is judged from its own line of the input, whatever terms are replaced. A doubtful
  one isn't reported.
- A quotation mark in a protected name neither opens nor closes a quotation, so every rule below skips
  it. The name's other characters count as foreign or Chinese, like any others.
- Han characters are Chinese, and so is full-width punctuation such as 。, ！ and 「, unless the line has
  kana and no Han. A line with a word of another script and nothing Chinese keeps all of its marks.
- In any other line, a ‘ or ’ has *foreign text* on a side if, going that way, a letter or digit of
  another script comes before anything Chinese. A full-width one, such as ９, counts as foreign.
  - With foreign text on neither side, it changes. With foreign text on both, it stays.
  - With foreign text on one side, it changes only as half of a pair, and not if that pair's ‘ stays.
  - To find the pairs, skip each ’ that has foreign text on both sides. A pair is then a ‘ and the
    next single mark on its line, if that's a ’.
- A “ or ” stays if it's in a curly pair, double or single, that holds nothing Chinese and has a space
  and then a word of another script just outside either end, as in He said “no”.
  - That pair is an opening mark and the next of its kind, if that's a closing one. A ‘ or ’ right
    between two letters or digits of another script, as in don’t, is skipped.
  - A word needs a letter, and any ASCII spaces, digits or punctuation on the way to it are skipped.
- A ” right after a digit also stays, unless a “ is open on its line. Each ” closes one “. The digits
  are Unicode's decimal ones, so ７ counts, but 七 doesn't.
