# Notes

## Rules that must always hold
These hold whatever the tables, the decisions and the quotation style are.

1. My text is divided into words in the best way, which no decision changes, and a phrase applies only
   where that division has it as a word.
2. A protected name never changes, wherever it appears, and nor does a quotation mark in it.
3. Text in another script never changes. Only its quotation marks and apostrophes can be in doubt, since
   Chinese has the same ones. Those stay as far as the rules below can tell whose they are, and a ‘ or ’
   with foreign text on both sides always stays.
4. Without a vocabulary, I get back exactly as many characters as I put in, and decisions change only
   characters that were marked.
5. Every guess, about a character or a replacement, is either marked or listed as settled, never
   both, and is settled only to one of its own choices. Nothing else is marked or settled.
6. If I delete phrases that I was told add nothing, no text, no mark and nothing settled changes,
   even a term's.
7. The vocabulary never joins a letter or digit to a word of another script, and never replaces a
   term that begins or ends inside one.
8. Only a style changes a quotation mark, each into its one counterpart, and it changes nothing else.
   Every mark, and all that's settled, keeps its places and choices.
9. A question shows or counts every guess in those texts that an answer to it would fit.

## Other rules
These are the ones that neither SPEC.md nor README.md gives.

### Tables
- Text isn't normalized. A variation selector counts as a character.
- A name is protected even inside another name. An empty name protects nothing.
- A table's lines may end in LF, CR LF, CR or any other line break that Unicode has.
- A character that has several rows gets the counterparts of them all, in order.
- A phrase may have several conversions, and a term several targets, on one line or on several.
- A phrase may be a single character, and may give a character a form that the character table lacks.

### Terms and marks
- A replacement isn't converted or replaced again.
- A target keeps clear of the replacement just before it too. A phrase applies even inside a foreign word.
- The letters and digits that a target keeps clear of are Unicode's letters and decimal digits that
  aren't Han, so kana, Hangul, Zhuyin and ２ count, but ② and _ don't. A combining accent or vowel sign
  counts too, so that é is a letter however it's encoded. A variation selector doesn't.
- Marks are in the input's order, and a term's mark comes before those of the characters in it.
- A term's choices are its targets as they're listed, and in a tie then the term itself, unless it's
  among them. So a term whose only target is itself is still marked in a tie, with that one choice.
- `marked` doesn't escape delimiters that were already in the text. `marks` is the exact record.
- If I edit the marks, `marked` leaves out any that's empty.

### Decisions
- A decision that's listed twice counts twice, so both positions are given, in the table's order.
- One decision may settle both a character and a term that have the same part in one place. While
  they're open, each one's question counts the other.
- A term that's settled to its own spelling still counts as replaced, so no other term applies in it.
- Only `[` and `]` are square brackets, in a line and in a context. White space is Unicode's.
- If a decision begins with a byte order mark, as a context at the start of a file may, its line
  begins with a space, so that it reads back even as a table's first line.

### Phrases that add nothing
- Deleting redundant phrases may change what `words` returns, and may reveal more.
- A boundary phrase converts the same on its own without its entry, before the vocabulary and after
  it, and with the same things settled, whichever of the redundant phrases are deleted too. Each is
  judged with the other boundary phrases in place, and in the converter's own quotation style.

### Quotation marks
- A term keeps its quotation marks from a style even if they came from the input, and even if it's
  replaced with itself.
- A quotation mark is judged from its own line of the input, whatever terms are replaced.
- One in a protected name neither opens nor closes a quotation, so every rule below skips it. The
  name's other characters count as foreign or Chinese, like any others.
- Han characters are Chinese, and so are full-width ones such as 。, 「 and ９, unless the line has kana
  and no Han. A line with a word of another script and nothing Chinese keeps all of its quotation marks,
  and the rules below are for any other line.
- A ‘ or ’ has *foreign text* on a side if, going that way, a letter or digit of another script comes
  before anything Chinese. A full-width one, such as ９, counts as foreign here alone.
  - With foreign text on neither side, it changes.
  - With foreign text on one side, it changes only as half of a pair, and not if that pair's ‘ stays.
    So 中国’99 stays, and ‘Summer of ’69’。 gives 『Summer of ’69』。
  - To find the pairs, skip each ’ that has foreign text on both sides. A pair is then a ‘ and the
    next ‘ or ’ on its line, if that's a ’.
- A “ or ” stays if it's in a curly pair, double or single, that holds nothing Chinese and has a space
  and then a word of another script just outside either end, as in He said “no”.
  - That pair is an opening quotation mark and the next of its kind, if that's a closing one. A ‘ or ’
    right between two letters or digits of another script, as in don’t, is skipped.
  - A word needs a letter, and any ASCII spaces, digits or punctuation on the way to it are skipped.
- A ” right after a digit also stays, unless a “ is open on its line. Each ” closes one “, so an outer
  “ is still open once an inner pair has closed. The digits are Unicode's decimal ones, so ７ counts, but
  七 doesn't.
