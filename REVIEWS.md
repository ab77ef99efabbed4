# Reviews

## 2027-01-09, of commit bd4a06e

### What was tried
All of it went through the public calls, from a caller that isn't committed.
- README.md's three examples, and odd tables: joined files, byte order marks, `#`, full-width digits,
  the largest weights and widths, and rare Han characters.
- 24,000 random sets of tables, with ties, terms, decisions and names. Deleting redundant phrases
  changed nothing, not even the order of choices. Each boundary phrase converted the same without its
  entry, and each worksheet agreed with `convert`.
- Two million characters with 100,000 phrases, 5,000 terms and some 20,000 decisions, whole and a line
  at a time. Also repeated entries, very long phrases, and lines of a million quotation marks. No call
  took over 4 s, and none panicked.
- About 120 sentences that mix scripts, and 1,832 real Chinese lines with quotation marks, from
  translated software messages.

Only the quotation styles gave wrong answers.

### Bugs
Each has `quotation_style: :corner` and empty tables. Nothing is marked in any of them, so an editor
who checks only the marks won't see it.

**1. An English apostrophe at the start of a word becomes 』.** Text in other scripts never changes
(SPEC.md), and nor do its apostrophes (NOTES.md, rule 3, which gives the ’90s as one). README.md's
Limits only owns up to one at the end of a word, which could be a closing mark. These can't be.

| Input | Right | It gave |
|-|-|-|
| 他说：“这首歌叫‘Summer of ’69’。” | 他说：「这首歌叫『Summer of ’69』。」 | 他说：「这首歌叫『Summer of 』69』。」 |
| 他说：“我爱‘Rock ’n’ Roll’。” | 他说：「我爱『Rock ’n’ Roll』。」 | 他说：「我爱『Rock 』n’ Roll’。」 |
| 他说：“’Tis the season.” | 他说：「’Tis the season.」 | 他说：「』Tis the season.」 |

**2. A quotation within a foreign sentence is changed.** README.md says that a style leaves the
quotation marks "in a foreign sentence", and so does rule 3. The first row is plain British
punctuation. With its comma inside the quotation, as ‘No,’ it's left alone.

| Input | Right | It gave |
|-|-|-|
| 他说：“‘No’, she said.” | 他说：「‘No’, she said.」 | 他说：「『No』, she said.」 |
| 他说：“She said ‘yes’, ‘no’, ‘maybe’.” | 他说：「She said ‘yes’, ‘no’, ‘maybe’.」 | 他说：「She said ‘yes’, 『no』, 『maybe』.」 |
| 他说：“It was a (‘big’) deal.” | 他说：「It was a (‘big’) deal.」 | 他说：「It was a (『big』) deal.」 |
| 他说：“Er sagte „nein“ und ging.” | 他说：「Er sagte „nein“ und ging.」 | 他说：「Er sagte „nein「 und ging.」 |

**3. A Chinese quotation isn't changed, or only its end is, if it begins with words like Guns N’ Roses.**
README.md says that Chinese text which quotes a foreign word is changed. NOTES.md says that such a ’
doesn't close a quotation that holds something Chinese, as the first row's does. With 乐队 moved to the
front of that quotation, the answer is right.

| Input | Right | It gave |
|-|-|-|
| 他说：“我喜欢‘Guns N’ Roses乐队’。” | 他说：「我喜欢『Guns N’ Roses乐队』。」 | 他说：「我喜欢‘Guns N’ Roses乐队』。」 |
| 他说：“我喜欢‘Dunkin’ Donuts’的咖啡。” | 他说：「我喜欢『Dunkin’ Donuts』的咖啡。」 | 他说：「我喜欢‘Dunkin’ Donuts’的咖啡。」 |

### For the owner to decide
These follow the rules as they're written, but could reach print, since none is marked. The style is
corner unless it says otherwise.
- **Chinese marks that are left.** 他说：“我按了‘OK’3次。” gives 他说：「我按了『OK’3次。」, since a ’ between a
  letter and a digit counts as an apostrophe. 找不到 makefile “all” stays, as a quoted foreign word does
  wherever a space parts it from another. About 30 of the 1,832 real lines kept a mark, mostly so. A
  speech from an earlier paragraph that ends 好，OK’ keeps its ’. The lines “OK!” and “OK……” stay.
- **Foreign marks that are changed.** ‘我读了James’的书’ gives 『我读了James』的书』. The advice to protect
  James’ mends that, but then ‘我叫James’ gives 『我叫James’. An English paragraph that's indented with
  ideographic spaces counts as Chinese, so there “Where are you going?” is changed. So is the pair in
  The word “道” means way. The curly style changes Korean's 「안녕」이라고 했다, and Japanese's 彼は「はい」と.
- **Seconds and inches.** 北纬39°54’26” gives 北纬39°54’26」, and 27”显示器 gives 27」显示器.
- **An answer may settle more than its question showed.** With `干 幹 乾 干`, the texts 干 and 干活 and a
  width of 2, the worksheet asks [干] and [干]活, with one place each. Answering only the first, with 乾,
  makes 乾活 of the second, and its question is gone. Any context that's cut short by a space or a line's
  end does this. It's listed in `settled`, but nothing warns the editor. Should the worksheet?
- **Joined files of decisions.** If the second file begins with a byte order mark, that becomes part of
  its first decision's context, which then doesn't fit. It's listed as unused, where the other three
  tables refuse the line.
