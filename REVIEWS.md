# Reviews

## 2027-01-09, of commit bd4a06e

### What was tried
All of it went through the public calls, from a caller that isn't committed.
- README.md's three examples, and odd tables: joined files, byte order marks, `#`, full-width digits,
  the largest weights and widths, and rare Han characters.
- 24,000 random sets of tables, with ties, terms, decisions and names. Deleting redundant phrases
  changed nothing, not even the order of choices. Each boundary phrase converted the same without its
  entry, and each worksheet agreed with `convert`.
- Two million characters with 100,000 phrases, 5,000 terms and some 20,000 decisions, whole and a line
  at a time. Also repeated entries, very long phrases, and lines of a million quotation marks. No call
  took over 4 s, and none panicked.
- About 120 sentences that mix scripts, and 1,832 real Chinese lines with quotation marks, from
  translated software messages.

Only the quotation styles gave wrong answers.

### Bugs
Each has `quotation_style: :corner` and empty tables. Nothing is marked in any of them, so an editor
who checks only the marks won't see it.

**1. An English apostrophe at the start of a word becomes 』.** Text in other scripts never changes
(SPEC.md), and nor do its apostrophes (NOTES.md, rule 3, which gives the ’90s as one). README.md's
Limits only owns up to one at the end of a word, which could be a closing mark. These can't be.

| Input | Right | It gave |
|-|-|-|
| 他说：“这首歌叫‘Summer of ’69’。” | 他说：「这首歌叫『Summer of ’69』。」 | 他说：「这首歌叫『Summer of 』69』。」 |
| 他说：“我爱‘Rock ’n’ Roll’。” | 他说：「我爱『Rock ’n’ Roll』。」 | 他说：「我爱『Rock 』n’ Roll’。」 |
| 他说：“’Tis the season.” | 他说：「’Tis the season.」 | 他说：「』Tis the season.」 |

**2. A quotation within a foreign sentence is changed.** README.md says that a style leaves the
quotation marks "in a foreign sentence", and so does rule 3. The first row is plain British
punctuation. With its comma inside the quotation, as ‘No,’ it's left alone.

| Input | Right | It gave |
|-|-|-|
| 他说：“‘No’, she said.” | 他说：「‘No’, she said.」 | 他说：「『No』, she said.」 |
| 他说：“She said ‘yes’, ‘no’, ‘maybe’.” | 他说：「She said ‘yes’, ‘no’, ‘maybe’.」 | 他说：「She said ‘yes’, 『no』, 『maybe』.」 |
| 他说：“It was a (‘big’) deal.” | 他说：「It was a (‘big’) deal.」 | 他说：「It was a (『big』) deal.」 |
| 他说：“Er sagte „nein“ und ging.” | 他说：「Er sagte „nein“ und ging.」 | 他说：「Er sagte „nein「 und ging.」 |

**3. A Chinese quotation isn't changed, or only its end is, if it begins with words like Guns N’ Roses.**
README.md says that Chinese text which quotes a foreign word is changed. NOTES.md says that such a ’
doesn't close a quotation that holds something Chinese, as the first row's does. With 乐队 moved to the
front of that quotation, the answer is right.

| Input | Right | It gave |
|-|-|-|
| 他说：“我喜欢‘Guns N’ Roses乐队’。” | 他说：「我喜欢『Guns N’ Roses乐队』。」 | 他说：「我喜欢‘Guns N’ Roses乐队』。」 |
| 他说：“我喜欢‘Dunkin’ Donuts’的咖啡。” | 他说：「我喜欢『Dunkin’ Donuts』的咖啡。」 | 他说：「我喜欢‘Dunkin’ Donuts’的咖啡。」 |

### For the owner to decide
These follow the rules as they're written, but could reach print, since none is marked. The style is
corner unless it says otherwise.
- **Chinese marks that are left.** 他说：“我按了‘OK’3次。” gives 他说：「我按了『OK’3次。」, since a ’ between a
  letter and a digit counts as an apostrophe. 找不到 makefile “all” stays, as a quoted foreign word does
  wherever a space parts it from another. About 30 of the 1,832 real lines kept a mark, mostly so. A
  speech from an earlier paragraph that ends 好，OK’ keeps its ’. The lines “OK!” and “OK……” stay.
- **Foreign marks that are changed.** ‘我读了James’的书’ gives 『我读了James』的书』. The advice to protect
  James’ mends that, but then ‘我叫James’ gives 『我叫James’. An English paragraph that's indented with
  ideographic spaces counts as Chinese, so there “Where are you going?” is changed. So is the pair in
  The word “道” means way. The curly style changes Korean's 「안녕」이라고 했다, and Japanese's 彼は「はい」と.
- **Seconds and inches.** 北纬39°54’26” gives 北纬39°54’26」, and 27”显示器 gives 27」显示器.
- **An answer may settle more than its question showed.** With `干 幹 乾 干`, the texts 干 and 干活 and a
  width of 2, the worksheet asks [干] and [干]活, with one place each. Answering only the first, with 乾,
  makes 乾活 of the second, and its question is gone. Any context that's cut short by a space or a line's
  end does this. It's listed in `settled`, but nothing warns the editor. Should the worksheet?
- **Joined files of decisions.** If the second file begins with a byte order mark, that becomes part of
  its first decision's context, which then doesn't fit. It's listed as unused, where the other three
  tables refuse the line.

## 2027-01-09, a second review, of commit 0c8b7a7
The code is the same as above, so those three bugs are still there, and aren't repeated here.

### What was tried
- Adding the package to a new project. There `stet prove deps` and `stet release` pass, and every call
  below was made from that project.
- 20,000 random sets of tables against a new model that shares no code with the package, with rare Han
  characters, accents and digits. Every text, word, mark, settled item and worksheet agreed, in order.
  Each boundary phrase converted the same without its entry, with every subset of the redundant
  phrases deleted.
- Real tables, made from ICU's, in both directions, on 1.4 million characters of translated software
  messages. One round of answers settled every mark, and left no decision unused. Deleting the
  redundant phrases changed nothing.
- Every Unicode character as a question's context. Each answer was written, read back and applied.
- Thousands of copies of one name, phrase, term, character or decision, and very wide worksheets. No
  call took over 3 s. The most memory was 2.3 GB, for a name listed 10,000 times and used as often.
- About 140 more lines that mix scripts, some with a protected name that holds an apostrophe.

Again, only the corner style gave wrong answers.

### Bugs
Each has `quotation_style: :corner`, and empty tables unless it gives a name. None is marked.

**4. In a single Chinese quotation, ’s after a full stop or a sign becomes 』s.** It's an English
apostrophe, so it never changes (NOTES.md, rule 3). Outside such a quotation it's kept. If the
quotation ends in English, its real closing mark is then left.

| Input | Right | It gave |
|-|-|-|
| 他说：“‘这是Apple Inc.’s新产品’。” | 他说：「『这是Apple Inc.’s新产品』。」 | 他说：「『这是Apple Inc.』s新产品』。」 |
| 他说：“‘这是the U.S.’s policy’。” | 他说：「『这是the U.S.’s policy』。」 | 他说：「『这是the U.S.』s policy’。」 |
| 他说：“‘我用C++’s STL’。” | 他说：「『我用C++’s STL』。」 | 他说：「『我用C++』s STL’。」 |

**5. A ‘ that begins a word of a foreign name becomes 『.** Romanized Arabic is spelled so, and Chinese
books give it in brackets after a name. Text in other scripts never changes (SPEC.md). The first row's
‘ is between two Latin words, and nothing closes it.

| Input | Right | It gave |
|-|-|-|
| 伊本·阿拉比（Ibn ‘Arabi）是哲学家。 | The same | 伊本·阿拉比（Ibn 『Arabi）是哲学家。 |
| 阿里（‘Ali）是第四任哈里发。 | The same | 阿里（『Ali）是第四任哈里发。 |

**6. A foreign quotation is changed if it holds another with the same marks.** Each of these is a curly
pair that holds nothing Chinese and follows a foreign word and a space, which NOTES.md says is left.
With "rock and roll", the first row is right.

| Input | Right | It gave |
|-|-|-|
| 他说：“He said ‘rock ‘n’ roll is good’.” | 他说：「He said ‘rock ‘n’ roll is good’.」 | 他说：「He said 『rock ‘n’ roll is good’.」 |
| 他说：“She said ‘it was “a ‘big’ deal” to me’.” | 他说：「She said ‘it was “a ‘big’ deal” to me’.」 | 他说：「She said 『it was “a ‘big’ deal” to me’.」 |

**7. Protecting a name with an apostrophe, as README.md advises, keeps the name but spoils another mark.**
A Chinese closing mark is left, or an English apostrophe is changed. Each line is right if the name has
no apostrophe. So protecting the name isn't a safe way around bugs 4 and 5.

| Name | Input | Right | It gave |
|-|-|-|-|
| James’ | ‘我读了James’的blog’ | 『我读了James’的blog』 | 『我读了James’的blog’ |
| Apple Inc.’s | 他说：“‘这是Apple Inc.’s iPhone’。” | 他说：「『这是Apple Inc.’s iPhone』。」 | 他说：「『这是Apple Inc.’s iPhone’。」 |
| ‘Ali | 阿里（‘Ali）说：“It is the boys’.” | 阿里（‘Ali）说：「It is the boys’.」 | 阿里（‘Ali）说：「It is the boys』.」 |

Whoever fixes bugs 1 and 2 should also try these. Chinese shortens years as English does, and
中国’99昆明世博会 gives 中国』99昆明世博会. With a no-break space after "said", 他说：“He said ‘no’.” gives
他说：「He said 『no』.」.

### For the owner to decide
These follow the rules as they're written. The style is corner.
- **Should a doubtful quotation mark be reported?** All seven bugs, and the next three items, come from
  guessing whose a mark is. Mending each rule will leave other cases, and editors are shown none of them.
- **A quotation that runs over a line's end may be half changed,** as in verse or wrapped text. The lines
  他说：“请打开 and README.md” give 「 and keep ”. The lines He said, “It was in and 1984.” keep “ and give 」.
- **Chinese marks that are left.** Markup counts as foreign words, so the line `<p>“……”</p>` stays,
  though “……” is changed. So does the first pair in 他说：“Hello.” Tom回答：“你好。”. And
  他说：“这叫‘卡拉OK’ KTV里都有。” gives 他说：「这叫『卡拉OK’ KTV里都有。」.
- **Primes.** DNA从5’端向3’端合成 gives DNA从5』端向3』端合成, and 导数是f’’(x) gives 导数是f’』(x).
- **Chinese punctuation in a vocabulary goes into the text, unmarked.** `程序 程式、程序` makes 程式、程序 of
  every 程序, and `內存 ＃待定`, with a full-width ＃, makes ＃待定 of every 內存. Should those lines be refused?
- **A question that no answer settles.** With `头发[干]了 乾` and `头发[干]了 幹`, the worksheet at width 1
  asks 发[干]了. Its answer is outranked by those two, so it's asked again in every round. All three are
  listed as unused, but nothing says which disagree.
