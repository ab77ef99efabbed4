import hanzi { Character, Converter, Mark, Phrase, Settled, Tables }
import ./samples

fn converter(phrases: List<Phrase>) -> Converter {
  Converter(Tables { characters: samples.characters(), phrases })
}

test "a character with one counterpart, or in no table, isn't marked" {
  expect converter([]).convert("中国").marked() == "中國"
  expect converter([]).convert("").marked() == ""
}

test "a character with several counterparts gets the first, and a mark that lists them" {
  result = converter([]).convert("a㓆干")
  expect result.text == "a𠗣幹"
  expect result.marks == [Mark { source_at: 2, start: 2, end: 3, choices: ['幹', '乾', '干'] }]
  expect result.marked("<u>", "</u>") == "a𠗣<u>幹</u>"
}

test "a guess is marked even if it leaves the character as it was" {
  expect converter([]).convert("面面").marked() == "[面][面]"
}

test "every guess is still shown after I sort the marks by how doubtful they are" {
  var result = converter([]).convert("发干面")
  result.marks.sort_by(mark => -mark.choices.size)
  expect result.marked() == "[發][幹][面]"
}

test "a character's rows are merged, and a repeated counterpart is no doubt" {
  characters = [Character('发', "發"), Character('头', "頭頭"), Character('发', "髮發")]
  expect Converter(Tables { characters }).convert("头发").marked() == "頭[發]"
}

test "a phrase settles the characters in it" {
  both = converter([Phrase("头发", "頭髮"), Phrase("发现", "發現")])
  expect both.convert("发现头发，发").marked() == "發現頭髮，[發]"
}

test "a phrase doesn't apply where the division doesn't have it as a word" {
  both =
    converter([Phrase("头发", "頭髮", 5), Phrase("发现", "發現", 4), Phrase("回头", "回頭", 4)])
  expect both.words("回头发现") == ["回头", "发现"]
  expect both.convert("回头发现").marked() == "回頭發現"
  expect both.words("白头发现") == ["白", "头发", "现"]
  expect both.convert("白头发现").marked() == "白頭髮現"
}

test "a character is marked if equally good divisions disagree about it" {
  result = converter([Phrase("头发", "頭髮"), Phrase("发现", "發現")]).convert("头发现")
  expect result.marked() == "頭[髮]現"
  expect result.marks[0].choices == ['髮', '發']
}

test "equally good divisions that agree leave no mark" {
  both = converter([Phrase("出发", "出發"), Phrase("发现", "發現")])
  expect both.convert("出发现").marked() == "出發現"
}

test "of two conversions of a phrase the heavier wins, and a tie is marked" {
  noodles = Phrase("下面", "下麵", 5)
  expect converter([noodles, Phrase("下面", "下面", 6)]).convert("下面").marked() == "下面"
  expect converter([noodles, Phrase("下面", "下面", 5)]).convert("下面").marked() == "下[麵]"
}

test "a phrase of one character settles it wherever it stands alone" {
  both = converter([Phrase("后", "後"), Phrase("皇后", "皇后")])
  expect both.convert("皇后走后").marked() == "皇后走後"
}

test "other scripts, spaces and control characters come through as they were" {
  other = "\u{feff}Café e\u{301} “かな” 한글 👩‍🔬\r\n\t\u{0}１２３。"
  expect converter([]).convert("{other}国{other}").text == "{other}國{other}"
  expect converter([Phrase("U盘", "U盤")]).words("U盘 ok") == ["U盘", " ", "o", "k"]
}

test "tables for the other direction work the same way" {
  characters = [Character('髮', "发"), Character('頭', "头"), Character('乾', "干乾")]
  back = Converter(Tables { characters, phrases: [Phrase("乾隆", "乾隆")] })
  expect back.convert("乾隆的頭髮乾了").marked() == "乾隆的头发[干]了"
}

test "every layer works at once" {
  full = Converter(Tables {
    characters: hanzi.parse_characters("内 內\n说 說\n干 幹 乾 干"),
    vocabulary: hanzi.parse_vocabulary("內存 記憶體\n程序 程式 程序"),
    protected_names: ["干宝"],
    decisions: hanzi.parse_decisions("法律[程序] 程序"),
    quotation_style: :corner,
  })

  text = "干宝说：“内存和法律程序干了”"
  result = full.convert(text)
  expect result.marked() == "干宝說：「記憶體和法律程序[幹]了」"
  expect result.marks == [Mark { source_at: 12, start: 13, end: 14, choices: ['幹', '乾', '干'] }]
  mark = Mark { source_at: 10, start: 11, end: 13, choices: [], term_choices: ["程式", "程序"] }
  expect result.settled == [Settled { mark, choice: "程序", decisions: [0] }]
  expect full.worksheet([text], 1).questions.map(each => ("{each.passage}", each.other_guesses))
    == [("序[干]了", 0)]
}
