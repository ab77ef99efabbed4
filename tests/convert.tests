// Converting by characters and phrases, and then by every layer at once.

import hanzi { Character, Converter, Mark, Phrase, Settled, Tables }
import ./samples { convert, sample, shown, term_mark }

test "a character with one counterpart, or in no table, isn't marked" {
  expect shown("中国") == "中國"
  expect shown("") == ""
}

test "a character with several counterparts gets the first, and a mark that lists them" {
  result = convert("a㓆干")
  expect result.text == "a𠗣幹"
  expect result.marks == [Mark { source_at: 2, start: 2, end: 3, choices: ['幹', '乾', '干'] }]
  expect result.marked("<u>", "</u>") == "a𠗣<u>幹</u>"
}

test "a guess is marked even if it leaves the character as it was" {
  expect shown("面面") == "[面][面]"
}

test "every guess is still shown after I sort the marks by how doubtful they are" {
  var result = convert("发干面")
  result.marks.sort_by(mark => -mark.choices.size)
  expect result.marked() == "[發][幹][面]"
}

test "a character's rows are merged, and a repeated counterpart is no doubt" {
  characters = [Character('发', "發"), Character('头', "頭頭"), Character('发', "髮發")]
  expect shown("头发", Tables { characters }) == "頭[發]"
}

test "a phrase settles the characters in it" {
  both = Converter(sample(phrases: "头发 頭髮\n发现 發現"))
  expect both.convert("发现头发，发").marked() == "發現頭髮，[發]"
}

test "a phrase doesn't apply where the division doesn't have it as a word" {
  both = Converter(sample(phrases: "头发 頭髮 5\n发现 發現 4\n回头 回頭 4"))
  expect both.words("回头发现") == ["回头", "发现"]
  expect both.convert("回头发现").marked() == "回頭發現"
  expect both.words("白头发现") == ["白", "头发", "现"]
  expect both.convert("白头发现").marked() == "白頭髮現"
}

test "a character is marked if equally good divisions disagree about it" {
  result = convert("头发现", sample(phrases: "头发 頭髮\n发现 發現"))
  expect result.marked() == "頭[髮]現"
  expect result.marks[0].choices == ['髮', '發']
}

test "equally good divisions that agree leave no mark" {
  both = Converter(sample(phrases: "出发 出發\n发现 發現"))
  expect both.convert("出发现").marked() == "出發現"
}

test "of two conversions of a phrase the heavier wins, and a tie is marked" {
  expect shown("下面", sample(phrases: "下面 下麵 5\n下面 下面 6")) == "下面"
  expect shown("下面", sample(phrases: "下面 下麵 5\n下面 下面 5")) == "下[麵]"
}

test "a phrase of one character settles it wherever it stands alone" {
  both = Converter(sample(phrases: "后 後\n皇后 皇后"))
  expect both.convert("皇后走后").marked() == "皇后走後"
}

test "other scripts, spaces and control characters come through as they were" {
  other = "\u{feff}Café e\u{301} “かな” 한글 👩‍🔬\r\n\t\u{0}１２３。"
  expect convert("{other}国{other}").text == "{other}國{other}"
  expect Converter(sample(phrases: "U盘 U盤")).words("U盘 ok") == ["U盘", " ", "o", "k"]
}

test "tables for the other direction work the same way" {
  characters = [Character('髮', "发"), Character('頭', "头"), Character('乾', "干乾")]
  back = Converter(Tables { characters, phrases: [Phrase("乾隆", "乾隆")] })
  expect back.convert("乾隆的頭髮乾了").marked() == "乾隆的头发[干]了"
}

test "every layer works at once" {
  full = Converter(Tables {
    characters: hanzi.parse_characters("内 內\n说 說\n干 幹 乾 干"),
    vocabulary: hanzi.parse_vocabulary("內存 記憶體\n程序 程式 程序"),
    protected_names: ["干宝"],
    decisions: hanzi.parse_decisions("法律[程序] 程序"),
    quotation_style: :corner,
  })

  text = "干宝说：“内存和法律程序干了”"
  result = full.convert(text)
  expect result.marked() == "干宝說：「記憶體和法律程序[幹]了」"
  expect result.marks == [Mark { source_at: 12, start: 13, end: 14, choices: ['幹', '乾', '干'] }]
  mark = term_mark(10, 11, 13, ["程式", "程序"])
  expect result.settled == [Settled { mark, choice: "程序", decisions: [0] }]
  expect full.worksheet([text], 1).questions.map(each => ("{each.passage}", each.other_guesses))
    == [("序[干]了", 0)]
}
