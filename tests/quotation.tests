// What a quotation style changes, and what it leaves.

import hanzi { BadLine, Conversion, Converter, Mark, Tables }

fn corner(vocabulary: Str = "", phrases: Str = "", decisions: Str = "") -> Tables {
  Tables {
    characters: hanzi.parse_characters("说 說\n干 幹 乾 干\n内 內"),
    phrases: hanzi.parse_phrases(phrases),
    vocabulary: hanzi.parse_vocabulary(vocabulary),
    decisions: hanzi.parse_decisions(decisions),
    quotation_style: :corner,
  }
}

fn shown(text: Str, tables: Tables = corner()) -> Text { Converter(tables).convert(text).marked() }

test "the corner style changes curly marks, which is no guess" {
  expect Converter(corner()).convert("他说：“她说‘好’。”")
    == Conversion { text: "他說：「她說『好』。」", marks: [], settled: [] }
  expect shown("他说：“她说‘好’。”", Tables { ..corner(), quotation_style: none })
    == "他說：“她說‘好’。”"
}

test "the curly style changes corner marks" {
  tables = Tables { characters: hanzi.parse_characters("說 说"), quotation_style: :curly }
  expect shown("他說：「她說『好』。」", tables) == "他说：“她说‘好’。”"
  expect shown("他說：“她說‘好’。”", tables) == "他说：“她说‘好’。”"
}

test "quotation marks needn't come in pairs" {
  expect shown("“好。") == "「好。" and shown("好。”") == "好。」"
  expect shown("’”“‘") == "』」「『" and shown("") == ""
}

test "other punctuation stays, and so does a mark that's already in the style" {
  text = each(
    "「好」、\"好\"、《好》",
    "『好』'好'\u{ff02}好\u{ff02}\u{301d}好\u{301e}﹁好﹂„好\u{201f}«好»",
  )
  expect shown(text) == text
}

test "marks, words and the worksheet have quotation marks as the input spells them" {
  converter = Converter(corner())
  result = converter.convert("“干了”")
  expect result.marked() == "「[幹]了」"
  expect result.marks == [Mark { source_at: 1, start: 1, end: 2, choices: ['幹', '乾', '干'] }]
  expect converter.words("“干了”") == ["“", "干", "了", "”"]
  expect converter.worksheet(["“干了”"], 1).questions.map(each => "{each.passage}") == ["“[干]了"]
}

test "a decision matches quotation marks as the input spells them" {
  result = Converter(corner(decisions: "“[干]了 乾")).convert("“干了”")
  expect result.marked() == "「乾了」" and result.settled.size == 1

  converter = Converter(corner(decisions: "「[干]了 乾"))
  expect converter.convert("“干了”").marked() == "「[幹]了」"
  expect converter.worksheet(["“干了”"], 1).unused.map(each => each.index) == [0]
}

test "quotation marks are changed around terms of any length" {
  result = Converter(corner("內存 記憶體\n程序 程式 程序")).convert("“内存”和“程序”")
  expect result.marked() == "「記憶體」和「[程式]」"
  expect result.marks.map(mark => (mark.source_at, mark.start, mark.end)) == [(6, 7, 9)]
  expect shown("“自行车”“自行车自行车”", corner("自行车 單車")) == "「單車」「單車單車」"
}

test "a replacement is written as the vocabulary spells it" {
  expect shown("说三通，说“好”", corner("三通 “三通”")) == "說“三通”，說「好」"
  expect shown("‘“内存”’", corner("“內存” “記憶體”")) == "『“記憶體”』"
  expect shown("“内存”", corner("「內存」 「記憶體」")) == "「內存」"
  expect shown("“三通”", corner("三通 三通 ‘三通’", decisions: "[三通] ‘三通’")) == "「‘三通’」"
}

test "a phrase matches quotation marks as the input spells them, and no entry may change one" {
  expect shown("说“干”", corner(phrases: "“干” “乾”")) == "說「乾」"
  expect shown("说“干”", corner(phrases: "「干」 「乾」")) == "說「[幹]」"
  expect hanzi.parse_characters("“ 「") fails BadLine { line_number: 1, .. }
  expect hanzi.parse_phrases("“干” 「乾」") fails BadLine { line_number: 1, .. }
  expect hanzi.parse_vocabulary("“乾” 「乾」") fails BadLine { line_number: 1, .. }
}

test "a protected name keeps its quotation marks" {
  tables = Tables { ..corner("內存 記憶體"), protected_names: ["“小李”飞刀", "干宝"] }
  expect shown("内存‘“小李”飞刀’说“干宝”", tables) == "記憶體『“小李”飞刀』說「干宝」"
}

test "an apostrophe stays, even inside a quotation" {
  expect shown("说“I don’t know”") == "說「I don’t know」"
  expect shown("说‘O’Brien’和‘Hawai‘i’") == "說『O’Brien』和‘Hawai‘i’"
  expect shown("说“cafe\u{301}’s 1990’s”") == "說「cafe\u{301}’s 1990’s」"
  expect shown("说“the boys’ books”，“the ’90s”，“Inc.’s”")
    == "說「the boys’ books」，「the ’90s」，「Inc.’s」"
  expect shown("‘说boys’ books’，‘说OK’ 好") == "『說boys’ books』，『說OK』 好"
  expect shown("‘好’，James’的书") == "『好』，James’的书"
}

test "a line in another script keeps all of its marks" {
  text = each("“Hello,” he said.", "‘Tis the boys’", "“OK!”", "“Привет”", "“はい。”")
  expect shown(text) == text
  for line_end in ["\n", "\r\n", "\r", "\u{2029}"] {
    expect shown(["“好”", text, "“好”"].join(line_end)) == ["「好」", text, "「好」"].join(line_end)
  }
}

test "a line with no Han is still Chinese if it has Chinese punctuation, or no word at all" {
  expect shown("“OK！”\n\u{3000}“OK”\n“……”\n“1984”") == "「OK！」\n\u{3000}「OK」\n「……」\n「1984」"
}

test "a quotation within a foreign sentence stays, in a Chinese line too" {
  expect shown("说：“She said ‘no’.”") == "說：「She said ‘no’.」"
  expect shown("说：“‘No,’ she said.”") == "說：「‘No,’ she said.」"
  expect shown("读《The “‘Best’” Book》") == "读《The “‘Best’” Book》"
  expect shown("说 rock ‘n’ roll") == "說 rock ‘n’ roll"
}

test "Chinese text may quote foreign words, and have them beside its quotations" {
  expect shown("说“OK”，说‘OK’") == "說「OK」，說『OK』"
  expect shown("“A”“B”, “C”三个") == "「A」「B」, 「C」三个"
  expect shown("“OK!”Tom说，用Word“Save”2次") == "「OK!」Tom說，用Word「Save」2次"
  expect shown("Tom “你好” Mary") == "Tom 「你好」 Mary"
  expect shown("Tom “OK！” 说") == "Tom 「OK！」 說"
  expect shown("1. “OK” 是好") == "1. 「OK」 是好"
  expect shown("“OK，走\n走，OK”\n好。’Tom说") == "「OK，走\n走，OK」\n好。’Tom說"
}

test "the curly style leaves corner marks only in a line of kana" {
  curly = Tables { quotation_style: :curly }
  expect shown("「OK」\nHe said 『no』\n「はい。」", curly) == "“OK”\nHe said ‘no’\n「はい。」"
  expect shown("彼は「はい」と", curly) == "彼は“はい”と"  // Kanji count as Chinese.
}

test "a phrase isn't listed apart if the term that it keeps out would keep a quotation mark" {
  tables = corner("“好 “好", "“好” “好”")
  expect shown("“好”", tables) == "「好」" and shown("“好”", corner("“好 “好")) == "“好」"
  expect Converter(tables).boundary_phrases().is_empty()
  expect Converter(tables).redundant_phrases().is_empty()
  expect Converter(Tables { ..tables, quotation_style: none }).boundary_phrases() == tables.phrases
}
