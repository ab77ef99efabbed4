// The examples under Limits in README.md.

import hanzi { BadEntry, Conversion, Converter, Tables, Term }
import ./samples { sample, shown }

test "a name is protected across two words, and isn't marked" {
  expect shown("国王发现", sample(names: ["王发"])) == "國王发現"
}

test "Japanese kanji count as Chinese" { expect shown("この国") == "この國" }

test "a variation selector doesn't protect its character" {
  expect shown("国\u{e0100}") == "國\u{e0100}"
  expect shown("内存\u{e0100}", sample(vocabulary: "內存 記憶體")) == "記憶體\u{e0100}"
}

test "a target that holds a space has to be made in code" {
  expect shown("可樂", sample(vocabulary: "可樂 Coca Cola")) == "[Coca]"
  expect shown("可樂", Tables { vocabulary: [Term("可樂", "Coca Cola")] }) == "Coca Cola"
}

test "a term may not move another script away from its end" {
  expect Term("K歌", "唱K") fails BadEntry { reason: :changes_other_script, .. }
}

test "whose a quotation mark is can only be judged from its line" {
  converter = Converter(Tables { quotation_style: :corner })
  expect converter.convert("“OK!”\n“OK！”").text == "“OK!”\n「OK！」"
  expect converter.convert("‘OK，走吧。").text == "‘OK，走吧。"
  expect converter.convert("我按了‘OK’3次").text == "我按了‘OK’3次"
  expect converter.convert("‘我读了James’的书’").text == "『我读了James』的书』"
  expect converter.convert("他说：“‘No,’ said the boys’.”").text
    == "他说：「『No,’ said the boys』.」"
  expect converter.convert("“那是\n在1984”\n“买27”的”").text == "「那是\n在1984”\n「买27」的」"
  expect converter.convert("The word “道” means way").text == "The word 「道」 means way"
  named = Converter(Tables { quotation_style: :corner, protected_names: ["James’"] })
  expect named.convert("‘我读了James’的书’").text == "『我读了James’的书』"
}

test "double quotation marks in foreign text on a Chinese line can be changed" {
  converter = Converter(Tables { quotation_style: :corner })
  expect converter.convert("他说：“Er sagte „nein“ und ging.”").text
    == "他说：「Er sagte „nein「 und ging.」"
  expect converter.convert("例句：She said “yes”, “no”.").text == "例句：She said “yes”, 「no」."
}

test "a quotation that runs over a line's end may be half changed" {
  converter = Converter(Tables { quotation_style: :corner })
  expect converter.convert("他说：“请打开\nsetup.exe”").text == "他说：「请打开\nsetup.exe”"
}

test "Chinese punctuation means nothing in a table" {
  vocabulary = hanzi.parse_vocabulary("程序 程式、程序\n內存 ＃待定")
  converter = Converter(Tables { vocabulary })
  expect converter.convert("程序") == Conversion { text: "程式、程序", marks: [] }
  expect converter.convert("內存") == Conversion { text: "＃待定", marks: [] }
}

test "a byte order mark between two joined files leaves the decision after it unused" {
  converter = Converter(Tables {
    characters: hanzi.parse_characters("只 只 隻\n干 幹 乾 干"),
    decisions: hanzi.parse_decisions("[只] 隻\n\u{feff}[干] 乾"),
  })

  expect converter.convert("一只干").marked() == "一隻[幹]"
  expect converter.worksheet(["一只干"], 1).unused.map(each => each.index) == [1]
}

test "a question is asked again if decisions with more context than its answer disagree" {
  converter = Converter(Tables {
    characters: hanzi.parse_characters("干 幹 乾 干"),
    decisions: hanzi.parse_decisions("头发[干]了 乾\n头发[干]了 幹\n发[干]了 乾"),
  })

  expect converter.convert("头发干了").marked() == "头发[幹]了"
  sheet = converter.worksheet(["头发干了"], 1)
  expect sheet.questions.map(question => "{question.passage}") == ["发[干]了"]
  expect sheet.unused.map(each => each.index) == [0, 1, 2]
}
