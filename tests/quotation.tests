// What a quotation style changes, and how it works with the tables. Whose a quotation mark is has
// its own file, whose_quotes.tests.

import hanzi { BadLine, Conversion, Converter, Mark, Tables }
import random
import ./samples { convert, sample, shown }
import ./worlds { World, decided_sample, quotation_marks }

test "the corner style changes curly marks, which is no guess" {
  expect convert("他说：“她说‘好’。”", sample(style: :corner))
    == Conversion { text: "他說：「她說『好』。」", marks: [], settled: [] }
  expect shown("他说：“她说‘好’。”", sample()) == "他說：“她說‘好’。”"
}

test "the curly style changes corner marks" {
  tables = Tables { characters: hanzi.parse_characters("說 说"), quotation_style: :curly }
  expect shown("他說：「她說『好』。」", tables) == "他说：“她说‘好’。”"
  expect shown("他說：“她說‘好’。”", tables) == "他说：“她说‘好’。”"
}

test "quotation marks needn't come in pairs" {
  expect shown("“好。", sample(style: :corner)) == "「好。"
    and shown("好。”", sample(style: :corner)) == "好。」"
  expect shown("’”“‘", sample(style: :corner)) == "』」「『"
    and shown("", sample(style: :corner)) == ""
}

test "other punctuation stays, and so does a mark that's already in the style" {
  text = each(
    "「好」、\"好\"、《好》",
    "『好』'好'\u{ff02}好\u{ff02}\u{301d}好\u{301e}﹁好﹂„好\u{201f}«好»",
  )
  expect shown(text, sample(style: :corner)) == text
}

test "marks, words and the worksheet have quotation marks as the input spells them" {
  converter = Converter(sample(style: :corner))
  result = converter.convert("“干了”")
  expect result.marked() == "「[幹]了」"
  expect result.marks == [Mark { source_at: 1, start: 1, end: 2, choices: ['幹', '乾', '干'] }]
  expect converter.words("“干了”") == ["“", "干", "了", "”"]
  expect converter.worksheet(["“干了”"], 1).questions.map(each => "{each.passage}") == ["“[干]了"]
}

test "a decision matches quotation marks as the input spells them" {
  result = convert("“干了”", sample(decisions: "“[干]了 乾", style: :corner))
  expect result.marked() == "「乾了」" and result.settled.size == 1

  converter = Converter(sample(decisions: "「[干]了 乾", style: :corner))
  expect converter.convert("“干了”").marked() == "「[幹]了」"
  expect converter.worksheet(["“干了”"], 1).unused.map(each => each.index) == [0]
}

test "quotation marks are changed around terms of any length" {
  result =
    convert("“内存”和“程序”", sample(vocabulary: "內存 記憶體\n程序 程式 程序", style: :corner))
  expect result.marked() == "「記憶體」和「[程式]」"
  expect result.marks.map(mark => (mark.source_at, mark.start, mark.end)) == [(6, 7, 9)]
  expect shown("“自行车”“自行车自行车”", sample(vocabulary: "自行车 單車", style: :corner))
    == "「單車」「單車單車」"
}

test "a replacement is written as the vocabulary spells it" {
  expect shown("说三通，说“好”", sample(vocabulary: "三通 “三通”", style: :corner))
    == "說“三通”，說「好」"
  expect shown("‘“内存”’", sample(vocabulary: "“內存” “記憶體”", style: :corner)) == "『“記憶體”』"
  expect shown("“内存”", sample(vocabulary: "「內存」 「記憶體」", style: :corner)) == "「內存」"
  expect shown(
    "“三通”",
    sample(vocabulary: "三通 三通 ‘三通’", decisions: "[三通] ‘三通’", style: :corner),
  ) == "「‘三通’」"
}

test "a phrase matches quotation marks as the input spells them, and no entry may change one" {
  expect shown("说“干”", sample(phrases: "“干” “乾”", style: :corner)) == "說「乾」"
  expect shown("说“干”", sample(phrases: "「干」 「乾」", style: :corner)) == "說「[幹]」"
  expect hanzi.parse_characters("“ 「") fails BadLine { line_number: 1, .. }
  expect hanzi.parse_phrases("“干” 「乾」") fails BadLine { line_number: 1, .. }
  expect hanzi.parse_vocabulary("“乾” 「乾」") fails BadLine { line_number: 1, .. }
}

test "a protected name keeps its quotation marks" {
  tables = sample(vocabulary: "內存 記憶體", names: ["“小李”飞刀", "干宝"], style: :corner)
  expect shown("内存‘“小李”飞刀’说“干宝”", tables) == "記憶體『“小李”飞刀』說「干宝」"
}

test "a phrase isn't listed apart if the term that it keeps out would keep a quotation mark" {
  tables = sample(phrases: "“好” “好”", vocabulary: "“好 “好", style: :corner)
  expect shown("“好”", tables) == "「好」"
    and shown("“好”", sample(vocabulary: "“好 “好", style: :corner)) == "“好」"
  expect Converter(tables).boundary_phrases().is_empty()
  expect Converter(tables).redundant_phrases().is_empty()
  expect Converter(Tables { ..tables, quotation_style: none }).boundary_phrases() == tables.phrases
}

fn quoted_sample(edit rng: random.Rng) -> (World, Text) {
  (decided, text) = decided_sample(edit rng)
  (world, quoted) = decided.quoting(edit rng, text.char_list())
  (world, Text.from_chars(quoted))
}

test "a style changes only quotation marks, and no name, mark, word or question" (seed: u64) {
  var rng = random.new(seed)
  for _ in 0..10 {
    (world, input) = quoted_sample(edit rng)
    (styled, plain) = (world.converter(), World { ..world, style: none }.converter())
    (result, before) = (styled.convert(input), plain.convert(input))
    (chars, old_chars) = (result.text.char_list(), before.text.char_list())
    expect chars.size == old_chars.size
    for at, char in chars {
      change = if world.style == :corner { (old_chars[at], char) } else { (char, old_chars[at]) }
      expect char == old_chars[at] or quotation_marks.has(change)
    }

    for name in world.names.map(each => Text.from_chars(each)) {
      expect result.text.count(name) >= input.count(name)
    }

    expect result.marks == before.marks and result.settled == before.settled
    expect styled.words(input) == plain.words(input)
    expect styled.worksheet([input], 2) == plain.worksheet([input], 2)
    expect styled.redundant_phrases() == plain.redundant_phrases()
  }
}

test "a text in a style is the same whether it's converted whole or a line at a time" (seed: u64) {
  var rng = random.new(seed)
  for _ in 0..10 {
    (world, input) = quoted_sample(edit rng)
    converter = world.converter()
    expect input.split('\n').map(line => converter.convert(line).text).join("\n")
      == converter.convert(input).text
  }
}
