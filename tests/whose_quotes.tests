// Which quotation marks a style takes for Chinese, and which it leaves to another script.

import hanzi { Converter, Tables }
import random
import ./samples { convert, shown }
import ./worlds { quotation_marks, random_dialogue }

// The text in the corner style, with no character converted.
fn styled(text: Str, protected_names: List<Text> = []) -> Text {
  result = convert(text, Tables { protected_names, quotation_style: :corner })
  expect result.marks.is_empty() and result.settled.is_empty()
  result.text
}

test "a line in another script keeps all of its marks" {
  text = each("“Hello,” he said.", "‘Tis the boys’", "“OK!”", "“Привет”", "“はい。”")
  expect styled(text) == text
  for line_end in ["\n", "\r\n", "\r", "\u{2029}"] {
    expect styled(["“好”", text, "“好”"].join(line_end))
      == ["「好」", text, "「好」"].join(line_end)
  }
}

test "a line with no Han is still Chinese if it has Chinese punctuation, or no word at all" {
  expect styled("“OK！”\n\u{3000}“OK”\n“……”\n“1984”")
    == "「OK！」\n\u{3000}「OK」\n「……」\n「1984」"
}

test "the curly style leaves corner marks only in a line of kana" {
  curly = Tables { quotation_style: :curly }
  expect shown("「OK」\nHe said 『no』\n「はい。」", curly) == "“OK”\nHe said ‘no’\n「はい。」"
  expect shown("彼は「はい」と", curly) == "彼は“はい”と"  // Kanji count as Chinese.
}

test "a quotation within a foreign sentence stays, in a Chinese line too" {
  expect styled("说：“She said ‘no’.”") == "说：「She said ‘no’.」"
  expect styled("说：“‘No,’ she said.”") == "说：「‘No,’ she said.」"
  expect styled("读《The “‘Best’” Book》") == "读《The “‘Best’” Book》"
  expect styled("说 rock ‘n’ roll") == "说 rock ‘n’ roll"
}

test "Chinese text may quote foreign words, and have them beside its quotations" {
  expect styled("说“OK”，说‘OK’") == "说「OK」，说『OK』"
  expect styled("“A”“B”, “C”三个") == "「A」「B」, 「C」三个"
  expect styled("“OK!”Tom说，用Word“Save”2次") == "「OK!」Tom说，用Word「Save」2次"
  expect styled("Tom “你好” Mary") == "Tom 「你好」 Mary"
  expect styled("Tom “OK！” 说") == "Tom 「OK！」 说"
  expect styled("1. “OK” 是好") == "1. 「OK」 是好"
  expect styled("“OK，走\n走，OK”\n好。’Tom说") == "「OK，走\n走，OK」\n好。’Tom说"
}

test "a quotation within an English sentence stays, whatever punctuation is beside it" {
  sentence = each(
    "‘No’, she said.",
    "She said ‘yes’, ‘no’, ‘maybe’.",
    "‘Yes’ or ‘no’.",
    "He said ‘rock ‘n’ roll is good’.",
    "It was a (‘big’) deal.",
    "He said\u{a0}‘no’.",
  )
  expect styled("他说：“{sentence}”") == "他说：「{sentence}」"
}

test "an apostrophe stays, even inside a quotation" {
  expect styled("说“I don’t know”") == "说「I don’t know」"
  expect styled("说‘O’Brien’和‘Hawai‘i’") == "说『O’Brien』和‘Hawai‘i’"
  expect styled("说“cafe\u{301}’s 1990’s”") == "说「cafe\u{301}’s 1990’s」"
  expect styled("说“the boys’ books”，“the ’90s”，“Inc.’s”")
    == "说「the boys’ books」，「the ’90s」，「Inc.’s」"
  expect styled("‘说boys’ books’，‘说OK’ 好") == "『说boys’ books』，『说OK』 好"
  expect styled("‘好’，James’的书") == "『好』，James’的书"
}

test "an apostrophe that begins a word stays, and so does any other mark with no partner there" {
  text = each("中国’99昆明世博会", "阿里（‘Ali）是哈里发", "DNA从5’端向3’端合成", "‘OK’Tom说")
  expect styled(text) == text
  expect styled("他说：“’Tis the season.”") == "他说：「’Tis the season.」"
}

test "a Chinese quotation is changed around the apostrophes that it holds" {
  expect styled("这首歌叫‘Summer of ’69’。") == "这首歌叫『Summer of ’69』。"
  expect styled("我喜欢‘Dunkin’ Donuts’的咖啡") == "我喜欢『Dunkin’ Donuts』的咖啡"
  expect styled("‘这是Apple Inc.’s新产品’") == "『这是Apple Inc.’s新产品』"
}

test "a single mark needs a partner only if it has foreign text on one side" {
  expect styled("‘A’和‘B’") == "『A』和『B』"
  expect styled("‘好。") == "『好。" and styled("好。’") == "好。』"
  expect styled("‘OK，走吧。") == "‘OK，走吧。"
  expect styled("‘OK，\n走吧，OK’") == "‘OK，\n走吧，OK’"
  expect styled("Tom‘s 好。’") == "Tom‘s 好。』"
}

test "a full-width letter or digit is foreign text, though full-width punctuation is Chinese" {
  expect styled("中国’９９年，‘Ｎｏ’, ｓｈｅ") == "中国’９９年，‘Ｎｏ’, ｓｈｅ"
  expect styled("OK！’，OK") == "OK！』，OK"
}

test "to a double quotation mark or a whole line, a full-width letter or digit is Chinese" {
  expect styled("他说：He said “9” to me") == "他说：He said “9” to me"
  expect styled("他说：He said “９” to me") == "他说：He said 「９」 to me"
  expect styled("“No”\n“Ｎｏ”") == "“No”\n「Ｎｏ」"
}

test "a double quotation stays inside a single one that's within a foreign sentence" {
  expect styled("他说：He said ‘“don’t”’ to me。") == "他说：He said ‘“don’t”’ to me。"
}

test "seconds and inches stay" {
  text = each("27”显示器", "北纬39°54’26”", "身高5’10”的人", "２７”显示器")
  expect styled(text) == text
  expect styled("“好”的27”显示器") == "「好」的27”显示器"
  expect styled("“好\n27”显示器") == "「好\n27”显示器"
}

test "a ” after a digit still closes a quotation that's open on its line" {
  expect styled("他说：“那是1984”") == "他说：「那是1984」"
  expect styled("“985”“211”高校") == "「985」「211」高校"
  expect styled("“1984年，我走了。") == "「1984年，我走了。"
  expect styled("“他说“好”是在1984”") == "「他说「好」是在1984」"
  expect styled("那是一九八四”") == "那是一九八四」"
}

test "a single mark in a protected name neither opens nor closes a quotation" {
  expect styled("‘我读了James’的blog’", ["James’"]) == "『我读了James’的blog』"
  expect styled("阿里（‘Ali）说：“It is the boys’.”", ["‘Ali"])
    == "阿里（‘Ali）说：「It is the boys’.」"
  expect styled("‘I met ‘Ali’。好", ["‘Ali"]) == "『I met ‘Ali』。好"
}

test "nor does a double one" {
  expect styled("“我有“小李”飞刀2”", ["“小李”飞刀"]) == "「我有“小李”飞刀2」"
  expect styled("“我有小李”飞刀2”", ["小李”飞刀"]) == "「我有小李”飞刀2」"
  expect styled("“小李的27”显示器", ["“小李"]) == "“小李的27”显示器"
  expect styled("他说：He said “Big “Al” left”。", ["“Al”"]) == "他说：He said “Big “Al” left”。"
}

test "no style changes an English text" (seed: u64) {
  var rng = random.new(seed)
  converter = Converter(Tables { quotation_style: each(:corner, :curly) })
  chars = random_dialogue(edit rng, 40).filter(char => Int(char) < 0x3000)
  text = Text.from_chars(chars).replace("\n", "a\n") + "a"
  expect converter.convert(text).text == text
}

// The text is written in both styles at once, by someone who knows what each mark means.
test "no measurement outside a quotation is changed, and no quotation is left unclosed" (
  seed: u64,
) {
  var rng = random.new(seed), curly: Text = "好", corner: Text = "好", depth = 0
  for _ in 0..60 {
    number = ["7", "1984", "39°54’26", "５", "0.5"][rng.below(5)]
    (before, after): (Text, Text) = match rng.below(6) {
      0 => {
        depth += 1
        ("“", "「")
      }
      1 | 2 if depth > 0 => {
        depth -= 1
        ("{number}”的", "{number}」的")
      }
      1 | 2 => ("{number}”的", "{number}”的")
      3 => {
        depth = 0
        ("\n好", "\n好")
      }
      else => (number, number)
    }

    curly.add(before)
    corner.add(after)
  }

  expect Converter(Tables { quotation_style: :corner }).convert(curly).text == corner
}

test "the rest of a text is styled alike whether a name has a quotation mark or a dot" (seed: u64) {
  var rng = random.new(seed)
  for _ in 0..50 {
    pieces = List.filled_by(3, _ => Text.from_chars(random_dialogue(edit rng, rng.below(7))))

    ends = List.filled_by(2, _ => "Z李7".char_list()[rng.below(3)])
    mark = quotation_marks[rng.below(4)].0
    names: List<Text> = ["{ends[0]}{mark}{ends[1]}", "{ends[0]}·{ends[1]}"]
    converter = Converter(Tables { protected_names: names, quotation_style: :corner })
    expect converter.convert(pieces.join(names[0])).text
      == converter.convert(pieces.join(names[1])).text.replace(names[1], names[0])
  }
}
