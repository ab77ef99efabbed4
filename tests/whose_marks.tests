// Which quotation marks the corner style takes for Chinese, in lines that mix scripts.

import hanzi { Converter, Tables }

fn styled(text: Str, protected_names: List<Text> = []) -> Text {
  result = Converter(Tables { protected_names, quotation_style: :corner }).convert(text)
  expect result.marks.is_empty() and result.settled.is_empty()
  result.text
}

test "a quotation within an English sentence stays, whatever punctuation is beside it" {
  sentence = each(
    "‘No’, she said.",
    "She said ‘yes’, ‘no’, ‘maybe’.",
    "‘Yes’ or ‘no’.",
    "He said ‘rock ‘n’ roll is good’.",
    "It was a (‘big’) deal.",
    "He said\u{a0}‘no’.",
  )
  expect styled("他说：“{sentence}”") == "他说：「{sentence}」"
}

test "an apostrophe that begins a word stays, and so does any other mark with no partner there" {
  text = each("中国’99昆明世博会", "阿里（‘Ali）是哈里发", "DNA从5’端向3’端合成", "‘OK’Tom说")
  expect styled(text) == text
  expect styled("他说：“’Tis the season.”") == "他说：「’Tis the season.」"
}

test "a Chinese quotation is changed around the apostrophes that it holds" {
  expect styled("这首歌叫‘Summer of ’69’。") == "这首歌叫『Summer of ’69』。"
  expect styled("我喜欢‘Dunkin’ Donuts’的咖啡") == "我喜欢『Dunkin’ Donuts』的咖啡"
  expect styled("‘这是Apple Inc.’s新产品’") == "『这是Apple Inc.’s新产品』"
}

test "a single mark needs a partner only if it has foreign text on one side" {
  expect styled("‘A’和‘B’") == "『A』和『B』"
  expect styled("‘好。") == "『好。" and styled("好。’") == "好。』"
  expect styled("‘OK，走吧。") == "‘OK，走吧。"
  expect styled("‘OK，\n走吧，OK’") == "‘OK，\n走吧，OK’"
  expect styled("Tom‘s 好。’") == "Tom‘s 好。』"
}

test "a full-width letter or digit is foreign text, though full-width punctuation is Chinese" {
  expect styled("中国’９９年，‘Ｎｏ’, ｓｈｅ") == "中国’９９年，‘Ｎｏ’, ｓｈｅ"
  expect styled("OK！’，OK") == "OK！』，OK"
}

test "to a double quotation mark or a whole line, a full-width letter or digit is Chinese" {
  expect styled("他说：He said “9” to me") == "他说：He said “9” to me"
  expect styled("他说：He said “９” to me") == "他说：He said 「９」 to me"
  expect styled("“No”\n“Ｎｏ”") == "“No”\n「Ｎｏ」"
}

test "a double quotation stays inside a single one that's within a foreign sentence" {
  expect styled("他说：He said ‘“don’t”’ to me。") == "他说：He said ‘“don’t”’ to me。"
}

test "seconds and inches stay" {
  text = each("27”显示器", "北纬39°54’26”", "身高5’10”的人", "２７”显示器")
  expect styled(text) == text
  expect styled("“好”的27”显示器") == "「好」的27”显示器"
  expect styled("“好\n27”显示器") == "「好\n27”显示器"
}

test "a ” after a digit still closes a quotation that's open on its line" {
  expect styled("他说：“那是1984”") == "他说：「那是1984」"
  expect styled("“985”“211”高校") == "「985」「211」高校"
  expect styled("“1984年，我走了。") == "「1984年，我走了。"
  expect styled("“他说“好”是在1984”") == "「他说「好」是在1984」"
  expect styled("那是一九八四”") == "那是一九八四」"
}

test "a single mark in a protected name neither opens nor closes a quotation" {
  expect styled("‘我读了James’的blog’", ["James’"]) == "『我读了James’的blog』"
  expect styled("阿里（‘Ali）说：“It is the boys’.”", ["‘Ali"])
    == "阿里（‘Ali）说：「It is the boys’.」"
  expect styled("‘I met ‘Ali’。好", ["‘Ali"]) == "『I met ‘Ali』。好"
}

test "nor does a double one" {
  expect styled("“我有“小李”飞刀2”", ["“小李”飞刀"]) == "「我有“小李”飞刀2」"
  expect styled("“我有小李”飞刀2”", ["小李”飞刀"]) == "「我有小李”飞刀2」"
  expect styled("“小李的27”显示器", ["“小李"]) == "“小李的27”显示器"
  expect styled("他说：He said “Big “Al” left”。", ["“Al”"]) == "他说：He said “Big “Al” left”。"
}
