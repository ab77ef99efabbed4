// Which terms the vocabulary replaces, and what becomes of the marks around them.

import hanzi { Conversion, Converter, Mark, Tables }
import ./samples { convert, sample, shown }

fn with_terms(vocabulary: Str) -> Tables {
  sample("海内 海內\n软件 軟件\n存款 存款", vocabulary, names: ["微軟"])
}

test "a term replaces converted words, one or several" {
  terms = "軟件 軟體\n內存 記憶體\n軟件包 套件"
  expect shown("软件的内存和软件包", with_terms(terms)) == "軟體的記憶體和套件"
}

test "a term can't begin or end inside a word" {
  expect convert("海内存知己", with_terms("內存 記憶體")).text == "海內存知己"
  expect convert("卡内存款", with_terms("內存 記憶體")).text == "卡內存款"
}

test "a phrase keeps a term out of itself, and only there, with no mark" {
  converter = Converter(Tables {
    characters: hanzi.parse_characters("内 內"),
    phrases: hanzi.parse_phrases("内存条 內存條"),
    vocabulary: hanzi.parse_vocabulary("內存 記憶體"),
  })

  expect converter.convert("内存条和内存") == Conversion { text: "內存條和記憶體", marks: [] }
}

test "a shorter term applies where a longer one would cut a word" {
  expect convert("内存款", with_terms("內 裡\n內存 記憶體")).text == "裡存款"
}

test "a term leaves protected names alone" {
  terms = "軟件 軟體\n微軟 巨硬\n買微軟股 投資"
  expect convert("微軟件 買微軟股", with_terms(terms)).text == "微軟件 買微軟股"
}

test "the leftmost term wins, then the first that's listed, and nothing is replaced twice" {
  terms = "二三 丁\n一二 甲\n一二 乙\n甲 丙"
  expect convert("一二三", with_terms(terms)).text == "甲三"
}

test "each guess is shown in its own delimiters, and the rest of the text is unchanged" {
  result = convert("发内存干面发", with_terms("內存 記憶體\n幹面 麵"))
  expect result.marked("<u>", "</u>") == "<u>發</u>記憶體<u>麵</u><u>發</u>"
}

test "marks move with the text, and still say where they were in the input" {
  result = convert("内存发", with_terms("內存 記憶體"))
  expect result.marked() == "記憶體[發]"
  expect result.marks == [Mark { source_at: 2, start: 3, end: 4, choices: ['發', '髮'] }]
}

test "a term that matched a guess is marked as a whole" {
  result = convert("干面发", with_terms("幹面 陽春麵"))
  expect result.marked() == "[陽春麵][發]"
  expect result.marks.map(mark => (mark.source_at, mark.start, mark.end))
    == [(0, 0, 3), (1, 0, 3), (2, 3, 4)]
}
