// How the vocabulary treats a word of another script that's right beside a term.

import hanzi { Tables }
import ./samples { sample, shown }

fn latin_terms() -> Tables {
  sample(vocabulary: "C盤 C槽\n文化衫 T恤\n可樂 Coke\n內存 記憶體")
}

test "a term that begins inside a Latin word isn't replaced" {
  expect shown("PVC盘", latin_terms()) == "PVC盤"
  expect shown("打開C盘", latin_terms()) == "打開C槽"
}

test "a target isn't joined to a letter or a digit on either side" {
  expect shown("XL文化衫", latin_terms()) == "XL文化衫"
  expect shown("XL 文化衫", latin_terms()) == "XL T恤"
  expect shown("8GB内存", latin_terms()) == "8GB記憶體"
  expect shown("可乐2瓶", latin_terms()) == "可樂2瓶"
}

test "a target isn't joined to the replacement just before it" {
  expect shown("可乐文化衫", latin_terms()) == "Coke文化衫"
  expect shown("可乐C盘", latin_terms()) == "可樂C槽"
}

test "the letters and digits of every other script count, and so does an accent" {
  word = each("Ｌ", "２", "é", "e\u{301}", "β", "の", "한", "हिंदी")
  expect shown("{word}文化衫 可乐{word}", latin_terms()) == "{word}文化衫 可樂{word}"
}

test "punctuation, symbols, Chinese numerals and variation selectors don't count" {
  other = each("-", "，", "_", "❤\u{fe0f}", "三", "〇", "葛\u{e0100}")
  expect shown("{other}文化衫 可乐{other}", latin_terms()) == "{other}T恤 Coke{other}"
}

test "where a target is passed over, the next one is used, or a shorter or a later term" {
  expect shown("XL文化衫", sample(vocabulary: "文化衫 T恤 汗衫")) == "XL汗衫"
  expect shown("XL文化衫", sample(vocabulary: "文化衫 T恤\n文化 文明")) == "XL文明衫"
  expect shown("PVC盘", sample(vocabulary: "C盤 C槽\n盤 碟")) == "PVC碟"
}

test "a phrase still applies inside a Latin word" {
  expect shown("PVC发", sample(phrases: "C发 C髮")) == "PVC髮"
}
