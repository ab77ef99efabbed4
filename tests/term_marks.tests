// The marks that the vocabulary puts on its own guesses.

import hanzi { Converter, Mark }
import random
import ./samples { convert, sample, shown, term_mark }
import ./worlds { World, random_text }

test "a term with several targets is marked, and one with a single target isn't" {
  result = convert("内存和法律程序", sample(vocabulary: "程序 程式 程序\n內存 記憶體"))
  expect result.marked() == "記憶體和法律[程式]"
  expect result.marks == [term_mark(5, 6, 8, ["程式", "程序"])]
}

test "targets on several lines count, even if the first is spelled like the term" {
  result = convert("文件", sample(vocabulary: "文件 文件\n文件 檔案"))
  expect result.marked() == "[文件]"
  expect result.marks == [term_mark(0, 0, 2, ["文件", "檔案"])]
}

test "a target that's repeated, or a comment, is no doubt" {
  result =
    convert("内存", sample(vocabulary: each("內存 記憶體\n內存 記憶體", "內存 記憶體 # RAM")))
  expect result.text == "記憶體" and result.marks.is_empty()
}

test "a term is marked if an equally good division has a word across its end" {
  result = convert("卡内存款", sample(phrases: "内存 內存\n存款 存款", vocabulary: "內存 記憶體"))
  expect result.marked() == "卡[記憶體]款"
  expect result.marks == [term_mark(1, 1, 4, ["記憶體", "內存"])]
}

test "a term is marked if an equally good division has a word across its start" {
  result = convert("人体内存", sample(phrases: "人体 人體\n体内 體內", vocabulary: "內存 記憶體"))
  expect result.marked() == "人體[記憶體]"
}

test "a term with both reasons has one mark, which lists each choice once" {
  tie = "内存 內存\n存款 存款"
  expect convert("内存款", sample(phrases: tie, vocabulary: "內存 記憶體 主存 記憶體")).marks
    == [term_mark(0, 0, 3, ["記憶體", "主存", "內存"])]
  expect convert("内存款", sample(phrases: tie, vocabulary: "內存 記憶體 內存 主存")).marks
    == [term_mark(0, 0, 3, ["記憶體", "內存", "主存"])]
  expect convert("内存款", sample(phrases: tie, vocabulary: "內存 內存")).marks
    == [term_mark(0, 0, 2, ["內存"])]
}

test "a weight that settles the division leaves no mark" {
  term_wins =
    convert("卡内存款", sample(phrases: "内存 內存 5\n存款 存款", vocabulary: "內存 記憶體"))
  expect term_wins.text == "卡記憶體款" and term_wins.marks.is_empty()
  term_loses =
    convert("卡内存款", sample(phrases: "内存 內存\n存款 存款 5", vocabulary: "內存 記憶體"))
  expect term_loses.text == "卡內存款" and term_loses.marks.is_empty()
}

test "a tie that's all inside a term is no doubt" {
  result = convert("体内存", sample(phrases: "体内 體內\n内存 內存", vocabulary: "體內存 身體"))
  expect result.text == "身體" and result.marks.is_empty()
}

test "a term that isn't applied gets no mark, even in a tie" {
  result = convert("体内存", sample(phrases: "体内 體內\n内存 內存", vocabulary: "內存 記憶體"))
  expect result.text == "體內存" and result.marks.is_empty()
}

test "a guessed character keeps its mark inside a guessed term, and they're shown as one" {
  result = convert("发布", sample(vocabulary: "發佈 發布 公布"))
  expect result.marked() == "[發布]"
  expect result.marks == [
    term_mark(0, 0, 2, ["發布", "公布"]),
    Mark { source_at: 0, start: 0, end: 2, choices: ['發', '髮'] },
  ]
  expect result.marks.map(mark => mark.is_on_term()) == [true, false]
}

test "a target that's passed over is no doubt there" {
  converter = Converter(sample(vocabulary: "文化衫 T恤 汗衫"))
  expect converter.convert("文化衫").marked() == "[T恤]"
  expect converter.convert("文化衫").marks == [term_mark(0, 0, 2, ["T恤", "汗衫"])]
  expect converter.convert("XL文化衫").marked() == "XL汗衫"
  expect shown("可乐文化衫", sample(vocabulary: "文化衫 汗衫 T恤\n可樂 Coke")) == "Coke汗衫"
}

// If nothing was a guess, it can't matter which of a term's targets was listed first.
test "a text with no marks is the same with the vocabulary in reverse order" (seed: u64) {
  var rng = random.new(seed)
  world = World.random(edit rng)
  converter = world.converter()
  reversed = World { ..world, terms: world.terms.reversed() }.converter()
  for _ in 0..20 {
    input = Text.from_chars(random_text(edit rng, rng.below(6)))
    result = converter.convert(input)
    if result.marks.is_empty() { expect reversed.convert(input) == result }
  }
}
