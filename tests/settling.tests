// What the editors' decisions make of the marks.

import hanzi { Converter, Decision, Mark, Settled, Tables }
import random
import ./samples { convert, sample, shown, term_mark }
import ./worlds { World, decided_sample }

fn gan(at: Size) -> Mark {
  Mark { source_at: at, start: at, end: at + 1, choices: ['幹', '乾', '干'] }
}

test "the decision with the most context settles a mark, even if the guess was right" {
  result =
    convert("头发干了，干活", sample(phrases: "头发 頭髮", decisions: "[干] 幹\n头发[干]了 乾"))
  expect result.text == "頭髮乾了，幹活" and result.marks.is_empty()
  expect result.settled == [
    Settled { mark: gan(2), choice: "乾", decisions: [1] },
    Settled { mark: gan(5), choice: "幹", decisions: [0] },
  ]
}

test "decisions that disagree leave the mark as it was" {
  result = convert("头发干部", sample(phrases: "头发 頭髮", decisions: "发[干] 乾\n[干]部 幹"))
  expect result.marked() == "頭髮[幹]部"
  expect result.marks == [gan(2)] and result.settled.is_empty()
}

test "a decision doesn't fit unless its choice is one of the mark's" {
  result = convert("头发干部", sample(phrases: "头发 頭髮", decisions: "头发[干] 髮\n[干] 乾"))
  expect result.marked() == "頭髮乾部"
  expect result.settled == [Settled { mark: gan(2), choice: "乾", decisions: [1] }]
}

test "decisions that agree all count" {
  result = convert("头发干部", sample(phrases: "头发 頭髮", decisions: "发[干] 乾\n[干]部 乾"))
  expect result.marked() == "頭髮乾部"
  expect result.settled == [Settled { mark: gan(2), choice: "乾", decisions: [0, 1] }]
}

test "a decision leaves a phrase and a name alone" {
  converter =
    Converter(sample(phrases: "只有 只有", decisions: "一[只] 隻\n[干] 乾", names: ["干宝"]))
  expect converter.convert("一只猫").marked() == "一隻貓"
  expect converter.convert("唯一只有干宝") == hanzi.Conversion { text: "唯一只有干宝", marks: [] }
}

test "a context may run across names, other scripts and other marks, as the input spells them" {
  tables = sample(decisions: "干宝A只[发]干 髮\n干宝A隻[发]乾。 發\n[只] 隻\n[干] 乾")
  converter = Converter(Tables { ..tables, protected_names: ["干宝"] })
  expect converter.convert("干宝A只发干。").marked() == "干宝A隻髮乾。"
}

test "a decision made in code may have a space in its context" {
  converter = Converter(Tables { ..sample(), decisions: [Decision("A ", "干", "", "乾")] })
  expect converter.convert("A 干").marked() == "A 乾"
  expect converter.convert("A干").marked() == "A[幹]"
}

const release_and_hair = "發佈 發布 公布\n頭髮 頭毛"

test "a settled character may keep a term out" {
  result = convert("发布", sample(vocabulary: release_and_hair, decisions: "[发]布 髮"))
  expect result.text == "髮佈" and result.marks.is_empty()
}

test "a settled character may bring a term in, and then covers all of it" {
  result = convert("头发", sample(vocabulary: release_and_hair, decisions: "头[发] 髮"))
  expect result.text == "頭毛" and result.marks.is_empty()
  mark = Mark { source_at: 1, start: 0, end: 2, choices: ['發', '髮'] }
  expect result.settled == [Settled { mark, choice: "髮", decisions: [0] }]
}

const computing = "內存 記憶體\n程序 程式 程序"

test "a settled term has its places in the input and in the final output" {
  result =
    convert("内存程序和法律程序", sample(vocabulary: computing, decisions: "法律[程序] 程序"))
  expect result.marked() == "記憶體[程式]和法律程序"
  expect result.settled
    == [Settled { mark: term_mark(7, 8, 10, ["程式", "程序"]), choice: "程序", decisions: [0] }]
}

test "a term in a tie may be settled to itself, by its spelling in the input" {
  tie = "内存 內存\n存款 存款"
  expect shown(
    "卡内存款",
    sample(phrases: tie, vocabulary: computing, decisions: "卡[内存]款 內存"),
  ) == "卡內存款"
  unfit =
    convert("卡内存款", sample(phrases: tie, vocabulary: computing, decisions: "卡[內存]款 內存"))
  expect unfit.marked() == "卡[記憶體]款" and unfit.settled.is_empty()
}

test "a term that's no guess isn't settled" {
  result =
    convert("内存", sample(vocabulary: computing, decisions: each("[内存] 內存", "[内存] 記憶體")))
  expect result == hanzi.Conversion { text: "記憶體", marks: [] }
}

test "settling a term leaves its characters marked, on the chosen word" {
  result = convert("发布", sample(vocabulary: release_and_hair, decisions: "[发布] 公布"))
  expect result.marked() == "[公布]"
  expect result.marks == [Mark { source_at: 0, start: 0, end: 2, choices: ['發', '髮'] }]
  longer = convert("发布干", sample(vocabulary: "發佈 發布 公告周知", decisions: "[发布] 公告周知"))
  expect longer.marked() == "[公告周知][幹]"
}

test "a settled term is listed before the settled characters in it" {
  result = convert("发布", sample(vocabulary: release_and_hair, decisions: "[发] 發\n[发布] 公布"))
  expect result.marked() == "公布"
  expect result.settled.map(item => item.choice) == ["公布", "發"]
}

const drinks_and_shirts = "可樂 汽水 Coke\n文化衫 T恤 汗衫"

test "the next term's targets are judged against the choice that was made" {
  expect shown("可乐文化衫", sample(vocabulary: drinks_and_shirts)) == "[汽水][T恤]"
  converter =
    Converter(sample(vocabulary: drinks_and_shirts, decisions: "[可乐] Coke\n[文化衫] T恤"))
  result = converter.convert("可乐文化衫")
  expect result.text == "Coke汗衫" and result.marks.is_empty()
  expect result.settled
    == [Settled { mark: term_mark(0, 0, 4, ["汽水", "Coke"]), choice: "Coke", decisions: [0] }]
}

test "a choice frees a target that the guess would have kept out" {
  converter =
    Converter(sample(vocabulary: "可樂 Coke 汽水\n文化衫 T恤 汗衫", decisions: "[可乐] 汽水"))
  expect converter.convert("可乐文化衫").marked() == "汽水[T恤]"
}

test "a decision can't bring back a target that was passed over" {
  converter =
    Converter(sample(vocabulary: drinks_and_shirts, decisions: "[可乐] Coke\n[文化衫] T恤"))
  expect converter.convert("可乐2瓶") == hanzi.Conversion { text: "汽水2瓶", marks: [] }
}

test "the order of the decisions makes no difference to a text or its marks" (seed: u64) {
  var rng = random.new(seed)
  for _ in 0..20 {
    (world, input) = decided_sample(edit rng)
    result = world.converter().convert(input)
    reversed = World { ..world, decisions: world.decisions.reversed() }.converter().convert(input)
    expect reversed.text == result.text and reversed.marks == result.marks
  }
}
