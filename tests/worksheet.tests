// The list of open marks, and the way from there to new decisions.

import hanzi { BadEntry, Converter, Decision, Place, Tables, Term, UnusedDecision, Worksheet }
import random
import ./samples { sample, shown }
import ./worlds { World, random_text }

const cats: List<Text> = ["干了 一只猫", "一只猫，一只狗"]

// Each question's passage and its number of places.
fn outline(sheet: Worksheet) -> Text {
  sheet.questions.map(question => "{question.passage}×{question.places.size}").join(" ")
}

// The same, and after a + the number of other guesses that have the passage.
fn counts(sheet: Worksheet) -> Text {
  sheet.questions.map(each => "{each.passage}×{each.places.size}+{each.other_guesses}").join(" ")
}

fn place(text_index: Size, source_at: Size) -> Place { Place { text_index, source_at } }

test "marks share a question if they're alike within the width, and the commonest come first" {
  converter = Converter(sample())
  expect outline(converter.worksheet(cats, 0)) == "[只]×3 [干]×1"
  expect outline(converter.worksheet(cats, 1)) == "一[只]猫×2 [干]了×1 一[只]狗×1"
  expect outline(converter.worksheet(cats, 2)) == "[干]了×1 一[只]猫×1 一[只]猫，×1 ，一[只]狗×1"
  expect converter.worksheet(cats, 1).questions.map(question => question.places)
    == [[place(0, 4), place(1, 1)], [place(0, 0)], [place(1, 5)]]
}

test "a question makes a decision from one of its choices, which takes it off the worksheet" {
  question = Converter(sample()).worksheet(cats, 1).questions[0]
  expect question.choices == ["只", "隻"] and not question.is_on_term
  expect question.decide(each("髮", "", "隻隻")) fails BadEntry { reason: :not_a_choice, .. }
  line = question.decide("隻").line()
  expect line == "一[只]猫 隻"

  sheet = Converter(sample(decisions: "{line}\n[发] 髮")).worksheet(cats, 1)
  expect outline(sheet) == "[干]了×1 一[只]狗×1"
  expect sheet.unused == [UnusedDecision { index: 1, decision: Decision("", "发", "", "髮") }]
}

test "a context stops before white space, a square bracket or a #, however wide it may be" {
  stop = each(" ", "\n", "\u{3000}", "\u{a0}", "[", "]", "#")
  sheet = Converter(sample()).worksheet(["甲{stop}乙【干】丙{stop}丁"], each(3, 4, Int.max_value()))
  expect outline(sheet) == "乙【[干]】丙×1"
}

test "a term's question has the whole term, as the input spells it" {
  converter = Converter(sample(vocabulary: "發佈 發布 公告周知\n內存 記憶體"))
  sheet = converter.worksheet(["内存发布会"], 1)
  expect outline(sheet) == "存[发布]会×1 存[发]布×1"
  expect sheet.questions.map(question => (question.is_on_term, question.choices))
    == [(true, ["發布", "公告周知"]), (false, ["發", "髮"])]
}

test "marks of different kinds, or with different choices, don't share a question" {
  expect outline(Converter(sample(vocabulary: "發 發 髮")).worksheet(["发"], 0)) == "[发]×1 [发]×1"
  expect outline(Converter(sample(phrases: "干活 幹活 乾活")).worksheet(["干活干"], 0))
    == "[干]×1 [干]×1"
}

test "the same choices in another order share a question, in the order of its first mark" {
  sheet = Converter(sample(phrases: "头发 頭髮 頭發")).worksheet(["头发", "发"], 0)
  expect outline(sheet) == "[发]×2" and sheet.questions[0].choices == ["髮", "發"]
}

test "a question counts the other guesses that have its passage, marked or settled" {
  texts: List<Text> = ["干", "干活", "能干活"]
  expect counts(Converter(sample()).worksheet(texts, 2)) == "[干]×1+2 [干]活×1+1 能[干]活×1+0"
  expect counts(Converter(sample(decisions: "能[干]活 幹")).worksheet(texts, 2))
    == "[干]×1+2 [干]活×1+1"
  expect counts(Converter(sample()).worksheet(texts, 0)) == "[干]×3+0"
}

test "a term's question counts the other guesses that have its passage" {
  converter = Converter(Tables { vocabulary: hanzi.parse_vocabulary("程序 程式 程序") })
  expect counts(converter.worksheet(["程序", "法律程序"], 2)) == "[程序]×1+1 法律[程序]×1+0"
}

test "a guess of another kind or with other choices is counted, even in the question's place" {
  expect counts(Converter(sample(vocabulary: "發 發 髮")).worksheet(["发"], 0))
    == "[发]×1+1 [发]×1+1"
  expect counts(Converter(sample(phrases: "干活 幹活 乾活")).worksheet(["干活干"], 0))
    == "[干]×1+1 [干]×1+1"
}

test "the same characters aren't counted where they're no guess, or another part is" {
  expect counts(Converter(sample(phrases: "干活 幹活")).worksheet(["干", "干活"], 2)) == "[干]×1+0"
  expect counts(Converter(sample(vocabulary: "發佈 發布 公告")).worksheet(["发布"], 2))
    == "[发布]×1+0 [发]布×1+0"
}

test "a decision that's outranked, disagrees or fits nothing is unused" {
  converter =
    Converter(sample(decisions: "[只] 只\n一[只] 隻\n[干] 乾\n[干] 幹\n一[只] 隻\n[猫] 貓"))
  expect converter.worksheet(cats, 0).unused.map(each => each.index) == [0, 2, 3, 5]
  expect converter.worksheet([], 0).unused.size == 6
}

test "a question at the start of a file with a byte order mark can be answered in a table" {
  text = "\u{feff}干了"
  line = Converter(sample()).worksheet([text], 1).questions[0].decide("乾").line()
  expect shown("{text}，干了", sample(decisions: line)) == "\u{feff}乾了，[幹]了"
}

test "a choice that no line can hold still makes a decision" {
  tables = Tables { ..sample(), vocabulary: [Term("可樂", "汽水"), Term("可樂", "Coca Cola")] }
  decision = Converter(tables).worksheet(["可乐"], 1).questions[0].decide("Coca Cola")
  expect shown("可乐", Tables { ..tables, decisions: [decision] }) == "Coca Cola"
}

test "the README's round goes from a worksheet to settled text" {
  sheet = Converter(sample()).worksheet(cats, 1)
  lines = [sheet.questions[0].decide("隻").line(), sheet.questions[1].decide("乾").line()]
  converter = Converter(sample(decisions: lines.join("\n")))
  expect cats.map(text => converter.convert(text).marked()) == ["乾了 一隻貓", "一隻貓，一[只]狗"]
}

test "an answer that's written as a line settles every place of its question" (seed: u64) {
  var rng = random.new(seed)
  world = World { ..World.random(edit rng), terms: [] }
  texts = List.filled_by(3, _ => Text.from_chars(random_text(edit rng, rng.below(8))))
  for question in world.converter().worksheet(texts, rng.below(4)).questions {
    choice = question.choices[rng.below(question.choices.size)]
    decisions = hanzi.parse_decisions(question.decide(choice).line())
    converter = World { ..world, decisions }.converter()
    for place in question.places {
      result = converter.convert(texts[place.text_index])
      expect "{result.text.char_list()[place.source_at]}" == choice
      expect not result.marks.any(mark => mark.source_at == place.source_at)
    }
  }
}

// With no terms, decisions don't change what's guessed, so an answer on its own settles all it
// fits.
test "no answer fits more guesses than its question showed and counted" (seed: u64) {
  var rng = random.new(seed)
  chars = List.filled_by(6, _ => random_text(edit rng, rng.below(6)))
  world = World { ..World.random(edit rng), terms: [] }.deciding(edit rng, chars[0])
  texts = chars.chunks(2).map(pair => pair.map(each => Text.from_chars(each)).join(" "))
  for question in world.converter().worksheet(texts, rng.below(5)).questions {
    for choice in question.choices {
      converter = World { ..world, decisions: [question.decide(choice)] }.converter()
      expect texts.sum(text => converter.convert(text).settled.size)
        <= question.places.size + question.other_guesses
    }
  }
}
