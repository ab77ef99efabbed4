// How the vocabulary and the decisions treat a word of another script that's beside a term or in
// one.

import hanzi { Converter, Tables, Term }
import random
import unicode
import ./samples { sample, shown }
import ./worlds { World, all_texts, decided_sample, random_text }

fn latin_terms() -> Tables {
  sample(vocabulary: "C盤 C槽\n文化衫 T恤\n可樂 Coke\n內存 記憶體")
}

test "a term that begins inside a Latin word isn't replaced" {
  expect shown("PVC盘", latin_terms()) == "PVC盤"
  expect shown("打開C盘", latin_terms()) == "打開C槽"
}

test "a target isn't joined to a letter or a digit on either side" {
  expect shown("XL文化衫", latin_terms()) == "XL文化衫"
  expect shown("XL 文化衫", latin_terms()) == "XL T恤"
  expect shown("8GB内存", latin_terms()) == "8GB記憶體"
  expect shown("可乐2瓶", latin_terms()) == "可樂2瓶"
}

test "a target isn't joined to the replacement just before it" {
  expect shown("可乐文化衫", latin_terms()) == "Coke文化衫"
  expect shown("可乐C盘", latin_terms()) == "可樂C槽"
}

test "the letters and digits of every other script count, and so does an accent" {
  word = each("Ｌ", "２", "é", "e\u{301}", "β", "の", "한", "हिंदी")
  expect shown("{word}文化衫 可乐{word}", latin_terms()) == "{word}文化衫 可樂{word}"
}

test "punctuation, symbols, Chinese numerals and variation selectors don't count" {
  other = each("-", "，", "_", "❤\u{fe0f}", "三", "〇", "葛\u{e0100}")
  expect shown("{other}文化衫 可乐{other}", latin_terms()) == "{other}T恤 Coke{other}"
}

test "where a target is passed over, the next one is used, or a shorter or a later term" {
  expect shown("XL文化衫", sample(vocabulary: "文化衫 T恤 汗衫")) == "XL汗衫"
  expect shown("XL文化衫", sample(vocabulary: "文化衫 T恤\n文化 文明")) == "XL文明衫"
  expect shown("PVC盘", sample(vocabulary: "C盤 C槽\n盤 碟")) == "PVC碟"
}

test "a phrase still applies inside a Latin word" {
  expect shown("PVC发", sample(phrases: "C发 C髮")) == "PVC髮"
}

fn latin_words(text: Str) -> List<Str> {
  unicode.split_where(text, char => Int(char) > 0x7f).filter(word => not word.is_empty())
}

test "the output's Latin words are the input's, and whole ones that terms brought in" (seed: u64) {
  var rng = random.new(seed)
  converter = World.random(edit rng).converter()
  for _ in 0..20 {
    input = Text.from_chars(random_text(edit rng, rng.below(10)))
    output = converter.convert(input).text
    expect latin_words(output).filter(word => word != "T" and word != "2") == latin_words(input)
  }
}

test "whatever surrounds a term comes back as it was" (before: Text, after: Text) {
  converter = Converter(sample(vocabulary: "內存 記憶體"))
  foreign = [before, after].map(
    text => Text.from_chars(text.char_list().filter(char => Int(char) < 0x2e80))
  )
  result = converter.convert("{foreign[0]}内存{foreign[1]}")
  expect result.text == "{foreign[0]}記憶體{foreign[1]}" and result.marks.is_empty()
}

// Tries every term of up to three characters, with Latin letters right beside it.
test "no term that's accepted breaks up a word of another script" {
  sides = all_texts("ab国", 3)
  for source in sides {
    for target in sides {
      term = Term(source, target) catch _ { continue }
      converter = Converter(Tables { vocabulary: [term] })
      input = "x{source}y"
      output = converter.convert(input).text
      is_clear = target.starts_with("国") and target.ends_with("国")
      expect output == "x{if is_clear { target } else { source }}y"
      expect input.split_text("国").all(word => output.contains(word))
      expect converter.convert("x {source} y").text == "x {target} y"
    }
  }
}

test "no decision loses a name, or breaks or joins a Latin word" (seed: u64) {
  var rng = random.new(seed)
  for _ in 0..20 {
    (world, input) = decided_sample(edit rng)
    output = world.converter().convert(input).text
    expect latin_words(output).filter(word => word != "T" and word != "2") == latin_words(input)
    for name in world.names.map(each => Text.from_chars(each)) {
      expect output.count(name) >= input.count(name)
    }
  }
}
