// What must never happen with any tables, even with a vocabulary, which the proofs leave out.

import hanzi { Converter, Tables, Term }
import random
import unicode
import ./samples { sample }
import ./worlds { World, all_texts, quotation_marks, random_dialogue, random_text }

test "no protected name and no Latin letter is lost" (seed: u64) {
  var rng = random.new(seed)
  world = World.random(edit rng)
  converter = world.converter()
  for _ in 0..20 {
    var text = random_text(edit rng, rng.below(5))
    if rng.choice(world.names) is some(name) { text.extend(name) }
    input = Text.from_chars(text + random_text(edit rng, rng.below(5)))
    output = converter.convert(input).text
    expect output.count("a") == input.count("a")
    for name in world.names.map(each => Text.from_chars(each)) {
      expect output.count(name) >= input.count(name)
    }
  }
}

fn latin_words(text: Str) -> List<Str> {
  unicode.split_where(text, char => Int(char) > 0x7f).filter(word => not word.is_empty())
}

test "the output's Latin words are the input's, and whole ones that terms brought in" (seed: u64) {
  var rng = random.new(seed)
  converter = World.random(edit rng).converter()
  for _ in 0..20 {
    input = Text.from_chars(random_text(edit rng, rng.below(10)))
    output = converter.convert(input).text
    expect latin_words(output).filter(word => word != "T" and word != "2") == latin_words(input)
  }
}

test "whatever surrounds a term comes back as it was" (before: Text, after: Text) {
  converter = Converter(sample(vocabulary: "內存 記憶體"))
  foreign = [before, after].map(
    text => Text.from_chars(text.char_list().filter(char => Int(char) < 0x2e80))
  )
  result = converter.convert("{foreign[0]}内存{foreign[1]}")
  expect result.text == "{foreign[0]}記憶體{foreign[1]}" and result.marks.is_empty()
}

// Tries every term of up to three characters, with Latin letters right beside it.
test "no term that's accepted breaks up a word of another script" {
  sides = all_texts("ab国", 3)
  for source in sides {
    for target in sides {
      term = Term(source, target) catch _ { continue }
      converter = Converter(Tables { vocabulary: [term] })
      input = "x{source}y"
      output = converter.convert(input).text
      is_clear = target.starts_with("国") and target.ends_with("国")
      expect output == "x{if is_clear { target } else { source }}y"
      expect input.split_text("国").all(word => output.contains(word))
      expect converter.convert("x {source} y").text == "x {target} y"
    }
  }
}

// If nothing was a guess, it can't matter which of a term's targets was listed first.
test "a text with no marks is the same with the vocabulary in reverse order" (seed: u64) {
  var rng = random.new(seed)
  world = World.random(edit rng)
  converter = world.converter()
  reversed = World { ..world, terms: world.terms.reversed() }.converter()
  for _ in 0..20 {
    input = Text.from_chars(random_text(edit rng, rng.below(6)))
    result = converter.convert(input)
    if result.marks.is_empty() { expect reversed.convert(input) == result }
  }
}

// A text with a name in it if there's any, and tables with decisions about that text.
fn decided_sample(edit rng: random.Rng) -> (World, Text) {
  world = World.random(edit rng)
  var text = random_text(edit rng, rng.below(8))
  if rng.choice(world.names) is some(name) { text.extend(name) }
  if rng.choice(world.phrases) is some(phrase) { text.extend(phrase.source) }
  (world.deciding(edit rng, text), Text.from_chars(text))
}

test "no decision loses a name, or breaks or joins a Latin word" (seed: u64) {
  var rng = random.new(seed)
  for _ in 0..20 {
    (world, input) = decided_sample(edit rng)
    output = world.converter().convert(input).text
    expect latin_words(output).filter(word => word != "T" and word != "2") == latin_words(input)
    for name in world.names.map(each => Text.from_chars(each)) {
      expect output.count(name) >= input.count(name)
    }
  }
}

test "the order of the decisions makes no difference to a text or its marks" (seed: u64) {
  var rng = random.new(seed)
  for _ in 0..20 {
    (world, input) = decided_sample(edit rng)
    result = world.converter().convert(input)
    reversed = World { ..world, decisions: world.decisions.reversed() }.converter().convert(input)
    expect reversed.text == result.text and reversed.marks == result.marks
  }
}

test "an answer that's written as a line settles every place of its question" (seed: u64) {
  var rng = random.new(seed)
  world = World { ..World.random(edit rng), terms: [] }
  texts = List.filled_by(3, _ => Text.from_chars(random_text(edit rng, rng.below(8))))
  for question in world.converter().worksheet(texts, rng.below(4)).questions {
    choice = question.choices[rng.below(question.choices.size)]
    decisions = hanzi.parse_decisions(question.decide(choice).line())
    converter = World { ..world, decisions }.converter()
    for place in question.places {
      result = converter.convert(texts[place.text_index])
      expect "{result.text.char_list()[place.source_at]}" == choice
      expect not result.marks.any(mark => mark.source_at == place.source_at)
    }
  }
}

// With no terms, decisions don't change what's guessed, so an answer on its own settles all it
// fits.
test "no answer fits more guesses than its question showed and counted" (seed: u64) {
  var rng = random.new(seed)
  chars = List.filled_by(6, _ => random_text(edit rng, rng.below(6)))
  world = World { ..World.random(edit rng), terms: [] }.deciding(edit rng, chars[0])
  texts = chars.chunks(2).map(pair => pair.map(each => Text.from_chars(each)).join(" "))
  for question in world.converter().worksheet(texts, rng.below(5)).questions {
    for choice in question.choices {
      converter = World { ..world, decisions: [question.decide(choice)] }.converter()
      expect texts.sum(text => converter.convert(text).settled.size)
        <= question.places.size + question.other_guesses
    }
  }
}

fn quoted_sample(edit rng: random.Rng) -> (World, Text) {
  (decided, text) = decided_sample(edit rng)
  (world, quoted) = decided.quoting(edit rng, text.char_list())
  (world, Text.from_chars(quoted))
}

test "a style changes only quotation marks, and no name, mark, word or question" (seed: u64) {
  var rng = random.new(seed)
  for _ in 0..10 {
    (world, input) = quoted_sample(edit rng)
    (styled, plain) = (world.converter(), World { ..world, style: none }.converter())
    (result, before) = (styled.convert(input), plain.convert(input))
    (chars, old_chars) = (result.text.char_list(), before.text.char_list())
    expect chars.size == old_chars.size
    for at, char in chars {
      change = if world.style == :corner { (old_chars[at], char) } else { (char, old_chars[at]) }
      expect char == old_chars[at] or quotation_marks.has(change)
    }

    for name in world.names.map(each => Text.from_chars(each)) {
      expect result.text.count(name) >= input.count(name)
    }

    expect result.marks == before.marks and result.settled == before.settled
    expect styled.words(input) == plain.words(input)
    expect styled.worksheet([input], 2) == plain.worksheet([input], 2)
    expect styled.redundant_phrases() == plain.redundant_phrases()
  }
}

test "no style changes an English text" (seed: u64) {
  var rng = random.new(seed)
  converter = Converter(Tables { quotation_style: each(:corner, :curly) })
  chars = random_dialogue(edit rng, 40).filter(char => Int(char) < 0x3000)
  text = Text.from_chars(chars).replace("\n", "a\n") + "a"
  expect converter.convert(text).text == text
}

// The text is written in both styles at once, by someone who knows what each mark means.
test "no measurement outside a quotation is changed, and no quotation is left unclosed" (
  seed: u64,
) {
  var rng = random.new(seed), curly: Text = "好", corner: Text = "好", depth = 0
  for _ in 0..60 {
    number = ["7", "1984", "39°54’26", "５", "0.5"][rng.below(5)]
    (before, after): (Text, Text) = match rng.below(6) {
      0 => {
        depth += 1
        ("“", "「")
      }
      1 | 2 if depth > 0 => {
        depth -= 1
        ("{number}”的", "{number}」的")
      }
      1 | 2 => ("{number}”的", "{number}”的")
      3 => {
        depth = 0
        ("\n好", "\n好")
      }
      else => (number, number)
    }

    curly.add(before)
    corner.add(after)
  }

  expect Converter(Tables { quotation_style: :corner }).convert(curly).text == corner
}

test "the rest of a text is styled alike whether a name has a quotation mark or a dot" (seed: u64) {
  var rng = random.new(seed)
  for _ in 0..50 {
    pieces = List.filled_by(3, _ => Text.from_chars(random_dialogue(edit rng, rng.below(7))))

    ends = List.filled_by(2, _ => "Z李7".char_list()[rng.below(3)])
    mark = quotation_marks[rng.below(4)].0
    names: List<Text> = ["{ends[0]}{mark}{ends[1]}", "{ends[0]}·{ends[1]}"]
    converter = Converter(Tables { protected_names: names, quotation_style: :corner })
    expect converter.convert(pieces.join(names[0])).text
      == converter.convert(pieces.join(names[1])).text.replace(names[1], names[0])
  }
}

test "a text in a style is the same whether it's converted whole or a line at a time" (seed: u64) {
  var rng = random.new(seed)
  for _ in 0..10 {
    (world, input) = quoted_sample(edit rng)
    converter = world.converter()
    expect input.split('\n').map(line => converter.convert(line).text).join("\n")
      == converter.convert(input).text
  }
}
