// Converts a text the size of a long novel, with tables larger than the published ones.

import hanzi { Character, Converter, Phrase, Tables, Term }
import random

const alphabet_size = 5000
const phrase_count = 100_000
const word_count = 500_000

// Simplified characters are stood in for by the start of the Han block, and traditional ones by the
// two runs after it. Every tenth character has two counterparts.
fn han(index: Int, run: Int) -> Char {
  Char.of(u32(0x4e00 + run * alphabet_size + index)) else panic("the Han block has no gaps")
}

fn spelled(indexes: [Int], run: Int) -> Text {
  Text.from_chars(indexes.map(each => han(each, run)))
}

// Low indexes are far commoner, as some real characters are.
fn random_word(edit rng: random.Rng, size: Int) -> List<Int> {
  List.filled_by(size, _ => rng.below(1 + rng.below(1 + rng.below(alphabet_size))))
}

fn main() -> u8 {
  var rng = random.new(1)
  words = List.filled_by(phrase_count, _ => random_word(edit rng, 2 + rng.below(4)))
  name = "{spelled([0, 1], 0)}·{spelled([2], 0)}"
  var tables = Tables {
    characters: List.filled_by(alphabet_size, index => {
      second = if index % 10 == 0 { spelled([index], 2) } else { "" }
      Character(han(index, 0), spelled([index], 1) + second)
    }),
    phrases: words.map(word => Phrase(spelled(word, 0), spelled(word, 1))),
    protected_names: [name],
  }

  var text = ""
  for count in 0..word_count {
    text.add(spelled(words[rng.below(phrase_count)] + random_word(edit rng, rng.below(2)), 0))
    if count % 100 == 0 { text.add("，{name}\n") }
  }

  start = Clock.monotonic()
  plain = Converter(tables)
  built = Clock.monotonic()
  result = plain.convert(text)
  converted = Clock.monotonic()
  listed = plain.redundant_phrases().size + plain.boundary_phrases().size
  Console.print("built in {built - start}")
  Console.print("{text.char_count()} characters, {result.marks.size} marks in {converted - built}")
  Console.print("{listed} phrases listed in {Clock.monotonic() - converted}")

  tables.vocabulary = words[..1000].map(word => Term(spelled(word, 1), "\u{9fa0}"))
  tables.vocabulary.append(words[..500].map(word => Term(spelled(word, 1), "\u{9fa1}")))
  regional = Converter(tables).convert(text)
  term_marks = regional.marks.count(mark => mark.is_on_term())
  is_right = result.text.char_count() == text.char_count()
    and result.text.count(name) == word_count / 100
    and regional.text.count(name) == word_count / 100
    and regional.text.char_count() < text.char_count()
    and term_marks > 0
    and regional.marks.size - term_marks == result.marks.size
    and result.marked().count("[") == result.marks.size

  if is_right { 0 } else { 1 }
}
