// Tests the part of the rule about deleting that isn't proved.

import random

// Has two characters with four forms each, so that a mark often has three or more choices.
fn crowded_tables(edit rng: random.Rng) -> Tables {
  var tables = Tables { characters: [Character('甲', "一二三"), Character('乙', "三二")] }
  for _ in 0..2 + rng.below(7) {
    size = 1 + rng.below(3)
    tables.phrases.push(
      Phrase(
        spelled(edit rng, "甲乙", size),
        spelled(edit rng, "一二三四", size),
        size + rng.below(2),
      )
    )

    if rng.below(3) == 0 and rng.choice(tables.phrases) is some(phrase) {
      tables.phrases.push(copy phrase)
    }
  }

  tables
}

fn spelled(edit rng: random.Rng, alphabet: Str, size: Int) -> Text {
  chars = alphabet.char_list()
  Text.from_chars(List.filled_by(size, _ => chars[rng.below(chars.size)]))
}

test "deleting redundant phrases keeps the order of a mark's choices" (seed: u64) {
  var rng = random.new(seed), long_marks = 0
  for _ in 0..30 {
    tables = crowded_tables(edit rng)
    listed = Converter(tables).redundant_phrases().map(found => found.index)
    unwanted = listed.filter(_ => rng.below(4) > 0)
    (before, after) = convert_before_and_after(tables, unwanted, spelled(edit rng, "甲乙", 12))
    expect after == before
    if not unwanted.is_empty() {
      long_marks += before.marks.count(mark => mark.choices.size > 2)
    }
  }

  expect long_marks > 0  // With two choices, there's no order to lose.
}
