// Random tables over a few characters, so that entries often overlap and tie.

import hanzi { Character, Converter, Decision, Phrase, QuotationStyle, Tables, Term }
import random

// Each character of the input, and what a phrase may make of it.
pub const alphabet: List<(Char, Text)> = [
  ('发', "發髮"),
  ('头', "頭"),
  ('国', "國囯"),
  ('一', "一"),
  ('a', "a"),
]

pub const character_table: List<(Char, Text)> = [('发', "發髮"), ('头', "頭"), ('国', "國")]

pub data Row { source: List<Char>, target: List<Char>, weight: Int }

pub data World {
  phrases: List<Row>,
  terms: List<(List<Char>, List<Char>)>,
  names: List<List<Char>>,
  decisions: List<Decision> = [],
  style: QuotationStyle? = none,
}

pub fn World.random(edit rng: random.Rng) -> World {
  var world = World { phrases: [], terms: [], names: [] }
  for _ in 0..rng.below(7) {
    source = random_text(edit rng, 1 + rng.below(3))
    world.phrases.push(Row {
      source,
      target: random_target(edit rng, source),
      weight: 1 + rng.below(3),
    })
  }

  for _ in 0..rng.below(3) {
    source = random_target(edit rng, random_text(edit rng, 1 + rng.below(3)))
    var target = source.map(char => if char == 'a' { char } else { '台' })
    if rng.below(2) == 0 and target.find('台') is some(at) { target.insert(at, '灣') }
    if not source.has('a') { target.truncate(1 + rng.below(4)) }
    world.terms.push((source, target))
  }

  for _ in 0..rng.below(3) { world.names.push(random_text(edit rng, 2 + rng.below(2))) }
  if rng.below(2) == 0 {
    for _ in 0..1 + rng.below(4) { world.add_term(edit rng) }
  }

  world
}

// Adds a term that's likely to apply, with up to three targets. A target may be the term itself, or
// repeat another, or bring in a T at its start or a 2 at its end.
fn World.add_term(edit self, edit rng: random.Rng) {
  var source = random_target(edit rng, random_text(edit rng, 1 + rng.below(2)))
  if rng.below(2) == 0 and rng.choice(@phrases) is some(phrase) { source = phrase.target }
  for _ in 0..1 + rng.below(3) {
    var target = copy source
    if rng.below(4) > 0 {
      target = source.map(char => if char == 'a' { char } else { '台' })
    }

    if not source.has('a') {
      if rng.below(3) == 0 { target.insert(0, 'T') }
      if rng.below(3) == 0 { target.push('2') }
    }

    @terms.push((source, target))
  }
}

// Returns the same tables, with decisions about parts of this text. Many of them fit no mark, and
// some are repeated or disagree.
pub fn World.deciding(self, edit rng: random.Rng, text: [Char]) -> World {
  var world = copy self
  if text.is_empty() { return world }
  for _ in 0..rng.below(4 * text.size) {
    start = rng.below(text.size)
    part = text[start..].first_items(1 + rng.below(1 + rng.below(3)))
    var before = copy text[..start].last_items(rng.below(1 + rng.below(3)))
    var after = copy text[start + part.size..].first_items(rng.below(1 + rng.below(3)))
    if rng.below(8) == 0 { before = random_text(edit rng, 1) }
    if rng.below(8) == 0 { after = random_text(edit rng, 1) }
    var choice = random_target(edit rng, part)
    targets = @terms.filter(((source, _)) => source.size == part.size).map(((_, target)) => target)
    if rng.below(3) > 0 and rng.choice(targets) is some(target) { choice = target }
    texts = [before, part, after, choice].map(chars => Text.from_chars(chars))
    world.decisions.push(Decision(texts[0], texts[1], texts[2], texts[3]))
  }

  world
}

// Each curly quotation mark, and its counterpart.
pub const quotation_marks: List<(Char, Char)> = [('“', '「'), ('”', '」'), ('‘', '『'), ('’', '』')]

// Returns these tables with a style, and a text for them. One quotation mark takes the place of
// every a, so that names, phrases, terms and decisions hold it, and another that of every T. The
// text gets more of them, among things that may make them another script's.
pub fn World.quoting(self, edit rng: random.Rng, text: [Char]) -> (World, List<Char>) {
  is_corner = rng.below(3) > 0
  marks = quotation_marks.map(((curly, corner)) => if is_corner { curly } else { corner })
  swaps = Map.of_pairs([('a', marks[rng.below(4)]), ('T', marks[rng.below(4)])])
  world = World {
    phrases: @phrases.map(row => Row {
      ..row,
      source: swapped(row.source, swaps),
      target: swapped(row.target, swaps),
    }),
    terms: @terms.map(((source, target)) => (swapped(source, swaps), swapped(target, swaps))),
    names: @names.map(name => swapped(name, swaps)),
    decisions: @decisions.map(decision => {
      passage = decision.passage
      texts = [passage.before, passage.part, passage.after, decision.choice].map(
        chars => Text.from_chars(swapped(chars, swaps))
      )
      Decision(texts[0], texts[1], texts[2], texts[3])
    }),
    style: if is_corner { :corner } else { :curly },
  }

  var quoted = swapped(text, swaps)
  for _ in 0..rng.below(4) {
    at = rng.below(quoted.size + 1)
    quoted = quoted[..at] + random_dialogue(edit rng, rng.below(6)) + quoted[at..]
  }

  (world, quoted)
}

fn swapped(chars: [Char], swaps: Map<Char, Char>) -> List<Char> {
  chars.map(char => swaps.get(char) else char)
}

pub fn random_dialogue(edit rng: random.Rng, size: Int) -> List<Char> {
  chars = "““””‘‘’’’「」『』aaaaa   ,2。の好\n".char_list()
  List.filled_by(size, _ => chars[rng.below(chars.size)])
}

pub fn random_text(edit rng: random.Rng, size: Int) -> List<Char> {
  List.filled_by(size, _ => alphabet[rng.below(alphabet.size)].0)
}

// Half of the text is made of the tables' own phrases, which random characters seldom spell.
pub fn sample_text(edit rng: random.Rng, world: World) -> List<Char> {
  var text = List<Char>()
  for _ in 0..rng.below(3) {
    text.extend(random_text(edit rng, rng.below(3)))
    if rng.choice(world.phrases) is some(phrase) { text.extend(phrase.source) }
  }

  text
}

// A text with a name in it if there's any, and tables with decisions about that text.
pub fn decided_sample(edit rng: random.Rng) -> (World, Text) {
  world = World.random(edit rng)
  var text = random_text(edit rng, rng.below(8))
  if rng.choice(world.names) is some(name) { text.extend(name) }
  if rng.choice(world.phrases) is some(phrase) { text.extend(phrase.source) }
  (world.deciding(edit rng, text), Text.from_chars(text))
}

// Returns every text of these characters, from one of them up to `longest`.
pub fn all_texts(chars: Str, longest: Int) -> List<Text> {
  var all = List<Text>(), level: List<Text> = [""]
  for _ in 0..longest {
    level = level.flat_map(text => chars.char_list().map(char => "{text}{char}"))
    all.extend(level)
  }

  all
}

pub fn random_target(edit rng: random.Rng, source: [Char]) -> List<Char> {
  source.map(char => {
    row = alphabet.first_where(each => each.0 == char) else panic("it's in the alphabet")
    choices = row.1.char_list()
    choices[rng.below(choices.size)]
  })
}

pub fn World.converter(self) -> Converter {
  Converter(Tables {
    characters: character_table.map(((source, counterparts)) => Character(source, counterparts)),
    phrases: @phrases.map(
      row => Phrase(Text.from_chars(row.source), Text.from_chars(row.target), row.weight)
    ),
    vocabulary: @terms.map(
      ((source, target)) => Term(Text.from_chars(source), Text.from_chars(target))
    ),
    protected_names: @names.map(name => Text.from_chars(name)),
    decisions: @decisions,
    quotation_style: @style,
  })
}
