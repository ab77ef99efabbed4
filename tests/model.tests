// Compares the package with a slow model that lists every division of a text.

import hanzi { Mark }
import random
import ./worlds { World, character_table, random_text }

// A word, with the choices for each of its characters.
data Piece { choices: List<List<Char>>, weight: Int, is_name: Bool }

fn is_in_name(world: World, text: [Char], at: Int) -> Bool {
  for name in world.names {
    for start in 0..=at {
      end = start + name.size
      if at < end <= text.size and text[start..end] == name { return true }
    }
  }

  false
}

fn pieces_at(world: World, text: [Char], at: Int) -> List<Piece> {
  is_name = is_in_name(world, text, at)
  row = character_table.first_where(each => each.0 == text[at])
  alone: List<Char> = if row is some(listed) and not is_name {
    listed.1.char_list()
  } else {
    [text[at]]
  }

  var pieces: List<Piece> = [Piece { choices: [alone], weight: 0, is_name }]
  for phrase in world.phrases {
    size = phrase.source.size
    if text[at..].first_items(size) != phrase.source { continue }
    if List.filled_by(size, offset => is_in_name(world, text, at + offset)).has(true) { continue }
    choices = phrase.target.map(char => List.filled(1, char))
    pieces.push(Piece { choices, weight: phrase.weight, is_name: false })
  }

  pieces
}

fn divisions(world: World, text: [Char], at: Int) -> List<List<Piece>> {
  if at == text.size { return [[]] }
  var all = List<List<Piece>>()
  for piece in pieces_at(world, text, at) {
    for rest in divisions(world, text, at + piece.choices.size) { all.push([piece] + rest) }
  }

  all
}

// Returns the divisions with the greatest total, beginning with the one whose words are longest.
fn best_divisions(world: World, text: [Char]) -> List<List<Piece>> {
  all = divisions(world, text, 0)
  most = all.map(pieces => pieces.sum(piece => piece.weight)).max()
  all
    .filter(pieces => pieces.sum(piece => piece.weight) == most)
    .sorted_by(pieces => pieces.map(piece => -piece.choices.size))
}

fn spelled(pieces: [Piece]) -> List<Char> {
  pieces.flat_map(piece => piece.choices.map(choices => choices[0]))
}

fn choices_at(best: [List<Piece>], at: Int) -> Set<Char> {
  Set.of(best.flat_map(pieces => copy pieces.flat_map(piece => piece.choices)[at]))
}

fn would_join(left: [Char], right: [Char]) -> Bool {
  left.last() is some('a' | 'T' | '2') and right.first() is some('a' | 'T' | '2')
}

// Returns how many of the first words a term replaces, and the targets that it may take there.
// `before` is the output so far.
fn first_term(world: World, before: [Char], pieces: [Piece]) -> (Int, List<List<Char>>)? {
  for count in reverse 1..=pieces.size {
    if pieces[..count].any(piece => piece.is_name) { continue }
    var targets = List<List<Char>>()
    for (source, target) in world.terms {
      if would_join(before, target) or would_join(target, spelled(pieces[count..])) { continue }
      if spelled(pieces[..count]) == source { targets.push(target) }
    }

    if not targets.is_empty() { return (count, targets) }
  }

  none
}

fn breaks_at(pieces: [Piece], at: Int) -> Bool {
  List.filled_by(pieces.size + 1, count => spelled(pieces[..count]).size).has(at)
}

// `places` has, for each character of the input, the part of the text that it became.
data Regional { text: List<Char>, places: List<(Int, Int)>, term_marks: List<Mark> }

fn regional(world: World, best: [List<Piece>]) -> Regional {
  pieces = best[0]
  var text = List<Char>(), places = List<(Int, Int)>(), term_marks = List<Mark>(), next = 0
  while next < pieces.size {
    if first_term(world, text, pieces[next..]) is some((count, targets)) {
      term = spelled(pieces[next..next + count])
      (from, to) = (places.size, places.size + term.size)
      (start, end) = (text.size, text.size + targets[0].size)
      is_tied = best.any(other => not breaks_at(other, from) or not breaks_at(other, to))
      if is_tied or Set.of(targets).size > 1 {
        words = if is_tied { targets + [term] } else { targets }
        term_choices = Set.of(words).keys().map(word => Text.from_chars(word))
        term_marks.push(Mark { source_at: from, start, end, choices: [], term_choices })
      }

      for _ in term { places.push((start, end)) }
      text.extend(targets[0])
      next += count
    } else {
      for char in spelled(pieces[next..next + 1]) {
        places.push((text.size, text.size + 1))
        text.push(char)
      }

      next += 1
    }
  }

  Regional { text, places, term_marks }
}

test "words, text and marks are those of the model" (seed: u64) {
  var rng = random.new(seed)
  world = World.random(edit rng)
  converter = world.converter()
  for _ in 0..20 {
    // Half of the text is made of the tables' own phrases, which random characters seldom spell.
    var text = List<Char>()
    for _ in 0..rng.below(3) {
      text.extend(random_text(edit rng, rng.below(3)))
      if rng.choice(world.phrases) is some(phrase) { text.extend(phrase.source) }
    }

    input = Text.from_chars(text)
    best = best_divisions(world, text)
    expect converter.words(input).map(word => word.char_count())
      == best[0].map(piece => piece.choices.size)

    result = converter.convert(input)
    expected = regional(world, best)
    expect result.text == Text.from_chars(expected.text)
    expect result.marked("", "") == result.text
    expect result.marks.filter(mark => mark.is_on_term()) == expected.term_marks
    expect result.marks.map(mark => (mark.source_at, not mark.is_on_term())).is_sorted()

    doubts = List.filled_by(text.size, at => Int(at)).filter(at => choices_at(best, at).size > 1)
    character_marks = result.marks.filter(mark => not mark.is_on_term())
    expect character_marks.map(mark => Int(mark.source_at)) == doubts
    for mark in character_marks {
      expect mark.choices.sorted() == choices_at(best, mark.source_at).keys().sorted()
      expect mark.choices[0] == spelled(best[0])[mark.source_at]
      expect (Int(mark.start), Int(mark.end)) == expected.places[mark.source_at]
    }
  }
}
