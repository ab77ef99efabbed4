// Compares conversion with a slow model that lists every division of a text.

import hanzi { Mark, Settled }
import random
import ./worlds { World, character_table, sample_text }

// A word, with the choices for each of its characters.
pub data Piece { choices: List<List<Char>>, weight: Int, is_name: Bool }

pub fn is_in_name(world: World, text: [Char], at: Int) -> Bool {
  for name in world.names {
    for start in 0..=at {
      end = start + name.size
      if at < end <= text.size and text[start..end] == name { return true }
    }
  }

  false
}

fn pieces_at(world: World, text: [Char], at: Int) -> List<Piece> {
  is_name = is_in_name(world, text, at)
  row = character_table.first_where(each => each.0 == text[at])
  alone: List<Char> = if row is some(listed) and not is_name {
    listed.1.char_list()
  } else {
    [text[at]]
  }

  var pieces: List<Piece> = [Piece { choices: [alone], weight: 0, is_name }]
  for phrase in world.phrases {
    size = phrase.source.size
    if text[at..].first_items(size) != phrase.source { continue }
    if List.filled_by(size, offset => is_in_name(world, text, at + offset)).has(true) { continue }
    choices = phrase.target.map(char => List.filled(1, char))
    pieces.push(Piece { choices, weight: phrase.weight, is_name: false })
  }

  pieces
}

fn divisions(world: World, text: [Char], at: Int) -> List<List<Piece>> {
  if at == text.size { return [[]] }
  var all = List<List<Piece>>()
  for piece in pieces_at(world, text, at) {
    for rest in divisions(world, text, at + piece.choices.size) { all.push([piece] + rest) }
  }

  all
}

// Returns the divisions with the greatest total, beginning with the one whose words are longest.
pub fn best_divisions(world: World, text: [Char]) -> List<List<Piece>> {
  all = divisions(world, text, 0)
  most = all.map(pieces => pieces.sum(piece => piece.weight)).max()
  all
    .filter(pieces => pieces.sum(piece => piece.weight) == most)
    .sorted_by(pieces => pieces.map(piece => -piece.choices.size))
}

fn spelled(pieces: [Piece]) -> List<Char> {
  pieces.flat_map(piece => piece.choices.map(choices => choices[0]))
}

fn choices_at(best: [List<Piece>], at: Int) -> Set<Char> {
  Set.of(best.flat_map(pieces => copy pieces.flat_map(piece => piece.choices)[at]))
}

// The choice that the decisions settle `text[from..to]` to, if they do, and those that counted.
data Verdict { choice: List<Char>, decisions: List<Size> }

fn verdict(world: World, text: [Char], from: Int, to: Int, choices: [List<Char>]) -> Verdict? {
  var fitting = List<(Size, Int)>()
  for index, decision in world.decisions {
    passage = decision.passage
    if text[from..to] == passage.part
        and text[..from].last_items(passage.before.size) == passage.before
        and text[to..].first_items(passage.after.size) == passage.after
        and choices.has(decision.choice) {
      fitting.push((index, passage.before.size + passage.after.size))
    }
  }

  most = fitting.map(each => each.1).max()
  decisions = fitting.filter(each => each.1 == most).map(each => each.0)
  [choice] = Set.of(decisions.map(index => world.decisions[index].choice)).keys() else return none
  Verdict { choice, decisions }
}

fn character_verdict(world: World, text: [Char], best: [List<Piece>], at: Int) -> Verdict? {
  choices = choices_at(best, at).keys().map(char => List.filled(1, char))
  if choices.size > 1 { verdict(world, text, at, at + 1, choices) } else { none }
}

// Returns the chosen division, with each settled character's choice put first.
fn with_characters_settled(world: World, text: [Char], best: [List<Piece>]) -> List<Piece> {
  var pieces = copy best[0], at = 0
  for edit piece in pieces {
    for edit choices in piece.choices {
      if character_verdict(world, text, best, at) is some(found) {
        choices.insert(0, found.choice[0])
      }

      at += 1
    }
  }

  pieces
}

fn would_join(left: [Char], right: [Char]) -> Bool {
  left.last() is some('a' | 'T' | '2' | 'の') and right.first() is some('a' | 'T' | '2' | 'の')
}

// Returns how many of the first words a term replaces, and the targets that it may take there.
// `before` is the output so far.
fn first_term(world: World, before: [Char], pieces: [Piece]) -> (Int, List<List<Char>>)? {
  for count in reverse 1..=pieces.size {
    if pieces[..count].any(piece => piece.is_name) { continue }
    var targets = List<List<Char>>()
    for (source, target) in world.terms {
      if would_join(before, target) or would_join(target, spelled(pieces[count..])) { continue }
      if spelled(pieces[..count]) == source { targets.push(target) }
    }

    if not targets.is_empty() { return (count, targets) }
  }

  none
}

fn breaks_at(pieces: [Piece], at: Int) -> Bool {
  List.filled_by(pieces.size + 1, count => spelled(pieces[..count]).size).has(at)
}

// `places` has, for each character of the input, the part of the text that it became.
pub data Regional {
  text: List<Char>,
  places: List<(Int, Int)>,
  unreplaced: List<Int>,  // The positions in the input that no term took.
  term_marks: List<Mark>,
  settled_terms: List<Settled>,
}

pub fn regional(world: World, input: [Char], best: [List<Piece>]) -> Regional {
  pieces = with_characters_settled(world, input, best)
  var text = List<Char>(), places = List<(Int, Int)>(), next = 0
  var term_marks = List<Mark>(), settled_terms = List<Settled>(), unreplaced = List<Int>()
  while next < pieces.size {
    if first_term(world, text, pieces[next..]) is some((count, targets)) {
      term = spelled(pieces[next..next + count])
      (from, to) = (places.size, places.size + term.size)
      is_tied = best.any(other => not breaks_at(other, from) or not breaks_at(other, to))
      words = Set.of(if is_tied { targets + [term] } else { targets }).keys()
      is_guess = is_tied or words.size > 1
      found = if is_guess { verdict(world, input, from, to, words) } else { none }
      word = found?.choice else targets[0]
      (start, end) = (text.size, text.size + word.size)
      term_choices = words.map(each => Text.from_chars(each))
      mark = Mark { source_at: from, start, end, choices: [], term_choices }
      if found is some(Verdict { decisions, .. }) {
        settled_terms.push(Settled { mark, choice: Text.from_chars(word), decisions })
      } else if is_guess {
        term_marks.push(mark)
      }

      for _ in term { places.push((start, end)) }
      text.extend(word)
      next += count
    } else {
      for char in spelled(pieces[next..next + 1]) {
        unreplaced.push(places.size)
        places.push((text.size, text.size + 1))
        text.push(char)
      }

      next += 1
    }
  }

  Regional { text, places, unreplaced, term_marks, settled_terms }
}

fn Verdict.of(item: Settled) -> Verdict {
  Verdict { choice: item.choice.char_list(), decisions: item.decisions }
}

test "words, text, marks and what's settled are those of the model" (seed: u64) {
  var rng = random.new(seed)
  undecided = World.random(edit rng)
  for round in 0..40 {
    text = sample_text(edit rng, undecided)
    world = if round < 20 { undecided } else { undecided.deciding(edit rng, text) }
    converter = world.converter()
    input = Text.from_chars(text)
    best = best_divisions(world, text)
    expect converter.words(input).map(word => word.char_count())
      == best[0].map(piece => piece.choices.size)

    result = converter.convert(input)
    expected = regional(world, text, best)
    expect result.text == Text.from_chars(expected.text)
    expect result.marked("", "") == result.text
    expect result.marks.filter(mark => mark.is_on_term()) == expected.term_marks
    expect result.settled.filter(item => item.mark.is_on_term()) == expected.settled_terms
    settled_marks = result.settled.map(item => item.mark)
    for marks in [result.marks, settled_marks] {
      expect marks.map(mark => (mark.source_at, not mark.is_on_term())).is_sorted()
    }

    doubts = List.filled_by(text.size, at => Int(at)).filter(at => choices_at(best, at).size > 1)
    character_marks = result.marks.filter(mark => not mark.is_on_term())
    expect character_marks.map(mark => Int(mark.source_at))
      == doubts.filter(at => character_verdict(world, text, best, at) is none)
    settled_characters = result.settled.filter(item => not item.mark.is_on_term())
    expect settled_characters.map(item => (Int(item.mark.source_at), Verdict.of(item)))
      == doubts.filter_map(at => (at, try character_verdict(world, text, best, at)))
    for mark in character_marks + settled_characters.map(item => item.mark) {
      expect mark.choices.sorted() == choices_at(best, mark.source_at).keys().sorted()
      expect mark.choices[0] == spelled(best[0])[mark.source_at]
      expect (Int(mark.start), Int(mark.end)) == expected.places[mark.source_at]
    }
  }
}
