// Compares the package with a slow model that lists every division of a text.

import hanzi { Mark, Passage, Place, Question, Settled }
import random
import ./worlds { World, character_table, quotation_marks, random_dialogue, random_text }

// A word, with the choices for each of its characters.
data Piece { choices: List<List<Char>>, weight: Int, is_name: Bool }

fn is_in_name(world: World, text: [Char], at: Int) -> Bool {
  for name in world.names {
    for start in 0..=at {
      end = start + name.size
      if at < end <= text.size and text[start..end] == name { return true }
    }
  }

  false
}

fn pieces_at(world: World, text: [Char], at: Int) -> List<Piece> {
  is_name = is_in_name(world, text, at)
  row = character_table.first_where(each => each.0 == text[at])
  alone: List<Char> = if row is some(listed) and not is_name {
    listed.1.char_list()
  } else {
    [text[at]]
  }

  var pieces: List<Piece> = [Piece { choices: [alone], weight: 0, is_name }]
  for phrase in world.phrases {
    size = phrase.source.size
    if text[at..].first_items(size) != phrase.source { continue }
    if List.filled_by(size, offset => is_in_name(world, text, at + offset)).has(true) { continue }
    choices = phrase.target.map(char => List.filled(1, char))
    pieces.push(Piece { choices, weight: phrase.weight, is_name: false })
  }

  pieces
}

fn divisions(world: World, text: [Char], at: Int) -> List<List<Piece>> {
  if at == text.size { return [[]] }
  var all = List<List<Piece>>()
  for piece in pieces_at(world, text, at) {
    for rest in divisions(world, text, at + piece.choices.size) { all.push([piece] + rest) }
  }

  all
}

// Returns the divisions with the greatest total, beginning with the one whose words are longest.
fn best_divisions(world: World, text: [Char]) -> List<List<Piece>> {
  all = divisions(world, text, 0)
  most = all.map(pieces => pieces.sum(piece => piece.weight)).max()
  all
    .filter(pieces => pieces.sum(piece => piece.weight) == most)
    .sorted_by(pieces => pieces.map(piece => -piece.choices.size))
}

fn spelled(pieces: [Piece]) -> List<Char> {
  pieces.flat_map(piece => piece.choices.map(choices => choices[0]))
}

fn choices_at(best: [List<Piece>], at: Int) -> Set<Char> {
  Set.of(best.flat_map(pieces => copy pieces.flat_map(piece => piece.choices)[at]))
}

// The choice that the decisions settle `text[from..to]` to, if they do, and those that counted.
data Verdict { choice: List<Char>, decisions: List<Size> }

fn verdict(world: World, text: [Char], from: Int, to: Int, choices: [List<Char>]) -> Verdict? {
  var fitting = List<(Size, Int)>()
  for index, decision in world.decisions {
    passage = decision.passage
    if text[from..to] == passage.part
        and text[..from].last_items(passage.before.size) == passage.before
        and text[to..].first_items(passage.after.size) == passage.after
        and choices.has(decision.choice) {
      fitting.push((index, passage.before.size + passage.after.size))
    }
  }

  most = fitting.map(each => each.1).max()
  decisions = fitting.filter(each => each.1 == most).map(each => each.0)
  [choice] = Set.of(decisions.map(index => world.decisions[index].choice)).keys() else return none
  Verdict { choice, decisions }
}

fn character_verdict(world: World, text: [Char], best: [List<Piece>], at: Int) -> Verdict? {
  choices = choices_at(best, at).keys().map(char => List.filled(1, char))
  if choices.size > 1 { verdict(world, text, at, at + 1, choices) } else { none }
}

// Returns the chosen division, with each settled character's choice put first.
fn with_characters_settled(world: World, text: [Char], best: [List<Piece>]) -> List<Piece> {
  var pieces = copy best[0], at = 0
  for edit piece in pieces {
    for edit choices in piece.choices {
      if character_verdict(world, text, best, at) is some(found) {
        choices.insert(0, found.choice[0])
      }

      at += 1
    }
  }

  pieces
}

fn would_join(left: [Char], right: [Char]) -> Bool {
  left.last() is some('a' | 'T' | '2' | 'の') and right.first() is some('a' | 'T' | '2' | 'の')
}

// Returns how many of the first words a term replaces, and the targets that it may take there.
// `before` is the output so far.
fn first_term(world: World, before: [Char], pieces: [Piece]) -> (Int, List<List<Char>>)? {
  for count in reverse 1..=pieces.size {
    if pieces[..count].any(piece => piece.is_name) { continue }
    var targets = List<List<Char>>()
    for (source, target) in world.terms {
      if would_join(before, target) or would_join(target, spelled(pieces[count..])) { continue }
      if spelled(pieces[..count]) == source { targets.push(target) }
    }

    if not targets.is_empty() { return (count, targets) }
  }

  none
}

fn breaks_at(pieces: [Piece], at: Int) -> Bool {
  List.filled_by(pieces.size + 1, count => spelled(pieces[..count]).size).has(at)
}

// `places` has, for each character of the input, the part of the text that it became.
data Regional {
  text: List<Char>,
  places: List<(Int, Int)>,
  unreplaced: List<Int>,  // The positions in the input that no term took.
  term_marks: List<Mark>,
  settled_terms: List<Settled>,
}

fn regional(world: World, input: [Char], best: [List<Piece>]) -> Regional {
  pieces = with_characters_settled(world, input, best)
  var text = List<Char>(), places = List<(Int, Int)>(), next = 0
  var term_marks = List<Mark>(), settled_terms = List<Settled>(), unreplaced = List<Int>()
  while next < pieces.size {
    if first_term(world, text, pieces[next..]) is some((count, targets)) {
      term = spelled(pieces[next..next + count])
      (from, to) = (places.size, places.size + term.size)
      is_tied = best.any(other => not breaks_at(other, from) or not breaks_at(other, to))
      words = Set.of(if is_tied { targets + [term] } else { targets }).keys()
      is_guess = is_tied or words.size > 1
      found = if is_guess { verdict(world, input, from, to, words) } else { none }
      word = found?.choice else targets[0]
      (start, end) = (text.size, text.size + word.size)
      term_choices = words.map(each => Text.from_chars(each))
      mark = Mark { source_at: from, start, end, choices: [], term_choices }
      if found is some(Verdict { decisions, .. }) {
        settled_terms.push(Settled { mark, choice: Text.from_chars(word), decisions })
      } else if is_guess {
        term_marks.push(mark)
      }

      for _ in term { places.push((start, end)) }
      text.extend(word)
      next += count
    } else {
      for char in spelled(pieces[next..next + 1]) {
        unreplaced.push(places.size)
        places.push((text.size, text.size + 1))
        text.push(char)
      }

      next += 1
    }
  }

  Regional { text, places, unreplaced, term_marks, settled_terms }
}

// Half of the text is made of the tables' own phrases, which random characters seldom spell.
fn sample_text(edit rng: random.Rng, world: World) -> List<Char> {
  var text = List<Char>()
  for _ in 0..rng.below(3) {
    text.extend(random_text(edit rng, rng.below(3)))
    if rng.choice(world.phrases) is some(phrase) { text.extend(phrase.source) }
  }

  text
}

fn Verdict.of(item: Settled) -> Verdict {
  Verdict { choice: item.choice.char_list(), decisions: item.decisions }
}

test "words, text, marks and what's settled are those of the model" (seed: u64) {
  var rng = random.new(seed)
  undecided = World.random(edit rng)
  for round in 0..40 {
    text = sample_text(edit rng, undecided)
    world = if round < 20 { undecided } else { undecided.deciding(edit rng, text) }
    converter = world.converter()
    input = Text.from_chars(text)
    best = best_divisions(world, text)
    expect converter.words(input).map(word => word.char_count())
      == best[0].map(piece => piece.choices.size)

    result = converter.convert(input)
    expected = regional(world, text, best)
    expect result.text == Text.from_chars(expected.text)
    expect result.marked("", "") == result.text
    expect result.marks.filter(mark => mark.is_on_term()) == expected.term_marks
    expect result.settled.filter(item => item.mark.is_on_term()) == expected.settled_terms
    settled_marks = result.settled.map(item => item.mark)
    for marks in [result.marks, settled_marks] {
      expect marks.map(mark => (mark.source_at, not mark.is_on_term())).is_sorted()
    }

    doubts = List.filled_by(text.size, at => Int(at)).filter(at => choices_at(best, at).size > 1)
    character_marks = result.marks.filter(mark => not mark.is_on_term())
    expect character_marks.map(mark => Int(mark.source_at))
      == doubts.filter(at => character_verdict(world, text, best, at) is none)
    settled_characters = result.settled.filter(item => not item.mark.is_on_term())
    expect settled_characters.map(item => (Int(item.mark.source_at), Verdict.of(item)))
      == doubts.filter_map(at => (at, try character_verdict(world, text, best, at)))
    for mark in character_marks + settled_characters.map(item => item.mark) {
      expect mark.choices.sorted() == choices_at(best, mark.source_at).keys().sorted()
      expect mark.choices[0] == spelled(best[0])[mark.source_at]
      expect (Int(mark.start), Int(mark.end)) == expected.places[mark.source_at]
    }
  }
}

// Takes characters one at a time from `at`, in the direction of `step`.
fn context(text: [Char], at: Int, step: Int, width: Int) -> List<Char> {
  var chars = List<Char>()
  while chars.size < width {
    char = text.get(at + step * chars.size) else break
    if char is ' ' | '[' | ']' | '#' { break }
    chars.push(char)
  }

  if step < 0 { chars.reversed() } else { chars }
}

// Each of these marks in a text, with the start and the end of its part of the input.
fn with_parts(world: World, text: [Char], marks: [Mark]) -> List<(Mark, Size, Int)> {
  places = regional(world, text, best_divisions(world, text)).places
  marks.map(mark => {
    from = mark.source_at
    size = if mark.is_on_term() { places.count(place => place == places[from]) } else { 1 }
    (mark, from, from + size)
  })
}

// Each of a text's guesses, marked or settled, with the whole text as its context.
fn guesses(world: World, text: [Char]) -> List<Passage> {
  result = world.converter().convert(Text.from_chars(text))
  with_parts(world, text, result.marks + result.settled.map(item => item.mark))
    .map(((_, from, to)) => Passage {
      before: text[..from],
      part: text[from..to],
      after: text[to..],
    })
}

fn has_passage(guess: Passage, passage: Passage) -> Bool {
  guess.part == passage.part
    and guess.before.ends_with(passage.before)
    and guess.after.starts_with(passage.after)
}

// The question that each of a text's open marks would be on its own.
fn lone_questions(world: World, text_index: Size, text: [Char], width: Int) -> List<Question> {
  marks = world.converter().convert(Text.from_chars(text)).marks
  with_parts(world, text, marks).map(((mark, from, to)) => {
    Question {
      passage: Passage {
        before: context(text, from - 1, -1, width),
        part: text[from..to],
        after: context(text, to, 1, width),
      },
      is_on_term: mark.is_on_term(),
      choices: if mark.is_on_term() {
        mark.term_choices
      } else {
        mark.choices.map(char => "{char}")
      },
      places: [Place { text_index, source_at: from }],
    }
  })
}

fn are_alike(one: Question, other: Question) -> Bool {
  one.is_on_term == other.is_on_term
    and one.passage == other.passage
    and Set.of(one.choices) == Set.of(other.choices)
}

test "the worksheet is that of the model" (seed: u64) {
  var rng = random.new(seed), texts = List<List<Char>>()
  var world = World.random(edit rng)
  for _ in 0..rng.below(8) {
    var text = sample_text(edit rng, world)
    if rng.below(2) == 0 {
      text.insert(rng.below(text.size + 1), [' ', '[', ']', '#'][rng.below(4)])
    }

    if rng.below(4) == 0 {
      world = world.deciding(edit rng, text.filter(char => Int(char) >= Int('a')))
    }

    texts.push(text)
  }

  converter = world.converter()
  inputs = texts.map(text => Text.from_chars(text))
  settled = inputs.flat_map(input => converter.convert(input).settled)
  all_guesses = texts.flat_map(text => guesses(world, text))
  for width in 0..4 {
    var questions = List<Question>()
    for text_index, text in texts {
      for lone in lone_questions(world, text_index, text, width) {
        if questions.find_where(other => are_alike(lone, other)) is some(index) {
          questions[index].places.extend(lone.places)
        } else {
          questions.push(lone)
        }
      }
    }

    for edit question in questions {
      question.other_guesses =
        all_guesses.count(guess => has_passage(guess, question.passage)) - question.places.size
    }

    sheet = converter.worksheet(inputs, width)
    expect sheet.questions == questions.sorted_by(question => -question.places.size)
    expect sheet.unused.map(each => each.index)
      == List
        .filled_by(world.decisions.size, index => Size(index))
        .filter(index => not settled.any(item => item.decisions.has(index)))
  }
}

fn is_inside_word(line: [Char], at: Int) -> Bool {
  line[at] is '‘' | '’' and would_join(line[..at], line[at + 1..])
}

fn holds_chinese(chars: [Char]) -> Bool { chars.any(char => not "“”‘’·a ,2の".contains("{char}")) }

// Where the mark is that this one closes, if it closes any.
fn opening(line: [Char], at: Int) -> Int? {
  if line[at] is not '”' | '’' or is_inside_word(line, at) { return none }
  opener = if line[at] == '”' { '“' } else { '‘' }
  for earlier in reverse 0..at {
    if is_inside_word(line, earlier) { continue }
    if line[earlier] == opener { return earlier }
    if line[earlier] == line[at] { return none }
  }

  none
}

fn leads_to_word(line: [Char], from: Int, step: Int) -> Bool {
  var at = from
  while line.get(at) is some(' ' | ',' | '2') { at += step }
  line.get(at) is some('a' | 'の')
}

fn is_in_foreign_pair(line: [Char], at: Int) -> Bool {
  for last in at..line.size {
    first = opening(line, last) else continue
    if first > at or holds_chinese(line[first..last]) { continue }
    if line.get(first - 1) == ' ' and leads_to_word(line, first - 1, -1) { return true }
    if line.get(last + 1) == ' ' and leads_to_word(line, last + 1, 1) { return true }
  }

  false
}

fn has_foreign_text(line: [Char], from: Int, step: Int) -> Bool {
  var at = from + step
  while line.get(at) is some('“' | '”' | '‘' | '’' | '·' | ' ' | ',') { at += step }
  line.get(at) is some('a' | '2' | 'の')
}

fn foreign_sides(line: [Char], at: Int) -> Int {
  [-1, 1].count(step => has_foreign_text(line, at, step))
}

// Where each pair of single marks has its ‘ and its ’.
fn single_pairs(line: [Char]) -> List<(Int, Int)> {
  marks = List
    .filled_by(line.size, at => Int(at))
    .filter(at => line[at] == '‘' or (line[at] == '’' and foreign_sides(line, at) < 2))
  var pairs = List<(Int, Int)>()
  for index, first in marks {
    next = marks.get(index + 1) else break
    if line[first] == '‘' and line[next] == '’' { pairs.push((first, next)) }
  }

  pairs
}

fn is_foreign_single(line: [Char], at: Int) -> Bool {
  match foreign_sides(line, at) {
    0 => false
    2 => true
    else => not single_pairs(line).any(((first, last)) => {
      at == first or (at == last and not is_foreign_single(line, first))
    })
  }
}

// A “ is open if no stretch of the line that begins with it has as many ” as “.
fn is_measurement(line: [Char], at: Int) -> Bool {
  if line[at] != '”' or line.get(at - 1) != '2' { return false }
  for start, char in line[..at] {
    stretches = List.filled_by(at - start, size => line[start..start + size + 1])
    if char == '“' and not stretches.any(is_balanced) { return false }
  }

  true
}

fn is_balanced(chars: [Char]) -> Bool {
  chars.count(char => char == '“') == chars.count(char => char == '”')
}

// Whether the quotation mark at this place is another script's, by the rules in NOTES.md.
fn is_foreign_mark(text: [Char], place: Int) -> Bool {
  start = (text[..place].find_last_where(char => char == '\n') else -1) + 1
  line = text[start..][..text[start..].find('\n') else text.size - start]
  at = place - start
  has_han = line.any(char => char is '一'..='\u{9fff}')
  is_chinese = has_han or (line.any(char => "。「」『』".contains("{char}")) and not line.has('の'))
  if line.any(char => char is 'a' | 'の') and not is_chinese { return true }
  if line[at] is '‘' | '’' { return is_foreign_single(line, at) }
  is_in_foreign_pair(line, at) or is_measurement(line, at)
}

fn restyled(world: World, input: [Char]) -> Text {
  unstyled = regional(world, input, best_divisions(world, input))
  var text = copy unstyled.text

  // A name's mark has no say about the others, any more than a dot would.
  judged = List.filled_by(input.size, at => {
    if input[at] is '“' | '”' | '‘' | '’' and is_in_name(world, input, at) {
      '·'
    } else {
      input[at]
    }
  })

  for at in unstyled.unreplaced {
    for (curly, corner) in quotation_marks {
      (from, to) = if world.style == :corner { (curly, corner) } else { (corner, curly) }
      if input[at] == from
          and not is_in_name(world, input, at)
          and not is_foreign_mark(judged, at) {
        text[unstyled.places[at].0] = to
      }
    }
  }

  Text.from_chars(text)
}

test "the text in a quotation style is that of the model" (seed: u64) {
  var rng = random.new(seed)
  plain = World.random(edit rng)
  for _ in 0..20 {
    sample = sample_text(edit rng, plain)
    (world, text) = plain.deciding(edit rng, sample).quoting(edit rng, sample)
    expect world.converter().convert(Text.from_chars(text)).text == restyled(world, text)
  }
}

test "the quotation marks that are left to other scripts are those of the model" (seed: u64) {
  var rng = random.new(seed)
  for round in 0..200 {
    text = ['好'] + random_dialogue(edit rng, rng.below(20))
    name = text[rng.below(text.size)..].first_items(1 + rng.below(3))
    names: List<List<Char>> = if round < 100 { [] } else { [name] }
    world = World { phrases: [], terms: [], names, style: :corner }
    expect world.converter().convert(Text.from_chars(text)).text == restyled(world, text)
  }
}
