// Compares the quotation styles with a slow model that judges each quote on its own. It only knows
// the characters that `random_dialogue` draws, of which a, 2 and の are another script's.

import random
import ./conversion_model { best_divisions, is_in_name, regional }
import ./worlds { World, quotation_marks, random_dialogue, sample_text }

fn is_inside_word(line: [Char], at: Int) -> Bool {
  line[at] is '‘' | '’' and [at - 1, at + 1].all(side => line.get(side) is some('a' | '2' | 'の'))
}

fn holds_chinese(chars: [Char]) -> Bool { chars.any(char => not "“”‘’·a ,2の".contains("{char}")) }

// Where the quote is that this one closes, if it closes any.
fn opening(line: [Char], at: Int) -> Int? {
  if line[at] is not '”' | '’' or is_inside_word(line, at) { return none }
  opener = if line[at] == '”' { '“' } else { '‘' }
  for earlier in reverse 0..at {
    if is_inside_word(line, earlier) { continue }
    if line[earlier] == opener { return earlier }
    if line[earlier] == line[at] { return none }
  }

  none
}

fn leads_to_word(line: [Char], from: Int, step: Int) -> Bool {
  var at = from
  while line.get(at) is some(' ' | ',' | '2') { at += step }
  line.get(at) is some('a' | 'の')
}

fn is_in_foreign_pair(line: [Char], at: Int) -> Bool {
  for last in at..line.size {
    first = opening(line, last) else continue
    if first > at or holds_chinese(line[first..last]) { continue }
    if line.get(first - 1) == ' ' and leads_to_word(line, first - 1, -1) { return true }
    if line.get(last + 1) == ' ' and leads_to_word(line, last + 1, 1) { return true }
  }

  false
}

fn has_foreign_text(line: [Char], from: Int, step: Int) -> Bool {
  var at = from + step
  while line.get(at) is some('“' | '”' | '‘' | '’' | '·' | ' ' | ',') { at += step }
  line.get(at) is some('a' | '2' | 'の')
}

fn foreign_sides(line: [Char], at: Int) -> Int {
  [-1, 1].count(step => has_foreign_text(line, at, step))
}

// Where each pair of single quotes has its ‘ and its ’.
fn single_pairs(line: [Char]) -> List<(Int, Int)> {
  quotes = List
    .filled_by(line.size, at => Int(at))
    .filter(at => line[at] == '‘' or (line[at] == '’' and foreign_sides(line, at) < 2))
  var pairs = List<(Int, Int)>()
  for index, first in quotes {
    next = quotes.get(index + 1) else break
    if line[first] == '‘' and line[next] == '’' { pairs.push((first, next)) }
  }

  pairs
}

fn is_foreign_single(line: [Char], at: Int) -> Bool {
  match foreign_sides(line, at) {
    0 => false
    2 => true
    else => not single_pairs(line).any(((first, last)) => {
      at == first or (at == last and not is_foreign_single(line, first))
    })
  }
}

// A “ is open if no stretch of the line that begins with it has as many ” as “.
fn is_measurement(line: [Char], at: Int) -> Bool {
  if line[at] != '”' or line.get(at - 1) != '2' { return false }
  for start, char in line[..at] {
    stretches = List.filled_by(at - start, size => line[start..start + size + 1])
    if char == '“' and not stretches.any(is_balanced) { return false }
  }

  true
}

fn is_balanced(chars: [Char]) -> Bool {
  chars.count(char => char == '“') == chars.count(char => char == '”')
}

// Whether the quotation mark at this place is another script's, by the rules in NOTES.md.
fn is_foreign_quote(text: [Char], place: Int) -> Bool {
  start = (text[..place].find_last_where(char => char == '\n') else -1) + 1
  line = text[start..][..text[start..].find('\n') else text.size - start]
  at = place - start
  has_han = line.any(char => char is '一'..='\u{9fff}')
  is_chinese = has_han or (line.any(char => "。「」『』".contains("{char}")) and not line.has('の'))
  if line.any(char => char is 'a' | 'の') and not is_chinese { return true }
  if line[at] is '‘' | '’' { return is_foreign_single(line, at) }
  is_in_foreign_pair(line, at) or is_measurement(line, at)
}

fn restyled(world: World, input: [Char]) -> Text {
  unstyled = regional(world, input, best_divisions(world, input))
  var text = copy unstyled.text

  // A name's quote has no say about the others, any more than a dot would.
  judged = List.filled_by(input.size, at => {
    if input[at] is '“' | '”' | '‘' | '’' and is_in_name(world, input, at) {
      '·'
    } else {
      input[at]
    }
  })

  for at in unstyled.unreplaced {
    for (curly, corner) in quotation_marks {
      (from, to) = if world.style == :corner { (curly, corner) } else { (corner, curly) }
      if input[at] == from
          and not is_in_name(world, input, at)
          and not is_foreign_quote(judged, at) {
        text[unstyled.places[at].0] = to
      }
    }
  }

  Text.from_chars(text)
}

test "the text in a quotation style is that of the model" (seed: u64) {
  var rng = random.new(seed)
  plain = World.random(edit rng)
  for _ in 0..20 {
    sample = sample_text(edit rng, plain)
    (world, text) = plain.deciding(edit rng, sample).quoting(edit rng, sample)
    expect world.converter().convert(Text.from_chars(text)).text == restyled(world, text)
  }
}

test "the quotation marks that are left to other scripts are those of the model" (seed: u64) {
  var rng = random.new(seed)
  for round in 0..200 {
    text = ['好'] + random_dialogue(edit rng, rng.below(20))
    name = text[rng.below(text.size)..].first_items(1 + rng.below(3))
    names: List<List<Char>> = if round < 100 { [] } else { [name] }
    world = World { phrases: [], terms: [], names, style: :corner }
    expect world.converter().convert(Text.from_chars(text)).text == restyled(world, text)
  }
}
