// The rows of a user's tables. Each is checked as it's made, so a converter never holds one that
// could change another script or the length of a text.

import ./char_kinds { is_han }
import ./reader

// Says which entry was refused, and why.
pub data BadEntry { source: Text, reason: Reason }

pub table Reason       | explanation: Str {
  empty                | "needs some text on both sides"
  not_one_character    | "should have one character on the left, and single counterparts"
  different_length     | "should have as many characters on the right as on the left"
  changes_other_script | "would change text that isn't Chinese"
  bad_weight           | "needs a weight that's a whole number from 1 to 2^63 - 1"
  bad_brackets         | "needs just one pair of square brackets, around a part that isn't empty"
  several_choices      | "should have just one choice"
  unwritable           | "holds white space, a bracket or a # where no line can"
  not_a_choice         | "doesn't have that among its choices"
}

pub BadEntry is Shown {
  fn text(self) -> Text { "the entry \"{@source}\" {@reason.explanation}" }
}

// A character and what it may become, with the likeliest counterpart first.
pub type Character { pub readonly source: Char, pub readonly counterparts: List<Char> }
  claim are_counterparts(@source, @counterparts)

// Whether there's something to choose, and no choice changes another script.
pub spec fn are_counterparts(source: Char, choices: [Char]) -> Bool {
  choices.size > 0 and every choice in choices { is_han(source) or choice == source }
}

// Each character of `counterparts` is one counterpart, as in `Character('发', "發髮")`.
pub fn Character.new(source: Char, counterparts: Str) -> Character fails BadEntry {
  spec listed = counterparts.char_list()

  claim succeeds
    == (listed.size > 0
      and every each in listed { each == source or (is_han(source) and is_han(each)) })
  claim if succeeds { result.source == source and result.counterparts == listed }

  chars = counterparts.char_list()
  if chars.is_empty() { fail BadEntry { source: "{source}", reason: :empty } }
  if not chars.all(counterpart => may_become(source, counterpart)) {
    fail BadEntry { source: "{source}", reason: :changes_other_script }
  }

  Character { source, counterparts: chars }
}

// A word and its conversion, character for character. The weight is what the word adds to the score
// of a division that has it.
pub type Phrase {
  pub readonly source: List<Char>,
  pub readonly target: List<Char>,
  pub readonly weight: Int,
}
  claim @source.size == @target.size > 0 and @weight > 0
  claim every at, char in @source { is_han(char) or @target[at] == char }

// With no weight, a phrase weighs the square of its length, so that it beats any of its own parts
// that have none either.
pub fn Phrase.new(source: Str, target: Str, weight: Int? = none) -> Phrase fails BadEntry {
  spec left = source.char_list()
  spec right = target.char_list()
  spec given_or_square = weight else { left.size * left.size }

  claim succeeds
    == (left.size == right.size > 0
      and 1 <= given_or_square <= Int.max_value()
      and every at, char in left { char == right[at] or (is_han(char) and is_han(right[at])) })

  claim if succeeds {
    result.source == left and result.target == right and result.weight == given_or_square
  }

  from = source.char_list()
  to = target.char_list()
  if from.is_empty() or to.is_empty() { fail BadEntry { source, reason: :empty } }
  if from.size != to.size { fail BadEntry { source, reason: :different_length } }
  for at, char in from {
    if not may_become(char, to[at]) { fail BadEntry { source, reason: :changes_other_script } }
  }

  // A character on its own weighs 0, so a phrase that weighed no more could never settle anything.
  if weight is some(given) and given < 1 { fail BadEntry { source, reason: :bad_weight } }
  score = weight
    else from.size.checked_mul(from.size)
    else fail BadEntry { source, reason: :bad_weight }
  Phrase { source: from, target: to, weight: score }
}

pub Phrase is Shown {
  fn text(self) -> Text {
    "{Text.from_chars(@source)} {Text.from_chars(@target)} {@weight}"
  }
}

// A regional preference. Its source is spelled as it is after conversion, and its target may be of
// any length.
pub type Term { pub readonly source: List<Char>, pub readonly target: List<Char> }
  claim @source.size > 0 and @target.size > 0
  claim keeps_other_scripts(@source, @target, places_in(@source, @target))

// Whether the characters of other scripts are carried to these places. One at either end has to
// stay there, beside whatever the text has next to the term.
pub spec fn keeps_other_scripts(source: [Char], target: [Char], places: [Int]) -> Bool {
  carries(source, source.map(char => not is_han(char)), target, places)
    and every at, char in source {
      is_han(char)
        or ((at > 0 or places[at] == 0) and (at < source.size - 1 or places[at] == target.size - 1))
    }
}

// Pairs the characters of other scripts in order, and says where each of the source's is in the
// target. The places of Han characters mean nothing.
pub spec fn places_in(source: [Char], target: [Char]) -> [Int] {
  claim result.size == source.size

  range_list(0, source.size).map(at => if not_han(source).find(at) is some(index) {
    not_han(target).get(index) else 0
  } else {
    0
  })
}

spec fn not_han(chars: [Char]) -> [Int] {
  range_list(0, chars.size).filter(at => chars.get(at) is some(char) and not is_han(char))
}

// Whether each fixed character of `input` is unchanged at its place in `output`. They're in the
// same order, and nothing has come between two that were neighbors.
pub spec fn carries(input: [Char], is_fixed: [Bool], output: [Char], places: [Int]) -> Bool {
  input.size == is_fixed.size == places.size and every at, place in places {
    if is_fixed[at] {
      output.get(place) == input[at] and every earlier in 0..at {
        if is_fixed[earlier] {
          places[earlier] < place and if earlier + 1 == at { places[earlier] + 1 == place }
        }
      }
    }
  }
}

// A source that holds another script, as SQL注入 does, needs a target with exactly the same runs of
// it. A run at either end has to stay there, since it may be part of a longer word: K歌 → 唱K would
// make O唱K手 of OK歌手.
pub fn Term.new(source: Str, target: Str) -> Term fails BadEntry {
  claim if succeeds {
    result.source == source.char_list() and result.target == target.char_list()
  }

  claim if source.size > 0 and target.size > 0 and source.char_list().all(is_han) { succeeds }

  from = source.char_list()
  to = target.char_list()
  if from.is_empty() or to.is_empty() { fail BadEntry { source, reason: :empty } }
  before = other_scripts(from)
  after = other_scripts(to)
  if not before.is_empty() and before.size != after.size {
    fail BadEntry { source, reason: :changes_other_script }
  }

  for index, at in before {
    place = after[index]
    is_kept = to[place] == from[at]
      and (at > 0 or place == 0)
      and (at < from.size - 1 or place == to.size - 1)
      and (index == 0 or (before[index - 1] + 1 == at) == (after[index - 1] + 1 == place))
    if not is_kept { fail BadEntry { source, reason: :changes_other_script } }
  }

  Term { source: from, target: to }
}

// Returns the positions of the characters that aren't Han, in order.
fn other_scripts(chars: [Char]) -> List<Size> {
  claim result == not_han(chars)
  claim every at in result { at < chars.size and not is_han(chars[at]) }
  claim every at, char in chars { is_han(char) or result.has(at) }
  claim every later, at in result {
    every earlier in result[..later] { earlier < at }
  }

  var found = List<Size>()
  for at, char in chars {
    invariant found
      == range_list(0, at).filter(each => chars.get(each) is some(other) and not is_han(other))

    if not is_han(char) { found.push(at) }
  }

  found
}

// A part of an input text, and its context on each side.
pub data Passage { before: List<Char>, part: List<Char>, after: List<Char> }

pub Passage is Shown {
  fn text(self) -> Text {
    "{Text.from_chars(@before)}[{Text.from_chars(@part)}]{Text.from_chars(@after)}"
  }
}

// An editor's choice for a passage's part. It may hold any characters, since it only ever picks
// among the choices that a mark already has.
pub type Decision { pub readonly passage: Passage, pub readonly choice: List<Char> }
  claim @passage.part.size > 0 and @choice.size > 0

// The arguments are in a line's order, so `Decision("头发", "干", "了", "乾")` is `头发[干]了 乾`.
pub fn Decision.new(before: Str, part: Str, after: Str, choice: Str) -> Decision fails BadEntry {
  claim succeeds == (part.char_list().size > 0 and choice.char_list().size > 0)
  claim if succeeds {
    result.passage.before == before.char_list()
      and result.passage.part == part.char_list()
      and result.passage.after == after.char_list()
      and result.choice == choice.char_list()
  }

  passage = Passage { before: before.char_list(), part: part.char_list(), after: after.char_list() }
  chosen = choice.char_list()
  if passage.part.is_empty() or chosen.is_empty() {
    fail BadEntry { source: "{passage}", reason: :empty }
  }

  Decision { passage, choice: chosen }
}

// Returns a line for a table of decisions, with no line end. It's read back here, so that what may
// be written can't drift from what's read.
pub fn Decision.line(self) -> Text fails BadEntry {
  claim if succeeds { reader.decisions(result) == [self] }

  // A byte order mark would be dropped from the very start of a table.
  indent = if @passage.before.first() == '\u{feff}' { " " } else { "" }
  line = "{indent}{@passage} {Text.from_chars(@choice)}"
  reads_back = (reader.decisions(line) == [self]) catch _ { false }
  if not reads_back { fail BadEntry { source: "{@passage}", reason: :unwritable } }
  line
}

fn may_become(from: Char, to: Char) -> Bool { from == to or (is_han(from) and is_han(to)) }
