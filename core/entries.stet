// The rows of a user's tables. Each is checked as it's made, so a converter never holds one that
// could change another script or the length of a text.

import unicode

// Says which entry was refused, and why.
pub data BadEntry { source: Text, reason: Reason }

pub table Reason       | explanation: Str {
  empty                | "needs some text on both sides"
  not_one_character    | "should have one character on the left, and single counterparts"
  different_length     | "should have as many characters on the right as on the left"
  changes_other_script | "would change text that isn't Chinese"
  bad_weight           | "needs a weight that's a whole number from 1 to 2^63 - 1"
}

pub BadEntry is Shown {
  fn text(self) -> Text { "the entry \"{@source}\" {@reason.explanation}" }
}

// A character and what it may become, with the likeliest counterpart first.
pub type Character { pub readonly source: Char, pub readonly counterparts: List<Char> }
  claim are_counterparts(@source, @counterparts)

// Whether there's something to choose, and no choice changes another script.
pub spec fn are_counterparts(source: Char, choices: [Char]) -> Bool {
  choices.size > 0 and every choice in choices { is_han(source) or choice == source }
}

// Each character of `counterparts` is one counterpart, as in `Character('发', "發髮")`.
pub fn Character.new(source: Char, counterparts: Str) -> Character fails BadEntry {
  chars = counterparts.char_list()
  if chars.is_empty() { fail BadEntry { source: "{source}", reason: :empty } }
  if not chars.all(counterpart => may_become(source, counterpart)) {
    fail BadEntry { source: "{source}", reason: :changes_other_script }
  }

  Character { source, counterparts: chars }
}

// A word and its conversion, character for character. The weight is what the word adds to the score
// of a division that has it.
pub type Phrase {
  pub readonly source: List<Char>,
  pub readonly target: List<Char>,
  pub readonly weight: Int,
}
  claim @source.size == @target.size > 0 and @weight > 0
  claim every at, char in @source { is_han(char) or @target[at] == char }

// With no weight, a phrase weighs the square of its length, so that it beats any of its own parts
// that have none either.
pub fn Phrase.new(source: Str, target: Str, weight: Int? = none) -> Phrase fails BadEntry {
  from = source.char_list()
  to = target.char_list()
  if from.is_empty() or to.is_empty() { fail BadEntry { source, reason: :empty } }
  if from.size != to.size { fail BadEntry { source, reason: :different_length } }
  for at, char in from {
    if not may_become(char, to[at]) { fail BadEntry { source, reason: :changes_other_script } }
  }

  // A character on its own weighs 0, so a phrase that weighed no more could never settle anything.
  if weight is some(given) and given < 1 { fail BadEntry { source, reason: :bad_weight } }
  Phrase { source: from, target: to, weight: weight else { from.size * from.size } }
}

pub Phrase is Shown {
  fn text(self) -> Text {
    "{Text.from_chars(@source)} {Text.from_chars(@target)} {@weight}"
  }
}

// A regional preference. Its source is spelled as it is after conversion, and its target may be of
// any length.
pub type Term { pub readonly source: List<Char>, pub readonly target: List<Char> }

// A source that holds another script, as SQL注入 does, needs a target with exactly the same runs of
// it. A run at either end has to stay there, since it may be part of a longer word: K歌 → 唱K would
// make O唱K手 of OK歌手.
pub fn Term.new(source: Str, target: Str) -> Term fails BadEntry {
  if source.is_empty() or target.is_empty() { fail BadEntry { source, reason: :empty } }
  foreign = other_scripts(source)
  if not foreign.is_empty() and foreign != other_scripts(target) {
    fail BadEntry { source, reason: :changes_other_script }
  }

  from = source.char_list()
  to = target.char_list()
  for (outer, becomes) in [(from.first(), to.first()), (from.last(), to.last())] {
    if outer is some(char) and not is_han(char) and becomes != char {
      fail BadEntry { source, reason: :changes_other_script }
    }
  }

  Term { source: from, target: to }
}

fn other_scripts(text: Str) -> List<Str> {
  unicode.split_where(text, is_han).filter(run => not run.is_empty())
}

pub fn is_han(char: Char) -> Bool { unicode.script(char) == :han }

fn may_become(from: Char, to: Char) -> Bool { from == to or (is_han(from) and is_han(to)) }
