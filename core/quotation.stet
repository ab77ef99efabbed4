// Puts the quotation marks of a converted text in one style. This comes last, so that the tables
// and the decisions see them as the input spells them.

import ./foreign_quotes
import ./lexicon { Lexicon }
import ./settling { Outcome }

// Taiwan's 「 」 and 『 』, or the mainland's “ ” and ‘ ’.
pub type Style = corner | curly

pub table in_style(style: Style, char: Char) -> Char {
  :corner | '“'  => '「'
  :corner | '”'  => '」'
  :corner | '‘'  => '『'
  :corner | '’'  => '』'
  :curly  | '「' => '“'
  :curly  | '」' => '”'
  :curly  | '『' => '‘'
  :curly  | '』' => '’'
  _       | _    => char
}

// `outcome` is what the input became. Its replacements stay as the vocabulary spells them, and
// protected names and the marks of other scripts stay as the input does.
pub fn restyle(take outcome: Outcome, style: Style?, lexicon: Lexicon, input: [Char]) -> Outcome {
  wanted = style else return outcome
  is_protected = lexicon.protection(input)
  is_foreign = foreign_quotes.in_text(input)
  is_kept = List.filled_by(input.size, at => is_protected[at] or is_foreign[at])
  var done: Size = 0, place: Size = 0
  for term in outcome.found {
    restyle_from(edit outcome.chars, place, wanted, is_kept[done..term.start])
    place += term.start - done + term.word.size
    done = term.end
  }

  restyle_from(edit outcome.chars, place, wanted, is_kept[done..])
  outcome
}

// Restyles a character from `place` on for each item of `is_kept`, unless that's true.
fn restyle_from(edit output: List<Char>, place: Size, style: Style, is_kept: [Bool]) {
  for at, stays in is_kept {
    if not stays { output[place + at] = in_style(style, output[place + at]) }
  }
}
