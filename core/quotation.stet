// Puts the quotation marks of a converted text in one style. This comes last, so that the tables
// and the decisions see them as the input spells them.
//
// In the code, a quotation mark or an apostrophe is a "quote", since a "mark" is on a guess.

part proofs/quotation

import ./char_kinds { is_han }
import ./foreign_quotes
import ./lexicon { Lexicon }
import ./settling { Outcome }
import ./vocabulary {
  Replacement, are_real, term_at, written, written_as_is, written_as_spelling, written_grows,
}

// Taiwan's 「 」 and 『 』, or the mainland's “ ” and ‘ ’.
pub type Style = corner | curly

pub table in_style(style: Style, char: Char) -> Char {
  :corner | '“'  => '「'
  :corner | '”'  => '」'
  :corner | '‘'  => '『'
  :corner | '’'  => '』'
  :curly  | '「' => '“'
  :curly  | '」' => '”'
  :curly  | '『' => '‘'
  :curly  | '』' => '’'
  _       | _    => char
}

// This says again what the table does, so that one slip can't change both.
pub spec fn is_counterpart(style: Style?, char: Char, other: Char) -> Bool {
  (style == :corner and are_twins(char, other)) or (style == :curly and are_twins(other, char))
}

spec fn are_twins(curly: Char, corner: Char) -> Bool {
  (curly == '“' and corner == '「')
    or (curly == '”' and corner == '」')
    or (curly == '‘' and corner == '『')
    or (curly == '’' and corner == '』')
}

// Whether the texts differ only in quotes, each of which became its one counterpart.
pub spec fn changes_only_quotes(style: Style?, before: [Char], after: [Char]) -> Bool {
  before.size == after.size
    and every at, char in before { after[at] == char or is_counterpart(style, char, after[at]) }
}

// Whether the quotes that changed are just those that aren't in a name or another script's.
pub spec fn follows_style(
  style: Style?,
  lexicon: Lexicon,
  input: [Char],
  is_foreign: [Bool],
  styled: [Char],
) -> Bool {
  changes_only_quotes(style, input, styled) and every at, char in input {
    if lexicon.is_in_name(input, at) or is_foreign.get(at) == true {
      styled[at] == char
    } else {
      every other: Char {
        if is_counterpart(style, char, other) { styled[at] == other }
      }
    }
  }
}

// These characters, with each quote that `styled` changed in the input, unless a term replaces it.
pub spec fn with_quotes(
  chars: [Char],
  input: [Char],
  styled: [Char],
  found: [Replacement],
) -> [Char] {
  claim result.size == chars.size
  claim every at, char in chars {
    result[at]
      == if term_at(found, at) is none
          and styled.get(at) is some(quote)
          and input.get(at) != quote {
            quote
          } else {
            char
          }
  }

  range_list(0, chars.size)
    .map(
      at => if term_at(found, at) is none
          and styled.get(at) is some(quote)
          and input.get(at) != quote {
        quote
      } else {
        chars.get(at) else ' '
      }
    )
}

// The input with its quotes in the style, apart from those of names and other scripts.
pub spec fn styled_input(
  style: Style?,
  lexicon: Lexicon,
  input: [Char],
  is_foreign: [Bool],
) -> [Char] {
  claim follows_style(style, lexicon, input, is_foreign, result)

  wanted = style else return input
  range_list(0, input.size).map(at => {
    char = input.get(at) else ' '
    if lexicon.is_in_name(input, at) or is_foreign.get(at) == true {
      char
    } else {
      in_style(wanted, char)
    }
  })
}

fn style_input(style: Style, lexicon: Lexicon, input: [Char]) -> List<Char> {
  claim result
    == styled_input(style, lexicon, input, foreign_quotes.in_text(input, lexicon.in_names(input)))

  is_protected = lexicon.protection(input)
  is_foreign = foreign_quotes.in_text(input, is_protected)
  List.filled_by(input.size, at => {
    if is_protected[at] or is_foreign[at] { input[at] } else { in_style(style, input[at]) }
  })
}

// `outcome` is what the input became, whose replacements stay as the vocabulary spells them.
pub fn restyle(take outcome: Outcome, style: Style?, lexicon: Lexicon, input: [Char]) -> Outcome {
  spec found = (old outcome).found
  spec decided = (old outcome).decided
  spec is_foreign = foreign_quotes.in_text(input, lexicon.in_names(input))
  spec restyled =
    with_quotes(decided, input, styled_input(style, lexicon, input, is_foreign), found)

  proved require outcome.comes_from_text(input.size)
  claim never panics
  claim result.chars == written(restyled, found, input.size)
  claim result.marks == (old outcome).marks and result.settled == (old outcome).settled
  claim result.found == found

  wanted = style else return outcome
  styled = style_input(wanted, lexicon, input)
  proof stays_real(decided, input, styled, found)
  var done: Size = 0, place: Size = 0
  for index, term in outcome.found {
    invariant done == if index == 0 { 0 } else { found[index - 1].end }
    invariant is_written_to(outcome.chars, decided, restyled, found, done, place)

    spec before = outcome.chars
    proof has_room(decided, found, done, term.start)
    copy_quotes(edit outcome.chars, place, input[done..term.start], styled[done..term.start])
    proof passes_gap(before, outcome.chars, decided, input, styled, found, done, term.start, place)
    proof passes_term(outcome.chars, decided, restyled, found, term, place + term.start - done)
    place += term.start - done + term.spelling.size
    done = term.end
  }

  spec before_last = outcome.chars
  proof has_room(decided, found, done, input.size)
  copy_quotes(edit outcome.chars, place, input[done..], styled[done..])
  proof passes_gap(
    before_last, outcome.chars, decided, input, styled, found, done, input.size, place,
  )
  outcome
}

// Copies the quotes that changed in a part of the input, which the output has from `place` on.
fn copy_quotes(edit output: List<Char>, place: Size, input: [Char], styled: [Char]) {
  proved require input.size == styled.size and place + input.size <= output.size
  claim has_copied(old output, output, place, input, styled, input.size)

  for at, char in styled {
    if char != input[at] { output[place + at] = char }
  }
}
