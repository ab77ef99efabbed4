// Names what each step of a conversion makes of its input, and says what's true of each. The claims
// of `Converter.convert` are written in these terms. Nothing here runs.

part proofs/steps

import ./char_kinds { is_han }
import ./decisions { Decisions, Matches }
import ./display
import ./division { Division }
import ./draft { Draft, Mark, spares }
import ./entries { carries }
import ./foreign_quotes
import ./lexicon { Lexicon, names_are_words }
import ./quotation { Style, changes_only_quotes, with_quotes }
import ./settling { Outcome, Settled }
import ./vocabulary {
  Replacement, Rewrite, Vocabulary, are_real, carries_fixed, is_mark_of, spelling_is_written,
  spellings_are_safe, term_at, written, written_as_is, written_as_spelling, written_grows,
}

// A step that has a variable in conversion.stet has the same name here.
pub spec data Steps {
  lexicon: Lexicon,
  vocabulary: Vocabulary,
  decisions: Decisions,
  style: Style?,
  input: List<Char>,
  division: Division,
  plain: Draft,            // The input as the character table and the phrases convert it.
  matches: Matches,        // The decisions, as they bear on the input.
  decided: Draft,          // `plain`, with each settled character respelled.
  regional: Rewrite,       // `decided` with its terms replaced, and every guess still marked.
  unstyled: Outcome,       // `regional`, with the settled guesses set apart.
  is_foreign: List<Bool>,  // Which of the input's quotes are judged to be another script's.
  styled: List<Char>,      // The input, with its other quotes in the style.
}

pub spec fn Steps.new(
  lexicon: Lexicon,
  vocabulary: Vocabulary,
  decisions: Decisions,
  style: Style?,
  input: [Char],
) -> Steps {
  division = lexicon.divide(input)
  plain = Draft(lexicon, input, division)
  matches = decisions.matches(input)
  decided = settling.settle_characters(plain, matches)
  regional = vocabulary.apply(decided, division, matches)
  unstyled = settling.finish(plain, division, vocabulary, matches)
  is_foreign = foreign_quotes.in_text(input, lexicon.in_names(input))
  styled = quotation.styled_input(style, lexicon, input, is_foreign)
  Steps {
    lexicon,
    vocabulary,
    decisions,
    style,
    input,
    division,
    plain,
    matches,
    decided,
    regional,
    unstyled,
    is_foreign,
    styled,
  }
}

// The division is the best, and each character is converted by its word, and marked if in doubt.
pub spec fn Steps.convert_by_best_division(self) -> Bool {
  @lexicon.is_best(@input, @division)
    and @division.breaks_ties()
    and @lexicon.explains(@input, @division, none)
    and @plain.converts(@lexicon, @input, @division)
}

// The characters are settled first, by these decisions about this input.
pub spec fn Steps.settle_characters(self) -> Bool {
  @matches.table.all == @decisions.all
    and @matches.input == @input
    and settling.respells(@matches, @plain, @decided)
}

// The vocabulary replaces whole words and marks its guesses, and the marks move with the text.
pub spec fn Steps.replace_terms(self) -> Bool {
  @vocabulary.gives(@decided, @division, @matches, @regional)
    and @unstyled.chars == @regional.output.chars
}

// Each guess is either left as a mark or listed as settled, and the style has no say in that.
pub spec fn Steps.sort_out_guesses(self, marks: [Mark], settled: [Settled]) -> Bool {
  settling.sorts_out(@matches, @regional, marks, settled)
    and marks == @unstyled.marks
    and settled == @unstyled.settled
}

// The style changes each quote that isn't a name's, another script's or in a term.
pub spec fn Steps.restyle_quotes(self, output: [Char]) -> Bool {
  restyled = with_quotes(@decided.chars, @input, @styled, @regional.found)
  quotation.follows_style(@style, @lexicon, @input, @is_foreign, @styled)
    and foreign_quotes.are_plausible(@input, @is_foreign)
    and output == written(restyled, @regional.found, @input.size)
}

// Names and other scripts come back whole and in order, but for the quotes that the style changed.
pub spec fn Steps.spare_names_and_other_scripts(self, output: [Char]) -> Bool {
  expected = with_quotes(@input, @input, @styled, @regional.found)
  any places: List<Size> { carries(expected, @lexicon.fixed(@input), output, places) }
}

// Whether the output is as long as the plain draft, and decisions changed only marked characters.
pub spec fn Steps.change_only_guesses(self, output: [Char]) -> Bool {
  output.size == @plain.chars.size and every at, char in @unstyled.chars {
    char == @plain.chars[at] or any mark in @plain.marks { mark.source_at == at }
  }
}
