// Takes a text through the steps of a conversion, for everything that needs one.

import ./decisions { Decisions, Matches }
import ./division { Division, is_tiling }
import ./draft { Draft }
import ./lexicon { Lexicon }
import ./quotation { Style }
import ./settling { Outcome }
import ./vocabulary { Vocabulary }

pub fn convert(
  lexicon: Lexicon,
  vocabulary: Vocabulary,
  decisions: Decisions,
  style: Style?,
  input: [Char],
) -> Outcome {
  division = lexicon.divide(input)
  plain = Draft(lexicon, input, division)
  matches = decisions.matches(input)
  complete(plain, division, lexicon, vocabulary, matches, style)
}

// The later steps, for a caller that has divided `matches.input` and drafted it itself.
pub fn complete(
  take plain: Draft,
  division: Division,
  lexicon: Lexicon,
  vocabulary: Vocabulary,
  matches: Matches,
  style: Style?,
) -> Outcome {
  proved require plain.chars.size == matches.input.size and plain.has_marks_in_place()
  proved require is_tiling(division.chosen, plain.chars.size)
  proved require every word in division.contenders { word.start < word.end <= plain.chars.size }

  unstyled = settling.finish(plain, division, vocabulary, matches)
  quotation.restyle(unstyled, style, lexicon, matches.input)
}
