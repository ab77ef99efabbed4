// Converts between Simplified and Traditional Chinese, with tables that the caller supplies.
//
// The tables decide the direction. A text is divided into words, and each word is converted by its
// phrase, or by the character table if it's a character on its own. The regional vocabulary is
// then applied to the result. Every guess is marked, unless the editors' decisions settle it.
// Last, the quotation marks are put in the caller's style, if there is one.

pub module

must only panic explicitly

import ./core/conversion
import ./core/decisions { Decisions }
import ./core/display
import ./core/draft
import ./core/entries
import ./core/lexicon { Lexicon }
import ./core/quotation
import ./core/reader
import ./core/reasons
import ./core/redundancy
import ./core/settling
import ./core/steps { Steps }
import ./core/vocabulary { Vocabulary }
import ./core/worksheet

pub type Character = entries.Character
pub type Phrase = entries.Phrase
pub type Term = entries.Term
pub type Decision = entries.Decision
pub type Passage = entries.Passage
pub type BadEntry = entries.BadEntry
pub type BadLine = reader.BadLine
pub type Reason = entries.Reason
pub type QuotationStyle = quotation.Style
pub type Mark = draft.Mark
pub type Settled = settling.Settled
pub type Worksheet = worksheet.Worksheet
pub type Question = worksheet.Question
pub type Place = worksheet.Place
pub type UnusedDecision = worksheet.UnusedDecision
pub type Width = worksheet.Width
pub type RedundantPhrase = redundancy.RedundantPhrase
pub type Redundancy = reasons.Redundancy

pub data Tables {
  characters: List<Character> = [],
  phrases: List<Phrase> = [],
  vocabulary: List<Term> = [],
  protected_names: List<Text> = [],  // Spelled as they are in the input.
  decisions: List<Decision> = [],
  quotation_style: QuotationStyle? = none,  // With none, quotation marks stay as they are.
}

// Reads lines such as "发 發 髮", which have a character and its counterparts, the likeliest first.
pub fn parse_characters(text: Str) -> List<Character> fails BadLine { reader.characters(text) }

// Reads lines such as "头发 頭髮 12", whose weight may be left out. A line with several conversions
// gives a phrase for each, all with the same weight.
pub fn parse_phrases(text: Str) -> List<Phrase> fails BadLine { reader.phrases(text) }

// Reads lines such as "軟件 軟體". Of several targets for one source, the first is used and marked.
pub fn parse_vocabulary(text: Str) -> List<Term> fails BadLine { reader.terms(text) }

// Reads lines such as "头发[干]了 乾", which have input with a part in brackets, and its choice.
pub fn parse_decisions(text: Str) -> List<Decision> fails BadLine { reader.decisions(text) }

// The converted text, and a mark for each character or term that had to be guessed, in order.
// A guess that decisions settled is in `settled` instead, in the same order.
pub data Conversion { text: Text, marks: List<Mark>, settled: List<Settled> = [] }

// Returns the text with each uncertain part between `open` and `close`. If you make or edit a
// Conversion yourself, its marks have to stay inside its text, but may be in any order.
pub fn Conversion.marked(self, open: Str = "[", close: Str = "]") -> Text {
  spec chars = @text.char_list()

  claim if display.are_apart_or_coincide(@marks) {
    result.char_list()
      == display.delimited(chars, @marks, open.char_list(), close.char_list(), chars.size)
  }

  all = @text.char_list()
  if not @marks.all(mark => mark.start <= mark.end <= all.size) {
    panic("a mark is outside the text")
  }

  Text.from_chars(display.delimit(all, @marks, open.char_list(), close.char_list()))
}

// Build one for each direction, and use it for any number of texts. The fields are `internal` so
// that proved.stet can state rules about them.
pub type Converter {
  internal readonly lexicon: Lexicon,
  internal readonly vocabulary: Vocabulary,
  internal readonly decisions: Decisions,
  internal readonly quotation_style: QuotationStyle?,
}

pub fn Converter.new(take tables: Tables) -> Converter {
  claim result.lexicon.phrases == (old tables).phrases
    and result.vocabulary.terms == (old tables).vocabulary
    and result.decisions.all == (old tables).decisions
    and result.quotation_style == (old tables).quotation_style
  claim result.lexicon.has_characters((old tables).characters)
  claim result.lexicon.names().size == (old tables).protected_names.size
  claim every index, name in (old tables).protected_names {
    result.lexicon.names()[index] == name.char_list()
  }

  Converter {
    lexicon: Lexicon(tables.characters, take tables.phrases, tables.protected_names),
    vocabulary: Vocabulary(take tables.vocabulary),
    decisions: Decisions(take tables.decisions),
    quotation_style: tables.quotation_style,
  }
}

// Returns the converted text, with its guesses. core/conversion.stet takes the steps, and
// core/steps.stet defines what's claimed of them.
pub fn Converter.convert(self, text: Str) -> Conversion {
  spec steps = Steps(@lexicon, @vocabulary, @decisions, @quotation_style, text.char_list())
  spec output = result.text.char_list()

  claim never panics
  claim terminates

  // Whatever the tables say, protected names and other scripts come back as they were.
  claim steps.spare_names_and_other_scripts(output)

  // Each step does its job, in this order.
  claim steps.convert_by_best_division()
  claim steps.settle_characters()
  claim steps.replace_terms()
  claim steps.sort_out_guesses(result.marks, result.settled)
  claim steps.restyle_quotes(output)
  claim quotation.changes_only_quotes(@quotation_style, steps.unstyled.chars, output)

  // Both lists of guesses are in order, and no guess is in both.
  claim display.are_in_order(result.marks, output.size)
    and display.are_apart_or_coincide(result.marks)
  claim display.are_in_order(result.settled.map(item => item.mark), output.size)
  claim settling.are_unmarked(result.settled, result.marks)

  // A guess is settled to one of its own choices. The text has that choice there, unless it's a
  // character which a term may have replaced.
  claim every item in result.settled { item.is_own_choice() }
  claim every item in result.settled {
    if item.mark.is_on_term() or @vocabulary.terms.is_empty() { item.is_in(output) }
  }

  // What follows if there's no style, no vocabulary or no decision.
  claim if @quotation_style is none {
    output == steps.unstyled.chars and steps.styled == steps.input
  }

  claim if @vocabulary.terms.is_empty() {
    result.text.char_count() == text.char_count() and steps.change_only_guesses(output)
  }

  claim if @decisions.all.is_empty() {
    steps.decided == steps.plain
      and result.marks == steps.regional.output.marks
      and result.settled.is_empty()
  }

  claim if @vocabulary.terms.is_empty() and @decisions.all.is_empty() {
    steps.unstyled.chars == steps.plain.chars and result.marks == steps.plain.marks
  }

  outcome =
    conversion.convert(@lexicon, @vocabulary, @decisions, @quotation_style, text.char_list())
  converted = Text.from_chars(outcome.chars)
  prove converted.char_list() == outcome.chars
  proof steps.do_no_harm(outcome)
  Conversion { text: converted, marks: outcome.marks, settled: outcome.settled }
}

// Lists the marks that are still open in these texts, with one question for those that are alike in
// `width` characters on each side, and the decisions that settled nothing there. Each question also
// counts the other guesses that its answer may fit.
pub fn Converter.worksheet(self, texts: [Text], width: Width) -> Worksheet {
  worksheet.of_texts(@lexicon, @vocabulary, @decisions, texts, width)
}

// Returns the division that `convert` uses. A character that's in no phrase is a word of its own.
pub fn Converter.words(self, text: Str) -> List<Text> {
  spec input = text.char_list()
  spec division = @lexicon.divide(input)

  claim result.size == division.chosen.size
  claim every index, word in division.chosen {
    result[index].char_list() == input[word.start..word.end]
  }

  source = text.char_list()
  best = @lexicon.divide(source)
  best.chosen.map(word => Text.from_chars(source[word.start..word.end]))
}

// Returns phrases that add nothing, in the table's order. Deleting any or all of them changes
// nothing that `convert` returns, for any input, while the other tables and decisions stay the
// same.
//
// It leaves out any that it can't be sure of, and may find more once those have been deleted.
pub fn Converter.redundant_phrases(self) -> List<RedundantPhrase> {
  // None that holds a name, is outweighed or repeats another is missed. That deleting them is safe
  // is claimed in proved.stet.
  claim every index in 0..@lexicon.phrases.size {
    if reasons.is_never_chosen(@lexicon, index) {
      any found in result { found.index == index }
    }
  }

  claim every found in result { @lexicon.phrases.get(found.index) == found.phrase }

  // None is listed twice, so deleting by index from the last to the first takes no other phrase.
  claim redundancy.are_in_order(result)

  redundancy.redundant_phrases(@lexicon, @vocabulary, @decisions)
}

// Returns the other phrases that convert the same on their own without their entry, whichever of
// the redundant ones are deleted too. They can only matter by where they divide a text. Deleting
// one may change its neighbors, so try real text first.
pub fn Converter.boundary_phrases(self) -> List<Phrase> {
  redundancy.boundary_phrases(@lexicon, @vocabulary, @decisions, @quotation_style)
}
