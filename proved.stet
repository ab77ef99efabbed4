// Rules that span several calls, proved on the package's own public functions. This file has no
// "pub module" line, so users can't import it.

import ./core/division { Division, is_covered }
import ./core/draft { Draft }
import ./core/lexicon { Lexicon, listed_for }
import ./core/overlaps { Overlaps }
import ./core/proofs/deletion
import ./core/proofs/same_terms {
  are_among, are_settled_among, outputs_agree, restyled_alike, rewrites_agree, sorted_out_alike,
}
import ./core/proofs/twins { Setting }
import ./core/quotation { changes_only_quotes }
import ./core/redundancy
import ./core/steps { Steps }
import ./hanzi { Character, Conversion, Converter, Phrase, Tables, Width }

// Whatever `convert` returns can be shown.
pub fn convert_and_show(converter: Converter, text: Str, open: Str, close: Str) -> Text {
  claim never panics
  claim terminates

  converter.convert(text).marked(open, close)
}

// Converts a text with a character table alone.
pub fn convert_by_characters(characters: List<Character>, text: Str) -> Conversion {
  spec input = text.char_list()
  spec output = result.text.char_list()

  // A character becomes the first counterpart in its first row, or stays if it has no row.
  claim every at, char in input {
    output.get(at) == (characters.first_where(row => row.source == char)?.counterparts[0] else char)
  }

  // It's marked just when its rows give it some other counterpart too.
  claim every at, char in input {
    (any mark in result.marks { mark.source_at == at }) == any row in characters {
      row.source == char and any form in row.counterparts { output.get(at) != form }
    }
  }

  converter = Converter(Tables { characters })
  converted = converter.convert(text)
  source = text.char_list()
  best = converter.lexicon.divide(source)
  plain = Draft(converter.lexicon, source, best)
  prove every at in 0..source.size { follows_rows(plain, at, characters, source[at]) } by {
    converts_alone(converter.lexicon, characters, source, best, plain, at)
  }

  converted
}

spec fn follows_rows(draft: Draft, at: Int, characters: [Character], char: Char) -> Bool {
  draft.chars.get(at)
      == (characters.first_where(row => row.source == char)?.counterparts[0] else char)
    and (any mark in draft.marks { mark.source_at == at }) == any row in characters {
      row.source == char and any form in row.counterparts { draft.chars.get(at) != form }
    }
}

proof fn converts_alone(
  lexicon: Lexicon,
  characters: [Character],
  text: [Char],
  best: Division,
  draft: Draft,
  at: Int,
) {
  require lexicon.phrases.is_empty(), lexicon.names().is_empty(), lexicon.has_characters(characters)
  require lexicon.explains(text, best, none),
    draft.converts(lexicon, text, best),
    0 <= at < text.size
  claim follows_rows(draft, at, characters, text[at])

  forms = lexicon.lone_forms(text[at])
  is_covered(best.chosen, text.size, at)
  lists_the_rows(characters, text[at])
  prove every word in best.contenders {
    word.kind is :character and lexicon.forms(text, word, at) == forms
  }

  prove draft.chars.get(at) == forms.first()
  if draft.marks.first_where(each => each.source_at == at) is some(mark) {
    prove mark.choices[1] != mark.choices[0] and forms.has(mark.choices[1])
  } else {
    prove every form in forms { draft.chars.get(at) == form }
  }
}

proof fn lists_the_rows(characters: [Character], char: Char) {
  claim listed_for(characters, char).first()
    == characters.first_where(row => row.source == char)?.counterparts[0]
  claim every form: Char {
    listed_for(characters, char).has(form)
      == any row in characters { row.source == char and row.counterparts.has(form) }
  }

  if characters.size > 0 { lists_the_rows(characters[..characters.size - 1], char) }
}

// Converts a text without the tables' quotation style, and then with it.
pub fn convert_without_and_with_style(tables: Tables, text: Str) -> (Conversion, Conversion) {
  claim changes_only_quotes(
    tables.quotation_style,
    result.0.text.char_list(),
    result.1.text.char_list(),
  )
  claim result.0.marks == result.1.marks and result.0.settled == result.1.settled

  plain = Converter(Tables { ..tables, quotation_style: none })
  styled = Converter(tables)
  prove identical(plain.lexicon, styled.lexicon)
    and identical(plain.vocabulary, styled.vocabulary)
    and identical(plain.decisions, styled.decisions)
  (plain.convert(text), styled.convert(text))
}

// The division into words and the worksheet are the same whatever the style.
pub fn divide_and_ask_in_any_style(tables: Tables, text: Str, texts: [Text], width: Width) -> Bool {
  claim result

  plain = Converter(Tables { ..tables, quotation_style: none })
  styled = Converter(tables)
  plain.words(text) == styled.words(text)
    and plain.worksheet(texts, width) == styled.worksheet(texts, width)
}

// Converts a text with the tables as they are, and again after deleting any of the phrases that
// `redundant_phrases` lists: those whose indexes are in `unwanted`.
pub fn convert_before_and_after(
  tables: Tables,
  unwanted: [Size],
  text: Str,
) -> (Conversion, Conversion) {
  // The text is the same, and so is each mark's place, its guess and its set of choices, whether
  // it's on a character or on a term. So is all that's settled, with its choice and decisions.
  // - That the choices after the guess keep their order is only tested.
  claim result.0.text == result.1.text
  claim are_among(result.0.marks, result.1.marks) and are_among(result.1.marks, result.0.marks)
  claim are_settled_among(result.0.settled, result.1.settled)
    and are_settled_among(result.1.settled, result.0.settled)

  full = Converter(tables)
  listed = full.redundant_phrases()
  var phrases = List<Phrase>(), kept = List<Size>()
  for index, phrase in tables.phrases {
    invariant phrases.size == kept.size and every at, origin in kept {
      origin < index
        and tables.phrases[origin] == phrases[at]
        and every earlier in kept[..at] { earlier < origin }
    }

    invariant every done in 0..index {
      kept.has(done) or any found in listed { found.index == done }
    }

    if unwanted.has(index) and listed.any(found => found.index == index) { continue }
    phrases.push(phrase)
    kept.push(index)
  }

  pruned = Converter(Tables { ..tables, phrases })
  before = full.convert(text)
  after = pruned.convert(text)

  spec input = text.char_list()
  spec one = Steps(full.lexicon, full.vocabulary, full.decisions, full.quotation_style, input)
  spec other =
    Steps(pruned.lexicon, pruned.vocabulary, pruned.decisions, pruned.quotation_style, input)
  prove identical(full.vocabulary, pruned.vocabulary)
    and identical(full.decisions, pruned.decisions)
  prove identical(one.matches, other.matches)
  prove deletion.is_pruned(full.lexicon, pruned.lexicon, kept)
  prove every overlaps: Overlaps {
    if redundancy.justifies(overlaps, full.lexicon, full.vocabulary, full.decisions, listed) {
      rewrites_agree(one.regional, other.regional)
        and rewrites_agree(other.regional, one.regional)
        and one.decided.chars == other.decided.chars
    }
  } by {
    change = deletion.Deletion {
      full: deletion.unpruned(full.lexicon, input, one.division),
      pruned: Setting { lexicon: pruned.lexicon, text: input, best: other.division, origins: kept },
      vocabulary: full.vocabulary,
      decisions: full.decisions,
      overlaps,
    }

    prove change.is_fair()
    outputs_agree(
      change, one.plain, other.plain, one.matches, one.decided, other.decided, one.regional,
      other.regional,
    )
  }

  prove full.lexicon.in_names(input) == pruned.lexicon.in_names(input)
  prove one.styled == other.styled
  proof restyled_alike(one.decided.chars, input, one.styled, one.regional, other.regional)
  proof sorted_out_alike(
    one.matches, one.regional, before.marks, before.settled, other.regional, after.marks,
    after.settled,
  )
  proof sorted_out_alike(
    one.matches, other.regional, after.marks, after.settled, one.regional, before.marks,
    before.settled,
  )
  (before, after)
}
