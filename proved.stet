// Rules that span several calls, proved on the package's own public functions. This file has no
// "pub module" line, so users can't import it.

import ./core/draft { Draft }
import ./core/overlaps { Overlaps }
import ./core/proofs/deletion
import ./core/proofs/same_terms { are_among, outputs_agree }
import ./core/proofs/twins { Setting }
import ./core/redundancy
import ./hanzi { Conversion, Converter, Phrase, Tables }

// Whatever `convert` returns can be shown.
pub fn convert_and_show(converter: Converter, text: Str, open: Str, close: Str) -> Text {
  claim never panics
  claim terminates

  converter.convert(text).marked(open, close)
}

// Converts a text with the tables as they are, and again after deleting any of the phrases that
// `redundant_phrases` lists: those whose indexes are in `unwanted`.
pub fn convert_before_and_after(
  tables: Tables,
  unwanted: [Size],
  text: Str,
) -> (Conversion, Conversion) {
  // The text is the same, and so is each mark's place, its guess and its set of choices.
  // - That the choices after the guess keep their order is only tested.
  claim result.0.text == result.1.text
  claim are_among(result.0.marks, result.1.marks) and are_among(result.1.marks, result.0.marks)

  full = Converter(tables)
  listed = full.redundant_phrases()
  var phrases = List<Phrase>(), kept = List<Size>()
  for index, phrase in tables.phrases {
    invariant phrases.size == kept.size and every at, origin in kept {
      origin < index
        and tables.phrases[origin] == phrases[at]
        and every earlier in kept[..at] { earlier < origin }
    }

    invariant every done in 0..index {
      kept.has(done) or any found in listed { found.index == done }
    }

    if unwanted.has(index) and listed.any(found => found.index == index) { continue }
    phrases.push(phrase)
    kept.push(index)
  }

  pruned = Converter(Tables { ..tables, phrases })
  before = full.convert(text)
  after = pruned.convert(text)

  input = text.char_list()
  best = full.lexicon.divide(input)
  new_best = pruned.lexicon.divide(input)
  plain = Draft(full.lexicon, input, best)
  new_plain = Draft(pruned.lexicon, input, new_best)
  output = Draft { chars: before.text.char_list(), marks: before.marks }
  new_output = Draft { chars: after.text.char_list(), marks: after.marks }
  prove identical(full.vocabulary, pruned.vocabulary)
  prove full.lexicon.names() == pruned.lexicon.names()
  prove deletion.is_pruned(full.lexicon, pruned.lexicon, kept)
  prove every overlaps: Overlaps {
    if redundancy.justifies(overlaps, full.lexicon, full.vocabulary, listed) {
      output.chars == new_output.chars
        and are_among(before.marks, after.marks)
        and are_among(after.marks, before.marks)
    }
  } by {
    change = deletion.Deletion {
      full: deletion.unpruned(full.lexicon, input, best),
      pruned: Setting { lexicon: pruned.lexicon, text: input, best: new_best, origins: kept },
      vocabulary: full.vocabulary,
      overlaps,
    }

    prove change.is_fair()
    outputs_agree(change, plain, new_plain, output, new_output)
  }

  (before, after)
}
