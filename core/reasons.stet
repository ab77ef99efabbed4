// The reasons why a phrase may add nothing, and exactly what each of them means.

import ./division { Division, Word, total_weight }
import ./draft { Draft }
import ./entries { Phrase }
import ./lexicon { Lexicon }
import ./overlaps { Overlaps }
import ./trie { occurs_at, runs_into }
import ./vocabulary { Vocabulary }

pub table Redundancy | explanation: Str {
  holds_name         | "holds a protected name, so it never applies"
  outweighed         | "always loses to a heavier division of the same characters"
  repeated           | "repeats an earlier entry"
  no_effect          | "converts the same without its entry, and affects nothing around it"
}

// Whether the reason is true of the phrase with this index.
pub spec fn is_reason(
  reason: Redundancy,
  lexicon: Lexicon,
  vocabulary: Vocabulary,
  overlaps: Overlaps,
  index: Int,
) -> Bool {
  phrase = lexicon.phrases.get(index) else return false
  match reason {
    :holds_name => holds_name(lexicon, phrase)
    :outweighed => is_outweighed(lexicon, phrase)
    :repeated => lexicon.phrases[..index].has(phrase)
    :no_effect => is_idle(lexicon, vocabulary, overlaps, index)
      or is_aloof(lexicon, vocabulary, overlaps, index)
  }
}

// Whether one of the first three reasons is true, which are all found whenever they are.
pub spec fn is_never_chosen(lexicon: Lexicon, index: Int) -> Bool {
  phrase = lexicon.phrases.get(index) else return false
  holds_name(lexicon, phrase)
    or is_outweighed(lexicon, phrase)
    or lexicon.phrases[..index].has(phrase)
}

pub spec fn holds_name(lexicon: Lexicon, phrase: Phrase) -> Bool {
  any at in 0..phrase.source.size { lexicon.is_in_name(phrase.source, at) }
}

pub spec fn is_outweighed(lexicon: Lexicon, phrase: Phrase) -> Bool {
  any other: List<Word> {
    lexicon.is_division(phrase.source, other) and total_weight(other) > phrase.weight
  }
}

// Whether all of the phrase's group only restate the character table, and keep no term out.
pub spec fn is_idle(
  lexicon: Lexicon,
  vocabulary: Vocabulary,
  overlaps: Overlaps,
  index: Int,
) -> Bool {
  every other, phrase in lexicon.phrases {
    if overlaps.groups.get(other) == overlaps.groups.get(index) {
      restates(lexicon, phrase) and lets_terms_in(vocabulary, phrase.target)
    }
  }
}

// Whether nothing crosses the phrase, it keeps no term out, and on its own it isn't needed.
pub spec fn is_aloof(
  lexicon: Lexicon,
  vocabulary: Vocabulary,
  overlaps: Overlaps,
  index: Int,
) -> Bool {
  phrase = lexicon.phrases.get(index) else return false
  overlaps.is_crossed.get(index) == false
    and lets_terms_in(vocabulary, phrase.target)
    and is_needless(lexicon, phrase.source, index)
}

pub spec fn restates(lexicon: Lexicon, phrase: Phrase) -> Bool {
  every at, char in phrase.source {
    every form in lexicon.lone_forms(char) { form == phrase.target[at] }
  }
}

// Whether no term could begin or end inside these characters.
pub spec fn lets_terms_in(vocabulary: Vocabulary, chars: [Char]) -> Bool {
  every term in vocabulary.terms {
    every count in 0..chars.size {
      not runs_into(chars, term.source, count)
        and not runs_into(term.source, chars, count)
        and not (occurs_at(chars, count, term.source) and term.source.size < chars.size)
    }
  }
}

// Whether a text has the same conversion with the phrase that has this index as without it.
pub spec fn is_needless(lexicon: Lexicon, text: [Char], index: Int) -> Bool {
  any same: Draft {
    comes_from(same, lexicon, text, none) and comes_from(same, lexicon, text, index)
  }
}

pub spec fn comes_from(draft: Draft, lexicon: Lexicon, text: [Char], skipped: Int?) -> Bool {
  any best: Division {
    lexicon.explains(text, best, skipped) and draft.converts(lexicon, text, best)
  }
}
