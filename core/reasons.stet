// The reasons why a phrase may add nothing, and exactly what each of them means.

import ./decisions { Decisions }
import ./division { Division, Word, total_weight }
import ./draft { Draft }
import ./entries { Phrase }
import ./lexicon { Lexicon }
import ./overlaps { Overlaps }
import ./trie { occurs_at, runs_into }
import ./vocabulary { Vocabulary }

pub table Redundancy | explanation: Str {
  holds_name         | "holds a protected name, so it never applies"
  outweighed         | "always loses to a heavier division of the same characters"
  repeated           | "repeats an earlier entry"
  no_effect          | "converts the same without its entry, and affects nothing around it"
}

// Whether the reason is true of the phrase with this index.
pub spec fn is_reason(
  reason: Redundancy,
  lexicon: Lexicon,
  vocabulary: Vocabulary,
  decisions: Decisions,
  overlaps: Overlaps,
  index: Int,
) -> Bool {
  phrase = lexicon.phrases.get(index) else return false
  match reason {
    :holds_name => holds_name(lexicon, phrase)
    :outweighed => is_outweighed(lexicon, phrase)
    :repeated => lexicon.phrases[..index].has(phrase)
    :no_effect => is_idle(lexicon, vocabulary, overlaps, index)
      or is_aloof(lexicon, vocabulary, decisions, overlaps, index)
  }
}

// Whether one of the first three reasons is true, which are all found whenever they are.
pub spec fn is_never_chosen(lexicon: Lexicon, index: Int) -> Bool {
  phrase = lexicon.phrases.get(index) else return false
  holds_name(lexicon, phrase)
    or is_outweighed(lexicon, phrase)
    or lexicon.phrases[..index].has(phrase)
}

pub spec fn holds_name(lexicon: Lexicon, phrase: Phrase) -> Bool {
  any at in 0..phrase.source.size { lexicon.is_in_name(phrase.source, at) }
}

pub spec fn is_outweighed(lexicon: Lexicon, phrase: Phrase) -> Bool {
  any other: List<Word> {
    lexicon.is_division(phrase.source, other) and total_weight(other) > phrase.weight
  }
}

// Whether all of the phrase's group only restate the character table, and keep no term out.
pub spec fn is_idle(
  lexicon: Lexicon,
  vocabulary: Vocabulary,
  overlaps: Overlaps,
  index: Int,
) -> Bool {
  every other, phrase in lexicon.phrases {
    if overlaps.groups.get(other) == overlaps.groups.get(index) {
      restates(lexicon, phrase) and lets_terms_in(vocabulary, phrase.target)
    }
  }
}

// Whether nothing crosses the phrase, it keeps no term out however it's settled, and on its own it
// isn't needed.
pub spec fn is_aloof(
  lexicon: Lexicon,
  vocabulary: Vocabulary,
  decisions: Decisions,
  overlaps: Overlaps,
  index: Int,
) -> Bool {
  phrase = lexicon.phrases.get(index) else return false
  overlaps.is_crossed.get(index) == false
    and lets_terms_in(vocabulary, phrase.target)
    and is_steady(lexicon, vocabulary, decisions, phrase)
    and is_needless(lexicon, phrase.source, index)
}

pub spec fn restates(lexicon: Lexicon, phrase: Phrase) -> Bool {
  every at, char in phrase.source {
    every form in lexicon.lone_forms(char) { form == phrase.target[at] }
  }
}

// Whether no term could begin or end inside these characters.
pub spec fn lets_terms_in(vocabulary: Vocabulary, chars: [Char]) -> Bool {
  every term in vocabulary.terms {
    every count in 0..chars.size {
      not runs_into(chars, term.source, count)
        and not runs_into(term.source, chars, count)
        and not (occurs_at(chars, count, term.source) and term.source.size < chars.size)
    }
  }
}

// Whether some decision, in some context, makes this form of the character, and some term holds it.
pub spec fn feeds_term(
  vocabulary: Vocabulary,
  decisions: Decisions,
  char: Char,
  form: Char,
) -> Bool {
  (any decision in decisions.all {
    decision.passage.part == [char] and decision.choice == [form]
  }) and any term in vocabulary.terms { term.source.has(form) }
}

// Whether no decision could change a guess in the phrase to a character that a term holds.
pub spec fn is_steady(
  lexicon: Lexicon,
  vocabulary: Vocabulary,
  decisions: Decisions,
  phrase: Phrase,
) -> Bool {
  any alone: Draft {
    comes_from(alone, lexicon, phrase.source, none)
      and feeds_no_term(vocabulary, decisions, phrase, alone)
  }
}

pub spec fn feeds_no_term(
  vocabulary: Vocabulary,
  decisions: Decisions,
  phrase: Phrase,
  alone: Draft,
) -> Bool {
  every mark in alone.marks {
    mark.source_at < phrase.source.size and every form in mark.choices {
      form == phrase.target[mark.source_at]
        or not feeds_term(vocabulary, decisions, phrase.source[mark.source_at], form)
    }
  }
}

// Whether a text has the same conversion with the phrase that has this index as without it.
pub spec fn is_needless(lexicon: Lexicon, text: [Char], index: Int) -> Bool {
  any same: Draft {
    comes_from(same, lexicon, text, none) and comes_from(same, lexicon, text, index)
  }
}

pub spec fn comes_from(draft: Draft, lexicon: Lexicon, text: [Char], skipped: Int?) -> Bool {
  any best: Division {
    lexicon.explains(text, best, skipped) and draft.converts(lexicon, text, best)
  }
}
