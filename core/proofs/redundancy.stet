// Shows that a phrase is steady if none of the feeding pairs could change a guess in it.

part of redundancy

spec fn has_feeding_pairs(
  pairs: Set<(Char, Char)>,
  vocabulary: Vocabulary,
  decisions: Decisions,
) -> Bool {
  every char: Char {
    every form: Char {
      if feeds_term(vocabulary, decisions, char, form) { pairs.has((char, form)) }
    }
  }
}

spec fn avoids(alone: Draft, phrase: Phrase, feeding: Set<(Char, Char)>) -> Bool {
  every mark in alone.marks {
    mark.source_at < phrase.source.size and every form in mark.choices {
      form == phrase.target[mark.source_at]
        or not feeding.has((phrase.source[mark.source_at], form))
    }
  }
}

proof fn stays_steady(
  lexicon: Lexicon,
  vocabulary: Vocabulary,
  decisions: Decisions,
  phrase: Phrase,
  index: Int,
  feeding: Set<(Char, Char)>,
) {
  require has_feeding_pairs(feeding, vocabulary, decisions),
    is_needless(lexicon, phrase.source, index)
  require feeding.is_empty() or any alone: Draft {
    comes_from(alone, lexicon, phrase.source, none) and avoids(alone, phrase, feeding)
  }

  claim is_steady(lexicon, vocabulary, decisions, phrase)

  prove every alone: Draft {
    if comes_from(alone, lexicon, phrase.source, none)
        and (feeding.is_empty() or avoids(alone, phrase, feeding)) {
      feeds_no_term(vocabulary, decisions, phrase, alone)
    }
  }
}
