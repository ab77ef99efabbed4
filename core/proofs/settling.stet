// Shows that decisions do no harm, and that the text has their choices.

part of settling

// A character of a name or of another script has just one form, so no decision can change it.
pub proof fn respelling_spares(
  matches: Matches,
  lexicon: Lexicon,
  text: [Char],
  division: Division,
  draft: Draft,
  decided: Draft,
) {
  require draft.converts(lexicon, text, division), respells(matches, draft, decided)
  require every word in division.contenders { lexicon.allows(text, word) }
  claim spares(decided.chars, lexicon, text)

  prove every at, char in decided.chars {
    char == draft.chars[at]
      or any mark in draft.marks { mark.source_at == at and mark.choices.has(char) }
  }
}

// What the output has at a settled term's mark is the choice.
proof fn term_has_choice(
  vocabulary: Vocabulary,
  decided: Draft,
  division: Division,
  matches: Matches,
  rewrite: Rewrite,
  item: Settled,
) {
  mark = item.mark

  require vocabulary.gives(decided, division, matches, rewrite)
  require rewrite.output.marks.has(mark),
    mark.is_on_term(),
    is_verdict(matches, rewrite.found, item)

  claim item.is_in(rewrite.output.chars)

  if rewrite.found.first_where(each => is_mark_of(decided.chars, rewrite.found, each, mark))
      is some(term) {
    prove doubt_about(mark, rewrite.found) == term.doubt()
    settles_once(matches, term.doubt(), item.choice.char_list())
    prove term.spelling == item.choice.char_list()
    spelling_is_written(vocabulary, decided, division, matches, rewrite, term)
  }
}

// Two guesses of one kind are never in one place, and a guess can't be both open and settled.
pub proof fn is_never_both(matches: Matches, rewrite: Rewrite, marks: [Mark], settled: [Settled]) {
  require sorts_out(matches, rewrite, marks, settled),
    display.are_in_order(rewrite.output.marks, rewrite.output.chars.size)
  claim are_unmarked(settled, marks)
}

pub proof fn takes_own_choices(matches: Matches, found: [Replacement], settled: [Settled]) {
  require every item in settled { is_verdict(matches, found, item) }
  claim every item in settled { item.is_own_choice() }
  claim if matches.table.all.is_empty() { settled.is_empty() }
}

pub proof fn text_has_choices(
  vocabulary: Vocabulary,
  draft: Draft,
  decided: Draft,
  division: Division,
  matches: Matches,
  rewrite: Rewrite,
  settled: [Settled],
) {
  require draft.has_marks_in_place(),
    respells(matches, draft, decided),
    vocabulary.gives(decided, division, matches, rewrite)
  require if vocabulary.terms.is_empty() { rewrite.output == decided }
  require every item in settled {
    rewrite.output.marks.has(item.mark) and is_verdict(matches, rewrite.found, item)
  }

  claim every item in settled {
    if item.mark.is_on_term() or vocabulary.terms.is_empty() { item.is_in(rewrite.output.chars) }
  } by {
    if item.mark.is_on_term() {
      term_has_choice(vocabulary, decided, division, matches, rewrite, item)
    } else {
      prove doubt_about(item.mark, rewrite.found) == doubt_about(item.mark, [])
    }
  }
}
