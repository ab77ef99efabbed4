// Shows that a guess is settled just once, to one of its own choices, and that a term has that one.

part of settling

// What the output has at a settled term's mark is the choice.
pub proof fn term_has_choice(
  vocabulary: Vocabulary,
  decided: Draft,
  division: Division,
  matches: Matches,
  rewrite: Rewrite,
  item: Settled,
) {
  mark = item.mark

  require vocabulary.gives(decided, division, matches, rewrite)
  require rewrite.output.marks.has(mark),
    mark.is_on_term(),
    is_verdict(matches, rewrite.found, item)

  claim item.is_in(rewrite.output.chars)

  if rewrite.found.first_where(each => is_mark_of(decided.chars, rewrite.found, each, mark))
      is some(term) {
    prove doubt_about(mark, rewrite.found) == term.doubt()
    settles_once(matches, term.doubt(), item.choice.char_list())
    prove term.spelling == item.choice.char_list()
    spelling_is_written(vocabulary, decided, division, matches, rewrite, term)
  }
}

// Two guesses of one kind are never in one place, and a guess can't be both open and settled.
pub proof fn is_never_both(matches: Matches, rewrite: Rewrite, marks: [Mark], settled: [Settled]) {
  require sorts_out(matches, rewrite, marks, settled),
    display.are_in_order(rewrite.output.marks, rewrite.output.chars.size)
  claim are_unmarked(settled, marks)
}

pub proof fn takes_own_choices(matches: Matches, found: [Replacement], settled: [Settled]) {
  require every item in settled { is_verdict(matches, found, item) }
  claim every item in settled { item.is_own_choice() }
  claim if matches.table.all.is_empty() { settled.is_empty() }
}
