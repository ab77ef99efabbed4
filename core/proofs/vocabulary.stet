// The terms and the lemmas that show what replacing terms does to a draft.

part of vocabulary

spec fn Vocabulary.are_real(self, chars: [Char], found: [Occurrence]) -> Bool {
  are_apart(found) and every term in found { term.is_real(chars, @finder.keys) }
}

// Whether the first `count` marks are just those that come before `at`.
spec fn are_all_before(marks: [Mark], count: Int, at: Int) -> Bool {
  count <= marks.size and every index, mark in marks { (index < count) == (mark.start < at) }
}

spec fn Vocabulary.has_moved(self, draft: Draft, found: [Occurrence], marks: [Mark]) -> Bool {
  marks.size <= draft.marks.size
    and every index, moved in marks { @moves(draft.chars, found, draft.marks[index], moved) }
}

// Whether the output is right for the draft's first `done` characters.
spec fn Vocabulary.has_rewritten(
  self,
  draft: Draft,
  found: [Occurrence],
  output: Draft,
  done: Int,
) -> Bool {
  output.chars == @written(draft.chars, found, done)
    and are_all_before(draft.marks, output.marks.size, done)
    and @has_moved(draft, found, output.marks)
}

proof fn only_term(found: [Occurrence], term: Occurrence) {
  require are_apart(found), found.has(term)
  claim every at in term.start..term.end { term_at(found, at) == term }
}

proof fn written_as_is(
  vocabulary: Vocabulary,
  chars: [Char],
  found: [Occurrence],
  from: Int,
  to: Int,
) {
  require 0 <= from <= to <= chars.size,
    every term in found { term.end <= from or to <= term.start }
  decreases to
  claim vocabulary.written(chars, found, to)
    == vocabulary.written(chars, found, from) + chars[from..to]
  claim every at in from..=to {
    vocabulary.written(chars, found, at).size
      == vocabulary.written(chars, found, from).size + at - from
  }

  if from < to { written_as_is(vocabulary, chars, found, from, to - 1) }
}

proof fn written_as_target(
  vocabulary: Vocabulary,
  chars: [Char],
  found: [Occurrence],
  term: Occurrence,
  to: Int,
) {
  require vocabulary.are_real(chars, found), found.has(term), term.start < to <= term.end
  decreases to
  claim vocabulary.written(chars, found, to)
    == vocabulary.written(chars, found, term.start) + vocabulary.terms[term.key].target

  only_term(found, term)
  if term.start + 1 < to { written_as_target(vocabulary, chars, found, term, to - 1) }
}
