// The terms and the lemmas that show what replacing terms does to a draft.

part of vocabulary

spec fn Vocabulary.are_real(self, chars: [Char], found: [Occurrence]) -> Bool {
  are_apart(found) and every term in found { term.is_real(chars, @finder.keys) }
}

spec fn Vocabulary.lead_up_to(self, chars: [Char], found: [Occurrence], at: Int) -> Bool {
  @are_real(chars, found) and every term in found { term.end <= at }
}

// Whether the first `count` marks are just those that come before `at`.
spec fn are_all_before(marks: [Mark], count: Int, at: Int) -> Bool {
  count <= marks.size and every index, mark in marks { (index < count) == (mark.start < at) }
}

// Whether the marks on characters are the draft's, and include all of those before `done`.
spec fn Vocabulary.has_moved(
  self,
  draft: Draft,
  found: [Occurrence],
  marks: [Mark],
  done: Int,
) -> Bool {
  (every mark in draft.marks {
    if mark.start < done {
      any moved in marks { @moves(draft.chars, found, mark, moved) }
    }
  })
    and every moved in marks {
      moved.is_on_term() or any mark in draft.marks { @moves(draft.chars, found, mark, moved) }
    }
}

// Whether the marks begin as they did, and any that were added are on characters.
spec fn adds_no_term(before: [Mark], marks: [Mark]) -> Bool {
  before.is_prefix_of(marks) and every mark in marks[before.size..] { not mark.is_on_term() }
}

// Whether the output is right for the draft's first `done` characters.
spec fn Vocabulary.has_rewritten(
  self,
  draft: Draft,
  found: [Occurrence],
  output: Draft,
  done: Int,
) -> Bool {
  output.chars == @written(draft.chars, found, done)
    and @has_moved(draft, found, output.marks, done)
    and display.are_in_order(output.marks, output.chars.size)
    and every mark in output.marks { mark.source_at < done }
}

proof fn written_as_is(
  vocabulary: Vocabulary,
  chars: [Char],
  found: [Occurrence],
  from: Int,
  to: Int,
) {
  require 0 <= from <= to <= chars.size,
    every term in found { term.end <= from or to <= term.start }
  decreases to
  claim vocabulary.written(chars, found, to)
    == vocabulary.written(chars, found, from) + chars[from..to]
  claim every at in from..=to {
    vocabulary.written(chars, found, at).size
      == vocabulary.written(chars, found, from).size + at - from
  }

  if from < to { written_as_is(vocabulary, chars, found, from, to - 1) }
}

proof fn written_as_target(
  vocabulary: Vocabulary,
  chars: [Char],
  found: [Occurrence],
  term: Occurrence,
  to: Int,
) {
  require vocabulary.are_real(chars, found), found.has(term), term.start < to <= term.end
  decreases to
  claim vocabulary.written(chars, found, to)
    == vocabulary.written(chars, found, term.start) + vocabulary.terms[term.key].target

  if term.start + 1 < to { written_as_target(vocabulary, chars, found, term, to - 1) }
}

proof fn written_grows(
  vocabulary: Vocabulary,
  chars: [Char],
  found: [Occurrence],
  from: Int,
  to: Int,
) {
  require 0 <= from <= to <= chars.size
  decreases to
  claim vocabulary.written(chars, found, from).is_prefix_of(vocabulary.written(chars, found, to))

  if from < to { written_grows(vocabulary, chars, found, from, to - 1) }
}

// Terms that start later make no difference to what comes before a place.
pub proof fn later_terms_dont_matter(
  vocabulary: Vocabulary,
  chars: [Char],
  found: [Occurrence],
  index: Int,
) {
  require vocabulary.are_real(chars, found), 0 <= index < found.size
  claim every at in 0..=found[index].start {
    vocabulary.char_before(chars, found, at) == vocabulary.char_before(chars, found[..index], at)
  }
}

// A term keeps a letter at either of its ends, so a target that's clear breaks into no word.
proof fn spares_words_beside(
  vocabulary: Vocabulary,
  chars: [Char],
  found: [Occurrence],
  term: Occurrence,
) {
  require vocabulary.are_real(chars, found), found.has(term)
  require every each in found { vocabulary.is_clear(chars, found, each) }
  claim vocabulary.spares_foreign_words(
    chars,
    found,
    term,
    vocabulary.written(chars, found, chars.size),
  )

  keeps_ends(vocabulary, chars, found, term)
  if found.first_where(each => each.end == term.start) is some(previous) {
    keeps_ends(vocabulary, chars, found, previous)
  }

  starts_clear(vocabulary, chars, found, term)
  if found.first_where(each => each.start == term.end) is some(next) {
    starts_clear(vocabulary, chars, found, next)
  } else if term.end < chars.size {
    written_as_target(vocabulary, chars, found, term, term.end)
    written_as_is(vocabulary, chars, found, term.end, term.end + 1)
    written_grows(vocabulary, chars, found, term.end + 1, chars.size)
  }
}

proof fn keeps_ends(vocabulary: Vocabulary, chars: [Char], found: [Occurrence], term: Occurrence) {
  require vocabulary.are_real(chars, found), found.has(term)
  claim is_han(chars[term.start]) or vocabulary.target_of(term).first() == chars[term.start]
  claim is_han(chars[term.end - 1]) or vocabulary.target_of(term).last() == chars[term.end - 1]
}

proof fn starts_clear(
  vocabulary: Vocabulary,
  chars: [Char],
  found: [Occurrence],
  term: Occurrence,
) {
  before = vocabulary.written(chars, found, term.start)

  require vocabulary.are_real(chars, found),
    found.has(term),
    vocabulary.is_clear(chars, found, term)

  claim not is_in_foreign_word(vocabulary.written(chars, found, chars.size), before.size)

  prove before.last() == vocabulary.char_before(chars, found, term.start) by {
    if found.first_where(each => each.end == term.start) is some(previous) {
      written_as_target(vocabulary, chars, found, previous, previous.end)
    }
  }

  written_grows(vocabulary, chars, found, term.end, chars.size)
}

// A character's unit is the term that replaces it, or else the character itself.
spec fn unit_start(found: [Occurrence], at: Int) -> Int { term_at(found, at)?.start else at }
spec fn unit_end(found: [Occurrence], at: Int) -> Int { term_at(found, at)?.end else at + 1 }

// Two characters are in one term, or else all of the first one's unit is written before the
// other's.
proof fn units_ascend(
  vocabulary: Vocabulary,
  chars: [Char],
  found: [Occurrence],
  earlier: Int,
  later: Int,
) {
  require vocabulary.are_real(chars, found), 0 <= earlier < later < chars.size
  claim (term_at(found, earlier) is not none and term_at(found, earlier) == term_at(found, later))
    or (unit_end(found, earlier) <= unit_start(found, later)
      and vocabulary.written(chars, found, unit_end(found, earlier)).size
        <= vocabulary.written(chars, found, unit_start(found, later)).size)
}

// Where a character goes, if it's outside the terms or of another script.
spec fn Vocabulary.place(self, chars: [Char], found: [Occurrence], at: Int) -> Int {
  start = @written(chars, found, unit_start(found, at)).size
  term = term_at(found, at) else return start
  entry = @terms.get(term.key) else return start
  start + (places_in(entry.source, entry.target).get(at - term.start) else 0)
}

proof fn stays_in_unit(vocabulary: Vocabulary, chars: [Char], found: [Occurrence], at: Int) {
  place = vocabulary.place(chars, found, at)
  start = vocabulary.written(chars, found, unit_start(found, at)).size
  end = vocabulary.written(chars, found, unit_end(found, at)).size

  require vocabulary.are_real(chars, found), 0 <= at < chars.size
  require term_at(found, at) is none or not is_han(chars[at])

  claim start <= place < end
    and vocabulary.written(chars, found, chars.size).get(place) == chars[at]
  claim if at == unit_start(found, at) { place == start }
  claim if at + 1 == unit_end(found, at) { place + 1 == end }

  written_grows(vocabulary, chars, found, unit_end(found, at), chars.size)
  if term_at(found, at) is some(term) {
    written_as_target(vocabulary, chars, found, term, term.end)
    prove vocabulary.terms[term.key].source[at - term.start] == chars[at]
  }
}

proof fn stay_in_order(
  vocabulary: Vocabulary,
  chars: [Char],
  found: [Occurrence],
  earlier: Int,
  later: Int,
) {
  require vocabulary.are_real(chars, found), 0 <= earlier < later < chars.size
  require term_at(found, earlier) is none or not is_han(chars[earlier])
  require term_at(found, later) is none or not is_han(chars[later])
  claim vocabulary.place(chars, found, earlier) < vocabulary.place(chars, found, later)
  claim if earlier + 1 == later {
    vocabulary.place(chars, found, earlier) + 1 == vocabulary.place(chars, found, later)
  }

  stays_in_unit(vocabulary, chars, found, earlier)
  stays_in_unit(vocabulary, chars, found, later)
  units_ascend(vocabulary, chars, found, earlier, later)
  if term_at(found, later) is some(term) and term_at(found, earlier) == term {
    prove vocabulary.terms[term.key].source[earlier - term.start] == chars[earlier]
    prove vocabulary.terms[term.key].source[later - term.start] == chars[later]
  }
}

proof fn carried_to(input: [Char], is_fixed: [Bool], output: [Char], chosen: [Int]) {
  require carries(input, is_fixed, output, chosen), chosen.size <= 1 << 48
  require every place in chosen { 0 <= place <= 1 << 48 }
  claim any places: List<Size> { carries(input, is_fixed, output, places) }
}

// A vocabulary carries over the characters of other scripts, and those of protected words.
pub proof fn spares_fixed(
  vocabulary: Vocabulary,
  draft: Draft,
  division: Division,
  is_fixed: [Bool],
  chars: [Char],
  marks: [Mark],
) {
  words = division.chosen

  require vocabulary.gives(draft, division, chars, marks), chars.size <= 1 << 48
  require is_fixed.size == draft.chars.size <= 1 << 48
  require every at, char in draft.chars {
    if is_fixed[at] and is_han(char) {
      any word in words { word.start == at and word.kind is :protected }
    }
  }

  claim any places: List<Size> { carries(draft.chars, is_fixed, chars, places) }

  prove every found: List<Occurrence> {
    if vocabulary.picks(draft.chars, words, found)
        and vocabulary.rewrites(draft, found, chars, marks) {
      any places: List<Size> { carries(draft.chars, is_fixed, chars, places) }
    }
  } by {
    chosen = range_list(0, is_fixed.size).map(at => if is_fixed.get(at) == true {
      vocabulary.place(draft.chars, found, at)
    } else {
      0
    })

    prove every at, char in draft.chars {
      if is_fixed[at] { chars.get(chosen[at]) == char }
    } by {
      stays_in_unit(vocabulary, draft.chars, found, at)
    }

    prove every at in 0..is_fixed.size {
      every earlier in 0..at {
        if is_fixed[at] and is_fixed[earlier] {
          chosen[earlier] < chosen[at]
            and if earlier + 1 == at { chosen[earlier] + 1 == chosen[at] }
        }
      }
    } by {
      stay_in_order(vocabulary, draft.chars, found, earlier, at)
    }

    carried_to(draft.chars, is_fixed, chars, chosen)
  }
}
