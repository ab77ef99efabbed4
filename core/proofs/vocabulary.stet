// The terms and the lemmas that show what replacing terms does to a draft.

part of vocabulary

spec fn Vocabulary.are_real(self, chars: [Char], found: [Occurrence]) -> Bool {
  are_apart(found) and every term in found { term.is_real(chars, @finder.keys) }
}

spec fn Vocabulary.lead_up_to(self, chars: [Char], found: [Occurrence], at: Int) -> Bool {
  @are_real(chars, found) and every term in found { term.end <= at }
}

// Whether the first `count` marks are just those that come before `at`.
spec fn are_all_before(marks: [Mark], count: Int, at: Int) -> Bool {
  count <= marks.size and every index, mark in marks { (index < count) == (mark.start < at) }
}

spec fn Vocabulary.has_moved(self, draft: Draft, found: [Occurrence], marks: [Mark]) -> Bool {
  marks.size <= draft.marks.size
    and every index, moved in marks { @moves(draft.chars, found, draft.marks[index], moved) }
}

// Whether the output is right for the draft's first `done` characters.
spec fn Vocabulary.has_rewritten(
  self,
  draft: Draft,
  found: [Occurrence],
  output: Draft,
  done: Int,
) -> Bool {
  output.chars == @written(draft.chars, found, done)
    and are_all_before(draft.marks, output.marks.size, done)
    and @has_moved(draft, found, output.marks)
}

proof fn written_as_is(
  vocabulary: Vocabulary,
  chars: [Char],
  found: [Occurrence],
  from: Int,
  to: Int,
) {
  require 0 <= from <= to <= chars.size,
    every term in found { term.end <= from or to <= term.start }
  decreases to
  claim vocabulary.written(chars, found, to)
    == vocabulary.written(chars, found, from) + chars[from..to]
  claim every at in from..=to {
    vocabulary.written(chars, found, at).size
      == vocabulary.written(chars, found, from).size + at - from
  }

  if from < to { written_as_is(vocabulary, chars, found, from, to - 1) }
}

proof fn written_as_target(
  vocabulary: Vocabulary,
  chars: [Char],
  found: [Occurrence],
  term: Occurrence,
  to: Int,
) {
  require vocabulary.are_real(chars, found), found.has(term), term.start < to <= term.end
  decreases to
  claim vocabulary.written(chars, found, to)
    == vocabulary.written(chars, found, term.start) + vocabulary.terms[term.key].target

  if term.start + 1 < to { written_as_target(vocabulary, chars, found, term, to - 1) }
}

proof fn written_grows(
  vocabulary: Vocabulary,
  chars: [Char],
  found: [Occurrence],
  from: Int,
  to: Int,
) {
  require 0 <= from <= to <= chars.size
  decreases to
  claim vocabulary.written(chars, found, from).is_prefix_of(vocabulary.written(chars, found, to))

  if from < to { written_grows(vocabulary, chars, found, from, to - 1) }
}

// A character's unit is the term that replaces it, or else the character itself.
spec fn unit_start(found: [Occurrence], at: Int) -> Int { term_at(found, at)?.start else at }
spec fn unit_end(found: [Occurrence], at: Int) -> Int { term_at(found, at)?.end else at + 1 }

// Two characters are in one term, or else all of the first one's unit is written before the
// other's.
proof fn units_ascend(
  vocabulary: Vocabulary,
  chars: [Char],
  found: [Occurrence],
  earlier: Int,
  later: Int,
) {
  require vocabulary.are_real(chars, found), 0 <= earlier < later < chars.size
  claim (term_at(found, earlier) is not none and term_at(found, earlier) == term_at(found, later))
    or (unit_end(found, earlier) <= unit_start(found, later)
      and vocabulary.written(chars, found, unit_end(found, earlier)).size
        <= vocabulary.written(chars, found, unit_start(found, later)).size)
}

proof fn unit_is_written(vocabulary: Vocabulary, chars: [Char], found: [Occurrence], at: Int) {
  require vocabulary.are_real(chars, found), 0 <= at < chars.size
  claim vocabulary.written(chars, found, unit_start(found, at)).size
    < vocabulary.written(chars, found, unit_end(found, at)).size
    <= vocabulary.written(chars, found, chars.size).size

  if term_at(found, at) is some(term) {
    written_as_target(vocabulary, chars, found, term, term.end)
  }
}

// Where a character goes, if it's outside the terms or of another script.
spec fn Vocabulary.place(self, chars: [Char], found: [Occurrence], at: Int) -> Int {
  start = @written(chars, found, unit_start(found, at)).size
  term = term_at(found, at) else return start
  entry = @terms.get(term.key) else return start
  start + (places_in(entry.source, entry.target).get(at - term.start) else 0)
}

proof fn stays_in_unit(vocabulary: Vocabulary, chars: [Char], found: [Occurrence], at: Int) {
  place = vocabulary.place(chars, found, at)
  start = vocabulary.written(chars, found, unit_start(found, at)).size
  end = vocabulary.written(chars, found, unit_end(found, at)).size

  require vocabulary.are_real(chars, found), 0 <= at < chars.size
  require term_at(found, at) is none or not is_han(chars[at])

  claim start <= place < end
    and vocabulary.written(chars, found, chars.size).get(place) == chars[at]
  claim if at == unit_start(found, at) { place == start }
  claim if at + 1 == unit_end(found, at) { place + 1 == end }

  written_grows(vocabulary, chars, found, unit_end(found, at), chars.size)
  if term_at(found, at) is some(term) {
    written_as_target(vocabulary, chars, found, term, term.end)
    prove vocabulary.terms[term.key].source[at - term.start] == chars[at]
  }
}

proof fn stay_in_order(
  vocabulary: Vocabulary,
  chars: [Char],
  found: [Occurrence],
  earlier: Int,
  later: Int,
) {
  require vocabulary.are_real(chars, found), 0 <= earlier < later < chars.size
  require term_at(found, earlier) is none or not is_han(chars[earlier])
  require term_at(found, later) is none or not is_han(chars[later])
  claim vocabulary.place(chars, found, earlier) < vocabulary.place(chars, found, later)
  claim if earlier + 1 == later {
    vocabulary.place(chars, found, earlier) + 1 == vocabulary.place(chars, found, later)
  }

  stays_in_unit(vocabulary, chars, found, earlier)
  stays_in_unit(vocabulary, chars, found, later)
  units_ascend(vocabulary, chars, found, earlier, later)
  if term_at(found, later) is some(term) and term_at(found, earlier) == term {
    prove vocabulary.terms[term.key].source[earlier - term.start] == chars[earlier]
    prove vocabulary.terms[term.key].source[later - term.start] == chars[later]
  }
}

proof fn carried_to(input: [Char], is_fixed: [Bool], output: [Char], chosen: [Int]) {
  require carries(input, is_fixed, output, chosen), chosen.size <= 1 << 48
  require every place in chosen { 0 <= place <= 1 << 48 }
  claim any places: List<Size> { carries(input, is_fixed, output, places) }
}

// A vocabulary carries over the characters of other scripts, and those of protected words.
pub proof fn spares_fixed(
  vocabulary: Vocabulary,
  draft: Draft,
  division: Division,
  is_fixed: [Bool],
  chars: [Char],
  marks: [Mark],
) {
  words = division.chosen

  require vocabulary.gives(draft, division, chars, marks), chars.size <= 1 << 48
  require is_fixed.size == draft.chars.size <= 1 << 48
  require every at, char in draft.chars {
    if is_fixed[at] and is_han(char) {
      any word in words { word.start == at and word.kind is :protected }
    }
  }

  claim any places: List<Size> { carries(draft.chars, is_fixed, chars, places) }

  prove every found: List<Occurrence> {
    if vocabulary.picks(draft.chars, words, found)
        and vocabulary.rewrites(draft, found, chars, marks) {
      any places: List<Size> { carries(draft.chars, is_fixed, chars, places) }
    }
  } by {
    chosen = range_list(0, is_fixed.size).map(at => if is_fixed.get(at) == true {
      vocabulary.place(draft.chars, found, at)
    } else {
      0
    })

    prove every at, char in draft.chars {
      if is_fixed[at] { chars.get(chosen[at]) == char }
    } by {
      stays_in_unit(vocabulary, draft.chars, found, at)
    }

    prove every at in 0..is_fixed.size {
      every earlier in 0..at {
        if is_fixed[at] and is_fixed[earlier] {
          chosen[earlier] < chosen[at]
            and if earlier + 1 == at { chosen[earlier] + 1 == chosen[at] }
        }
      }
    } by {
      stay_in_order(vocabulary, draft.chars, found, earlier, at)
    }

    carried_to(draft.chars, is_fixed, chars, chosen)
  }
}
