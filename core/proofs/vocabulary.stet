// The terms and the lemmas that show what replacing terms does to a draft.

part of vocabulary

// Whether the spelling isn't empty, and keeps any other script that the term has.
spec fn Replacement.is_real(self, chars: [Char]) -> Bool {
  @start < @end <= chars.size
    and @spelling.size > 0
    and keeps_other_scripts(
      chars[@start..@end],
      @spelling,
      places_in(chars[@start..@end], @spelling),
    )
}

pub spec fn are_real(chars: [Char], found: [Replacement]) -> Bool {
  are_apart(found) and every term in found { term.is_real(chars) }
}

spec fn Replacement.is_clear(self, chars: [Char], before: Char?) -> Bool {
  not are_joined(before, @spelling.first()) and not are_joined(@spelling.last(), chars.get(@end))
}

pub proof fn spellings_are_safe(
  vocabulary: Vocabulary,
  chars: [Char],
  division: Division,
  matches: Matches,
  found: [Replacement],
) {
  require vocabulary.picks(chars, division.chosen, found),
    vocabulary.chooses_all(chars, division.contenders, matches, found)
  claim are_real(chars, found)
  claim every term in found { term.is_clear(chars, char_before(chars, found, term.start)) }

  prove every term in found {
    term.is_real(chars) and term.is_clear(chars, char_before(chars, found, term.start))
  } by {
    spelling_is_safe(
      vocabulary,
      chars,
      char_before(chars, found, term.start),
      is_tied(division.contenders, term.term()),
      matches,
      term,
    )
  }
}

// The spelling is a target that's clear, or the term itself, whose letters its targets keep at its
// ends.
proof fn spelling_is_safe(
  vocabulary: Vocabulary,
  chars: [Char],
  before: Char?,
  tied: Bool,
  matches: Matches,
  term: Replacement,
) {
  require vocabulary.is_option(chars, before, term.term(), term.term()),
    vocabulary.chooses(chars, before, tied, matches, term)
  claim term.is_real(chars) and term.is_clear(chars, before)

  source = chars[term.start..term.end]
  prove term.spelling == source or any other: Occurrence {
    vocabulary.is_option(chars, before, term.term(), other)
      and term.spelling == vocabulary.target_of(other)
  }

  keeps_itself(source)
}

proof fn keeps_itself(chars: [Char]) {
  claim keeps_other_scripts(chars, chars, places_in(chars, chars))
}

// Whether the first `count` marks are just those that come before `at`.
spec fn are_all_before(marks: [Mark], count: Int, at: Int) -> Bool {
  count <= marks.size and every index, mark in marks { (index < count) == (mark.start < at) }
}

// Whether the marks on characters are the draft's, and include all of those before `done`.
spec fn has_moved(draft: Draft, found: [Replacement], marks: [Mark], done: Int) -> Bool {
  (every mark in draft.marks {
    if mark.start < done {
      any moved in marks { moves(draft.chars, found, mark, moved) }
    }
  })
    and every moved in marks {
      moved.is_on_term() or any mark in draft.marks { moves(draft.chars, found, mark, moved) }
    }
}

// Whether the marks begin as they did, and any that were added are on characters.
spec fn adds_no_term(before: [Mark], marks: [Mark]) -> Bool {
  before.is_prefix_of(marks) and every mark in marks[before.size..] { not mark.is_on_term() }
}

// Whether the output is right for the draft's first `done` characters.
spec fn has_rewritten(draft: Draft, found: [Replacement], output: Draft, done: Int) -> Bool {
  output.chars == written(draft.chars, found, done)
    and has_moved(draft, found, output.marks, done)
    and display.are_in_order(output.marks, output.chars.size)
    and every mark in output.marks { mark.source_at < done }
}

pub proof fn written_as_is(chars: [Char], found: [Replacement], from: Int, to: Int) {
  require 0 <= from <= to <= chars.size,
    every term in found { term.end <= from or to <= term.start }
  decreases to
  claim written(chars, found, to) == written(chars, found, from) + chars[from..to]
  claim every at in from..=to {
    written(chars, found, at).size == written(chars, found, from).size + at - from
  }

  if from < to { written_as_is(chars, found, from, to - 1) }
}

pub proof fn written_as_spelling(chars: [Char], found: [Replacement], term: Replacement, to: Int) {
  require are_real(chars, found), found.has(term), term.start < to <= term.end
  decreases to
  claim written(chars, found, to) == written(chars, found, term.start) + term.spelling

  if term.start + 1 < to { written_as_spelling(chars, found, term, to - 1) }
}

pub proof fn written_grows(chars: [Char], found: [Replacement], from: Int, to: Int) {
  require 0 <= from <= to <= chars.size
  decreases to
  claim written(chars, found, from).is_prefix_of(written(chars, found, to))

  if from < to { written_grows(chars, found, from, to - 1) }
}

pub proof fn spelling_is_written(
  vocabulary: Vocabulary,
  draft: Draft,
  division: Division,
  matches: Matches,
  rewrite: Rewrite,
  term: Replacement,
) {
  start = written(draft.chars, rewrite.found, term.start).size
  end = written(draft.chars, rewrite.found, term.end).size

  require vocabulary.gives(draft, division, matches, rewrite), rewrite.found.has(term)

  claim start <= end <= rewrite.output.chars.size
    and rewrite.output.chars[start..end] == term.spelling

  spellings_are_safe(vocabulary, draft.chars, division, matches, rewrite.found)
  written_as_spelling(draft.chars, rewrite.found, term, term.end)
  written_grows(draft.chars, rewrite.found, term.end, draft.chars.size)
}

// A term keeps a letter at either of its ends, so a spelling that's clear breaks into no word.
proof fn spares_words_beside(chars: [Char], found: [Replacement], term: Replacement) {
  require are_real(chars, found), found.has(term)
  require every each in found { each.is_clear(chars, char_before(chars, found, each.start)) }
  claim spares_foreign_words(chars, found, term, written(chars, found, chars.size))

  keeps_ends(chars, found, term)
  if found.first_where(each => each.end == term.start) is some(previous) {
    keeps_ends(chars, found, previous)
  }

  starts_clear(chars, found, term)
  if found.first_where(each => each.start == term.end) is some(next) {
    starts_clear(chars, found, next)
  } else if term.end < chars.size {
    written_as_spelling(chars, found, term, term.end)
    written_as_is(chars, found, term.end, term.end + 1)
    written_grows(chars, found, term.end + 1, chars.size)
  }
}

proof fn keeps_ends(chars: [Char], found: [Replacement], term: Replacement) {
  require are_real(chars, found), found.has(term)
  claim is_han(chars[term.start]) or term.spelling.first() == chars[term.start]
  claim is_han(chars[term.end - 1]) or term.spelling.last() == chars[term.end - 1]
}

proof fn starts_clear(chars: [Char], found: [Replacement], term: Replacement) {
  before = written(chars, found, term.start)

  require are_real(chars, found),
    found.has(term),
    term.is_clear(chars, char_before(chars, found, term.start))

  claim not is_in_foreign_word(written(chars, found, chars.size), before.size)

  prove before.last() == char_before(chars, found, term.start) by {
    if found.first_where(each => each.end == term.start) is some(previous) {
      written_as_spelling(chars, found, previous, previous.end)
    }
  }

  written_grows(chars, found, term.end, chars.size)
}

// A character's unit is the term that replaces it, or else the character itself.
spec fn unit_start(found: [Replacement], at: Int) -> Int { term_at(found, at)?.start else at }
spec fn unit_end(found: [Replacement], at: Int) -> Int { term_at(found, at)?.end else at + 1 }

// Two characters are in one term, or else all of the first one's unit is written before the
// other's.
proof fn units_ascend(chars: [Char], found: [Replacement], earlier: Int, later: Int) {
  require are_real(chars, found), 0 <= earlier < later < chars.size
  claim (term_at(found, earlier) is not none and term_at(found, earlier) == term_at(found, later))
    or (unit_end(found, earlier) <= unit_start(found, later)
      and written(chars, found, unit_end(found, earlier)).size
        <= written(chars, found, unit_start(found, later)).size)
}

// Where a character goes, if it's outside the terms or of another script.
spec fn place_of(chars: [Char], found: [Replacement], at: Int) -> Int {
  start = written(chars, found, unit_start(found, at)).size
  term = term_at(found, at) else return start
  if not term.start < term.end <= chars.size { return start }
  start + (places_in(chars[term.start..term.end], term.spelling).get(at - term.start) else 0)
}

proof fn stays_in_unit(chars: [Char], found: [Replacement], at: Int) {
  place = place_of(chars, found, at)
  start = written(chars, found, unit_start(found, at)).size
  end = written(chars, found, unit_end(found, at)).size

  require are_real(chars, found), 0 <= at < chars.size
  require term_at(found, at) is none or not is_han(chars[at])

  claim start <= place < end and written(chars, found, chars.size).get(place) == chars[at]
  claim if at == unit_start(found, at) { place == start }
  claim if at + 1 == unit_end(found, at) { place + 1 == end }

  written_grows(chars, found, unit_end(found, at), chars.size)
  if term_at(found, at) is some(term) {
    written_as_spelling(chars, found, term, term.end)
    prove chars[term.start..term.end][at - term.start] == chars[at]
  }
}

proof fn stay_in_order(chars: [Char], found: [Replacement], earlier: Int, later: Int) {
  require are_real(chars, found), 0 <= earlier < later < chars.size
  require term_at(found, earlier) is none or not is_han(chars[earlier])
  require term_at(found, later) is none or not is_han(chars[later])
  claim place_of(chars, found, earlier) < place_of(chars, found, later)
  claim if earlier + 1 == later {
    place_of(chars, found, earlier) + 1 == place_of(chars, found, later)
  }

  stays_in_unit(chars, found, earlier)
  stays_in_unit(chars, found, later)  // Each stays in its unit, and the units are in order.
  units_ascend(chars, found, earlier, later)
  if term_at(found, later) is some(term) and term_at(found, earlier) == term {
    prove chars[term.start..term.end][earlier - term.start] == chars[earlier]
    prove chars[term.start..term.end][later - term.start] == chars[later]
  }
}

proof fn carried_to(input: [Char], is_fixed: [Bool], output: [Char], chosen: [Int]) {
  require carries(input, is_fixed, output, chosen), chosen.size <= 1 << 48
  require every place in chosen { 0 <= place <= 1 << 48 }
  claim any places: List<Size> { carries(input, is_fixed, output, places) }
}

// Replacing terms carries over the characters of other scripts, and those that are outside them.
pub proof fn carries_fixed(chars: [Char], found: [Replacement], is_fixed: [Bool]) {
  output = written(chars, found, chars.size)

  require are_real(chars, found), is_fixed.size == chars.size <= 1 << 48, output.size <= 1 << 48
  require every at, char in chars {
    if is_fixed[at] and is_han(char) { term_at(found, at) is none }
  }

  claim any places: List<Size> { carries(chars, is_fixed, output, places) }

  chosen = range_list(0, is_fixed.size)
    .map(at => if is_fixed.get(at) == true { place_of(chars, found, at) } else { 0 })

  prove every at, char in chars {
    if is_fixed[at] { output.get(chosen[at]) == char }
  } by {
    stays_in_unit(chars, found, at)
  }

  prove every at in 0..is_fixed.size {
    every earlier in 0..at {
      if is_fixed[at] and is_fixed[earlier] {
        chosen[earlier] < chosen[at] and if earlier + 1 == at { chosen[earlier] + 1 == chosen[at] }
      }
    }
  } by {
    stay_in_order(chars, found, earlier, at)
  }

  carried_to(chars, is_fixed, output, chosen)
}
