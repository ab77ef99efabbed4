// Shows that deleting redundant phrases changes nothing that the decisions and the vocabulary do.
// The division may change, but only inside phrases where no term can begin or end.

import ../decisions { Matches, settled_alike, settles_once }
import ../division { Division, Word }
import ../draft { Draft, Mark }
import ../lexicon { names_are_words }
import ../quotation { with_quotes }
import ../reasons { lets_terms_in }
import ../settling { Settled, doubt_about, is_verdict, respells, sorts_out }
import ../trie { Occurrence, occurs_at, runs_into }
import ../vocabulary {
  Replacement, Rewrite, Vocabulary, are_apart, char_before, displaces, is_crossed, is_mark_of,
  is_tied, marks_guesses, moves, rewrites, term_at, written,
}
import ./deletion {
  Deletion, cut_remains, drafts_agree, idle_agrees, lost_feeds_no_term, lost_was_chosen,
  spare_spreads, stretch_is_mirrored,
}
import ./inside { ways_to_overlap }
import ./twins {
  Setting, agree, cut_is_break, has_chosen_twin, has_contending_twin, lists, mirrors,
}

// Whether `decided` is what the deletion's own decisions make of the draft from before it.
pub spec fn decides(deletion: Deletion, matches: Matches, before: Draft, decided: Draft) -> Bool {
  matches.table.all == deletion.decisions.all
    and matches.input == deletion.full.text
    and respells(matches, before, decided)
}

// A spare phrase is converted to its target, and decisions only give it characters that no term
// has.
proof fn spare_keeps_target(
  deletion: Deletion,
  before: Draft,
  after: Draft,
  matches: Matches,
  decided: Draft,
  spare: Word,
  at: Int,
) {
  require deletion.is_fair(), deletion.full.gives(before), deletion.pruned.gives(after)
  require decides(deletion, matches, before, decided),
    deletion.is_spare(spare),
    spare.start <= at < spare.end
  claim decided.chars[at] == deletion.full.lexicon.phrases[spare.rank()].target[at - spare.start]
    or every term in deletion.vocabulary.terms { not term.source.has(decided.chars[at]) }

  phrase = deletion.full.lexicon.phrases[spare.rank()]
  form = decided.chars[at]
  prove before.chars[at] == phrase.target[at - spare.start] by {
    if deletion.is_idle(spare.rank()) {
      idle_agrees(deletion, before, after, spare, phrase, at)
    } else {
      lost_was_chosen(deletion, spare, phrase)
    }
  }

  if form != before.chars[at] {
    is_decided(matches, before, decided, at)
    if deletion.is_idle(spare.rank()) {
      idle_agrees(deletion, before, after, spare, phrase, at)
    } else {
      lost_feeds_no_term(deletion, before, spare, phrase, at, form)
    }
  }
}

proof fn is_decided(matches: Matches, draft: Draft, decided: Draft, at: Int) {
  require respells(matches, draft, decided),
    draft.has_marks_in_place(),
    matches.input.size == draft.chars.size
  require 0 <= at < draft.chars.size, decided.chars[at] != draft.chars[at]
  claim lists(draft, at, decided.chars[at])
  claim any decision in matches.table.all {
    decision.passage.part == [matches.input[at]] and decision.choice == [decided.chars[at]]
  }
}

// So no term begins or ends inside it.
proof fn term_clears_spare(
  deletion: Deletion,
  before: Draft,
  after: Draft,
  matches: Matches,
  decided: Draft,
  term: Occurrence,
  spare: Word,
) {
  require deletion.is_fair(), deletion.full.gives(before), deletion.pruned.gives(after)
  require decides(deletion, matches, before, decided)
  require term.is_real(decided.chars, deletion.vocabulary.finder.keys), deletion.is_spare(spare)
  claim not (spare.start < term.start < spare.end) and not (spare.start < term.end < spare.end)

  target = deletion.full.lexicon.phrases[spare.rank()].target
  source = deletion.vocabulary.terms[term.key].source
  prove every at in spare.start..spare.end {
    if term.start <= at < term.end { decided.chars[at] == target[at - spare.start] }
  } by {
    spare_keeps_target(deletion, before, after, matches, decided, spare, at)
    prove source[at - term.start] == decided.chars[at]
  }

  prove lets_terms_in(deletion.vocabulary, target)
  if spare.start < term.end and term.start < spare.end {
    overlap_where_they_agree(decided.chars, spare.start, target, term.start, source)
  }
}

// A run that a text has only where it meets another still overlaps that one in the same ways.
proof fn overlap_where_they_agree(
  text: [Char],
  start: Int,
  run: [Char],
  other_start: Int,
  other: [Char],
) {
  end = start + run.size
  other_end = other_start + other.size

  require occurs_at(text, other_start, other),
    0 <= start < end <= text.size,
    start < other_end,
    other_start < end
  require every at in start..end {
    if other_start <= at < other_end { text[at] == run[at - start] }
  }

  claim if start <= other_start and other_end <= end { occurs_at(run, other_start - start, other) }
  claim if start < other_start and end < other_end { runs_into(run, other, end - other_start) }
  claim if other_start < start and other_end < end { runs_into(other, run, other_end - start) }

  // Writing all of the run into the text leaves the other as it was.
  ways_to_overlap(text[..start] + run + text[end..], start, run, other_start, other)
}

proof fn break_is_mirrored(one: Setting, other: Setting, from: Int, to: Int, at: Int) {
  require mirrors(one, other, from, to, 0), from <= at < to, one.breaks_at(at)
  claim other.breaks_at(at)

  if one.best.chosen.find_where(word => word.start == at) is some(index) {
    has_chosen_twin(one, other, from, to, 0, index)
  }
}

proof fn crossing_is_mirrored(one: Setting, other: Setting, from: Int, to: Int, at: Int) {
  require mirrors(one, other, from, to, 0), from <= at < to, is_crossed(one.best.contenders, at)
  claim is_crossed(other.best.contenders, at)

  if one.best.contenders.first_where(each => each.start < at < each.end) is some(word) {
    has_contending_twin(one, other, from, to, 0, word)
  }
}

// Outside the spare phrases, the chosen division breaks as it did, and so do those that tie with
// it.
proof fn breaks_agree(deletion: Deletion, at: Int) {
  full = deletion.full

  require deletion.is_fair(), 0 <= at <= full.text.size
  require every word in full.best.words {
    if word.start < at < word.end { not deletion.is_spare(word) }
  }

  claim full.breaks_at(at) == deletion.pruned.breaks_at(at)
  claim is_crossed(full.best.contenders, at) == is_crossed(deletion.pruned.best.contenders, at)

  if full.best.words.first_where(each => each.start < at < each.end) is some(word) {
    prove every spare in full.best.words {
      if spare.start <= at < spare.end { not deletion.is_spare(spare) }
    } by {
      if deletion.is_spare(spare) { spare_spreads(deletion, spare, word) }
    }

    stretch_is_mirrored(deletion, at)
    from = deletion.stretch_start(at)
    to = deletion.stretch_end(at)

    // A break in either division is also in the other.
    if full.breaks_at(at) { break_is_mirrored(full, deletion.pruned, from, to, at) }
    if deletion.pruned.breaks_at(at) { break_is_mirrored(deletion.pruned, full, from, to, at) }

    // So is a contender that runs across the place.
    if is_crossed(full.best.contenders, at) {
      crossing_is_mirrored(full, deletion.pruned, from, to, at)
    }

    if is_crossed(deletion.pruned.best.contenders, at) {
      crossing_is_mirrored(deletion.pruned, full, from, to, at)
    }
  } else {
    cut_remains(deletion, at)
    cut_is_break(full, at)
    cut_is_break(deletion.pruned, at)
  }
}

// Whether a term fits depends only on the breaks at its two ends, and on the names.
proof fn fits_between_breaks(
  setting: Setting,
  vocabulary: Vocabulary,
  chars: [Char],
  term: Occurrence,
) {
  require setting.is_sound(),
    chars.size == setting.text.size,
    term.is_real(chars, vocabulary.finder.keys)
  claim vocabulary.fits(chars, setting.best.chosen, term)
    == (setting.breaks_at(term.start)
      and setting.breaks_at(term.end)
      and every at in term.start..term.end { not setting.lexicon.is_in_name(setting.text, at) })

  names_are_words(setting.lexicon, setting.text, setting.best.chosen)
}

proof fn fits_agree(
  deletion: Deletion,
  before: Draft,
  after: Draft,
  matches: Matches,
  decided: Draft,
  term: Occurrence,
) {
  vocabulary = deletion.vocabulary

  require deletion.is_fair(), deletion.full.gives(before), deletion.pruned.gives(after)
  require decides(deletion, matches, before, decided)

  claim vocabulary.fits(decided.chars, deletion.full.best.chosen, term)
    == vocabulary.fits(decided.chars, deletion.pruned.best.chosen, term)
  claim if term.is_real(decided.chars, vocabulary.finder.keys) {
    is_tied(deletion.full.best.contenders, term) == is_tied(deletion.pruned.best.contenders, term)
  }

  if term.is_real(decided.chars, vocabulary.finder.keys) {
    prove every word in deletion.full.best.words {
      if deletion.is_spare(word) {
        not (word.start < term.start < word.end) and not (word.start < term.end < word.end)
      }
    } by {
      term_clears_spare(deletion, before, after, matches, decided, term, word)
    }

    breaks_agree(deletion, term.start)
    breaks_agree(deletion, term.end)
    fits_between_breaks(deletion.full, vocabulary, decided.chars, term)
    fits_between_breaks(deletion.pruned, vocabulary, decided.chars, term)
  }
}

spec fn are_same_choices(one: [Text], other: [Text]) -> Bool {
  one.first() == other.first()
    and (every choice in one { other.has(choice) })
    and every choice in other { one.has(choice) }
}

spec fn are_same(one: Replacement, other: Replacement) -> Bool {
  one.term() == other.term()
    and one.spelling == other.spelling
    and are_same_choices(one.choices, other.choices)
}

// Whether the first `count` replacements are the same, but for the order of their later choices.
spec fn begin_alike(one: [Replacement], other: [Replacement], count: Int) -> Bool {
  count <= one.size
    and count <= other.size
    and every index in 0..count { are_same(one[index], other[index]) }
}

spec fn match_up(one: [Replacement], other: [Replacement]) -> Bool {
  one.size == other.size and begin_alike(one, other, one.size)
}

spec fn replaces(
  vocabulary: Vocabulary,
  chars: [Char],
  division: Division,
  matches: Matches,
  found: [Replacement],
) -> Bool {
  vocabulary.picks(chars, division.chosen, found)
    and vocabulary.chooses_all(chars, division.contenders, matches, found)
}

// There's only one way to pick terms and their spellings, as an induction from the left shows.
proof fn picks_are_unique(
  vocabulary: Vocabulary,
  chars: [Char],
  division: Division,
  matches: Matches,
  one: [Replacement],
  other: [Replacement],
  count: Int,
) {
  require replaces(vocabulary, chars, division, matches, one),
    replaces(vocabulary, chars, division, matches, other),
    0 <= count <= max(one.size, other.size)
  decreases count
  claim begin_alike(one, other, count)

  if count > 0 {
    picks_are_unique(vocabulary, chars, division, matches, one, other, count - 1)
    if count <= one.size {
      next_is_no_later(vocabulary, chars, division.chosen, one, other, count - 1)
    }

    // The same holds the other way round, so the next terms are equal.
    if count <= other.size {
      next_is_no_later(vocabulary, chars, division.chosen, other, one, count - 1)
    }

    term = one[count - 1].term()
    same_char_before(chars, one, other, count - 1)
    chooses_alike(
      vocabulary,
      chars,
      char_before(chars, one, term.start),
      is_tied(division.contenders, term),
      matches,
      one[count - 1],
      other[count - 1],
    )
  }
}

// Terms that start later make no difference to what comes before a place.
proof fn same_char_before(chars: [Char], one: [Replacement], other: [Replacement], count: Int) {
  require are_apart(one), are_apart(other), 0 <= count < one.size, begin_alike(one, other, count)
  require (every term in one { term.start < term.end }),
    every term in other { term.start < term.end }
  require count == other.size or one[count].start <= other[count].start
  claim char_before(chars, one, one[count].start) == char_before(chars, other, one[count].start)
}

proof fn next_is_no_later(
  vocabulary: Vocabulary,
  chars: [Char],
  words: [Word],
  one: [Replacement],
  other: [Replacement],
  count: Int,
) {
  require vocabulary.picks(chars, words, one), vocabulary.picks(chars, words, other)
  require 0 <= count < one.size, begin_alike(one, other, count)
  claim count < other.size
    and (other[count].start < one[count].start or displaces(other[count].term(), one[count].term()))

  if count == other.size or one[count].start <= other[count].start {
    same_char_before(chars, one, other, count)
  }
}

proof fn chooses_alike(
  vocabulary: Vocabulary,
  chars: [Char],
  before: Char?,
  tied: Bool,
  matches: Matches,
  one: Replacement,
  other: Replacement,
) {
  require vocabulary.chooses(chars, before, tied, matches, one),
    vocabulary.chooses(chars, before, tied, matches, other),
    one.term() == other.term()
  claim are_same(one, other)

  prove every choice in one.choices {
    every its_choice in other.choices {
      if choice.char_list() == its_choice.char_list() { choice == its_choice }
    }
  } by {
    is_same_text(choice, its_choice)
  }

  prove are_same_choices(one.choices, other.choices)

  settled_alike(matches, one.doubt(), other.doubt())
}

proof fn same_term_at(one: [Replacement], other: [Replacement], at: Int) {
  require match_up(one, other)
  claim if term_at(one, at) is some(term) {
    term_at(other, at) is some(twin) and are_same(term, twin)
  } else {
    term_at(other, at) is none
  }
}

proof fn written_alike(chars: [Char], one: [Replacement], other: [Replacement], size: Int) {
  require match_up(one, other)
  decreases max(size, 0)
  claim written(chars, one, size) == written(chars, other, size)

  if size > 0 {
    written_alike(chars, one, other, size - 1)
    same_term_at(one, other, size - 1)
  }
}

// The same terms keep the same quotation marks from a style.
pub proof fn restyled_alike(
  chars: [Char],
  input: [Char],
  styled: [Char],
  one: Rewrite,
  other: Rewrite,
) {
  restyled = with_quotes(chars, input, styled, one.found)

  require rewrites_agree(one, other)

  claim written(restyled, one.found, input.size)
    == written(with_quotes(chars, input, styled, other.found), other.found, input.size)

  written_alike(restyled, one.found, other.found, input.size)
}

// Whether each of these marks is among the others: in the same place, with the same guess and the
// same choices.
pub spec fn are_among(marks: [Mark], others: [Mark]) -> Bool {
  every mark in marks {
    any other in others { are_alike(mark, other) }
  }
}

spec fn are_alike(mark: Mark, other: Mark) -> Bool {
  mark.source_at == other.source_at
    and mark.start == other.start
    and mark.end == other.end
    and mark.choices.first() == other.choices.first()
    and (every form: Char { mark.choices.has(form) == other.choices.has(form) })
    and are_same_choices(mark.term_choices, other.term_choices)
}

proof fn mark_is_kept(one: Setting, draft: Draft, other: Setting, other_draft: Draft, mark: Mark) {
  require one.gives(draft),
    other.gives(other_draft),
    draft.marks.has(mark),
    agree(draft, mark.source_at, other_draft, mark.source_at)
  claim any twin in other_draft.marks { are_alike(mark, twin) }

  prove mark.choices[1] != mark.choices[0] and lists(draft, mark.source_at, mark.choices[1])
}

// The same terms move alike marks to the same places, and get alike marks of their own.
proof fn marked_alike(draft: Draft, one: Rewrite, other_draft: Draft, other: Rewrite) {
  chars = draft.chars

  require chars == other_draft.chars,
    are_among(draft.marks, other_draft.marks),
    match_up(one.found, other.found)
  require rewrites(draft, one.found, one.output.chars, one.output.marks),
    rewrites(other_draft, other.found, other.output.chars, other.output.marks)
  require are_apart(other.found), every term in other.found { term.start < term.end <= chars.size }
  require marks_guesses(chars, one.found, one.output.marks, chars.size),
    marks_guesses(chars, other.found, other.output.marks, chars.size)

  claim one.output.chars == other.output.chars and are_among(one.output.marks, other.output.marks)

  prove every size: Int {
    written(chars, one.found, size) == written(chars, other.found, size)
  } by {
    written_alike(chars, one.found, other.found, size)
  }

  prove every mark in one.output.marks {
    any twin in other.output.marks { are_alike(mark, twin) }
  } by {
    if mark.is_on_term() {
      if one.found.find_where(each => is_mark_of(chars, one.found, each, mark)) is some(index) {
        term = other.found[index]
        if other.output.marks.first_where(
          each => each.is_on_term() and each.source_at == term.start
        ) is some(twin) {
          prove are_alike(mark, twin)
        }
      }
    } else if draft.marks.first_where(each => moves(chars, one.found, each, mark)) is some(origin) {
      same_term_at(one.found, other.found, origin.start)
    }
  }
}

proof fn is_same_text(one: Text, other: Text) {
  claim if one.char_list() == other.char_list() { one == other }
}

// Drafts with alike marks have their characters settled alike.
proof fn respelled_alike(
  matches: Matches,
  draft: Draft,
  decided: Draft,
  other: Draft,
  other_decided: Draft,
  at: Int,
) {
  require respells(matches, draft, decided),
    respells(matches, other, other_decided),
    are_among(draft.marks, other.marks)
  require draft.chars.size == other.chars.size,
    0 <= at < draft.chars.size,
    decided.chars[at] != draft.chars[at]
  claim other_decided.chars[at] == decided.chars[at]

  if draft.marks.first_where(
    each => each.source_at == at and matches.settles(doubt_about(each, []), [decided.chars[at]])
  ) is some(mark) {
    if other.marks.first_where(each => are_alike(mark, each)) is some(twin) {
      settled_alike(matches, doubt_about(mark, []), doubt_about(twin, []))
      settles_once(matches, doubt_about(twin, []), [decided.chars[at]])
      prove matches.settles(doubt_about(twin, []), [other_decided.chars[at]])
    }
  }
}

// The drafts have the same characters and alike marks, before they're settled and after.
proof fn decided_drafts_agree(
  deletion: Deletion,
  before: Draft,
  after: Draft,
  matches: Matches,
  decided: Draft,
  new_decided: Draft,
) {
  require deletion.is_fair(), deletion.full.gives(before), deletion.pruned.gives(after)
  require respells(matches, before, decided), respells(matches, after, new_decided)
  claim decided.chars == new_decided.chars
  claim are_among(decided.marks, new_decided.marks) and are_among(new_decided.marks, decided.marks)

  prove every at in 0..before.chars.size { agree(before, at, after, at) } by {
    drafts_agree(deletion, before, after, at)
  }

  prove every mark in before.marks {
    any twin in after.marks { are_alike(mark, twin) }
  } by {
    mark_is_kept(deletion.full, before, deletion.pruned, after, mark)
  }

  prove every mark in after.marks {
    any twin in before.marks { are_alike(mark, twin) }
  } by {
    mark_is_kept(deletion.pruned, after, deletion.full, before, mark)
  }

  prove every at in 0..before.chars.size { decided.chars[at] == new_decided.chars[at] } by {
    if decided.chars[at] != before.chars[at] {
      respelled_alike(matches, before, decided, after, new_decided, at)
    } else if new_decided.chars[at] != after.chars[at] {
      respelled_alike(matches, after, new_decided, before, decided, at)
    }
  }
}

// Whether the same terms were replaced by the same spellings, and the guesses are alike.
pub spec fn rewrites_agree(one: Rewrite, other: Rewrite) -> Bool {
  match_up(one.found, other.found)
    and one.output.chars == other.output.chars
    and are_among(one.output.marks, other.output.marks)
}

pub proof fn outputs_agree(
  deletion: Deletion,
  before: Draft,
  after: Draft,
  matches: Matches,
  decided: Draft,
  new_decided: Draft,
  one: Rewrite,
  other: Rewrite,
) {
  vocabulary = deletion.vocabulary
  best = deletion.full.best
  new_best = deletion.pruned.best

  require deletion.is_fair(), deletion.full.gives(before), deletion.pruned.gives(after)
  require decides(deletion, matches, before, decided), respells(matches, after, new_decided)
  require vocabulary.gives(decided, best, matches, one),
    vocabulary.gives(new_decided, new_best, matches, other)

  claim rewrites_agree(one, other) and rewrites_agree(other, one)
  claim decided.chars == new_decided.chars

  decided_drafts_agree(deletion, before, after, matches, decided, new_decided)
  chars = decided.chars
  prove every term: Occurrence {
    vocabulary.fits(chars, best.chosen, term) == vocabulary.fits(chars, new_best.chosen, term)
      and if vocabulary.fits(chars, best.chosen, term) {
        is_tied(best.contenders, term) == is_tied(new_best.contenders, term)
      }
  } by {
    fits_agree(deletion, before, after, matches, decided, term)
  }

  // So the terms that were picked after the deletion are right for the division before it too.
  prove replaces(vocabulary, chars, best, matches, other.found)
  picks_are_unique(
    vocabulary,
    chars,
    best,
    matches,
    one.found,
    other.found,
    max(one.found.size, other.found.size),
  )

  // The same terms are replaced, so only their marks are left to compare.
  marked_alike(decided, one, new_decided, other)
  marked_alike(new_decided, other, decided, one)
}

// Whether each of these is among the others, with an alike mark, the same choice and the same
// decisions.
pub spec fn are_settled_among(settled: [Settled], others: [Settled]) -> Bool {
  every item in settled {
    any other in others { is_settled_like(item, other) }
  }
}

spec fn is_settled_like(item: Settled, other: Settled) -> Bool {
  are_alike(item.mark, other.mark)
    and item.choice == other.choice
    and item.decisions == other.decisions
}

proof fn same_doubt(one: [Replacement], mark: Mark, other: [Replacement], twin: Mark) {
  require match_up(one, other), are_alike(mark, twin)
  claim doubt_about(mark, one).end == doubt_about(twin, other).end
  claim every spelling: List<Char> {
    doubt_about(mark, one).offers(spelling) == doubt_about(twin, other).offers(spelling)
  }
}

proof fn same_verdict(
  matches: Matches,
  one: [Replacement],
  item: Settled,
  other: [Replacement],
  twin: Settled,
) {
  require match_up(one, other),
    are_alike(item.mark, twin.mark),
    is_verdict(matches, one, item),
    is_verdict(matches, other, twin)
  claim is_settled_like(item, twin)

  settled_alike(matches, doubt_about(item.mark, one), doubt_about(twin.mark, other))
  is_same_text(item.choice, twin.choice)
  prove every index in item.decisions { twin.decisions.has(index) }
  prove every index in twin.decisions { item.decisions.has(index) }
  same_members_sorted(item.decisions, twin.decisions, (a, b) => a < b)
}

// Alike guesses are both left open, or both settled in the same way.
pub proof fn sorted_out_alike(
  matches: Matches,
  one: Rewrite,
  marks: [Mark],
  settled: [Settled],
  other: Rewrite,
  other_marks: [Mark],
  other_settled: [Settled],
) {
  require rewrites_agree(one, other),
    sorts_out(matches, one, marks, settled),
    sorts_out(matches, other, other_marks, other_settled)
  claim are_among(marks, other_marks) and are_settled_among(settled, other_settled)

  prove every mark in marks {
    any twin in other_marks { are_alike(mark, twin) }
  } by {
    if other.output.marks.first_where(each => are_alike(mark, each)) is some(twin) {
      same_doubt(one.found, mark, other.found, twin)
      settled_alike(matches, doubt_about(mark, one.found), doubt_about(twin, other.found))
    }
  }

  prove every item in settled {
    any twin in other_settled { is_settled_like(item, twin) }
  } by {
    if other.output.marks.first_where(each => are_alike(item.mark, each)) is some(guess) {
      same_doubt(one.found, item.mark, other.found, guess)
      settled_alike(matches, doubt_about(item.mark, one.found), doubt_about(guess, other.found))
      settles_once(matches, doubt_about(item.mark, one.found), item.choice.char_list())
      if other_settled.first_where(each => each.mark == guess) is some(twin) {
        same_verdict(matches, one.found, item, other.found, twin)
      }
    }
  }
}
