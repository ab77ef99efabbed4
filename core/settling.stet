// Applies the editors' decisions to a draft. Every guess keeps its mark on the way through the
// vocabulary, so that it ends up in the right place, and only then are the settled ones set apart.

part proofs/settling

import ./decisions { Doubt, Matches, settles_once }
import ./display
import ./division { Division, is_tiling }
import ./draft { Draft, Mark }
import ./vocabulary {
  Replacement, Rewrite, Vocabulary, are_apart, are_real, is_mark_of, spelling_is_written,
  spellings_are_safe, written,
}

// A guess that decisions have settled.
pub data Settled {
  mark: Mark,             // The mark that it would have, with its places in the final output.
  choice: Text,           // The one of the mark's choices that was taken.
  decisions: List<Size>,  // The positions in the table of those that counted, from 0 and in order.
}

pub spec fn Settled.is_own_choice(self) -> Bool {
  (any form in @mark.choices { @choice.char_list() == [form] })
    or any spelling in @mark.term_choices { @choice.char_list() == spelling.char_list() }
}

// Whether the output has just the choice at the mark's place.
pub spec fn Settled.is_in(self, output: [Char]) -> Bool {
  @mark.start <= @mark.end <= output.size and output[@mark.start..@mark.end] == @choice.char_list()
}

// Whether no mark is on a character or a term that's settled.
pub spec fn are_unmarked(settled: [Settled], marks: [Mark]) -> Bool {
  every item in settled {
    every mark in marks {
      mark.source_at != item.mark.source_at or mark.is_on_term() != item.mark.is_on_term()
    }
  }
}

// The final text, each of its guesses in one list or the other, and the terms that were replaced.
pub data Outcome {
  chars: List<Char>,
  marks: List<Mark>,
  settled: List<Settled>,
  found: List<Replacement>,
  decided: ProofOnly<List<Char>>,  // The text before those were.
}

// Whether its text is one of this size, with the terms replaced.
pub spec fn Outcome.comes_from_text(self, size: Int) -> Bool {
  @decided.size == size and are_real(@decided, @found) and @chars == written(@decided, @found, size)
}

// Whether a caller would see no difference, as when only one of them replaced a term with itself.
pub fn Outcome.looks_like(self, other: Outcome) -> Bool {
  @chars == other.chars and @marks == other.marks and @settled == other.settled
}

// The guess that a mark is about. `found` has the terms that were replaced, if the mark is on one.
pub spec fn doubt_about(mark: Mark, found: [Replacement]) -> Doubt {
  term = found.first_where(each => each.start == mark.source_at)
  Doubt {
    start: mark.source_at,
    end: if mark.is_on_term() and term is some(replaced) {
      replaced.end
    } else {
      mark.source_at + 1
    },
    choices: mark.choices,
    term_choices: mark.term_choices,
  }
}

// Whether each settled character has its choice, and the rest of the draft is as it was.
pub spec fn respells(matches: Matches, draft: Draft, decided: Draft) -> Bool {
  decided.marks == draft.marks
    and decided.chars.size == draft.chars.size
    and (every at, char in decided.chars {
      char == draft.chars[at] or any mark in draft.marks {
        mark.source_at == at and matches.settles(doubt_about(mark, []), [char])
      }
    })
    and every mark in draft.marks { has_its_choice(matches, mark, decided.chars) }
}

spec fn has_its_choice(matches: Matches, mark: Mark, chars: [Char]) -> Bool {
  matches.leaves_open(doubt_about(mark, []))
    or (chars.get(mark.source_at) is some(char) and matches.settles(doubt_about(mark, []), [char]))
}

// Whether each guess is still a mark if the decisions leave it open, and is otherwise listed with
// their choice and those of them that counted. Neither list has anything else.
pub spec fn sorts_out(
  matches: Matches,
  rewrite: Rewrite,
  marks: [Mark],
  settled: [Settled],
) -> Bool {
  guesses = rewrite.output.marks
  (every guess in guesses {
    marks.has(guess) or any item in settled { item.mark == guess }
  })
    and (every mark in marks {
      guesses.has(mark) and matches.leaves_open(doubt_about(mark, rewrite.found))
    })
    and every item in settled {
      guesses.has(item.mark) and is_verdict(matches, rewrite.found, item)
    }
}

pub spec fn is_verdict(matches: Matches, found: [Replacement], item: Settled) -> Bool {
  matches.settles(doubt_about(item.mark, found), item.choice.char_list())
    and matches.are_counted(doubt_about(item.mark, found), item.decisions)
}

// `division` is the one that the draft was made from.
pub fn finish(
  take draft: Draft,
  division: Division,
  vocabulary: Vocabulary,
  matches: Matches,
) -> Outcome {
  proved require is_tiling(division.chosen, draft.chars.size) and draft.has_marks_in_place()
  proved require every word in division.contenders { word.start < word.end <= draft.chars.size }
  spec decided = settle_characters(old draft, matches)
  spec rewrite = vocabulary.apply(decided, division, matches)

  claim never panics
  claim result.chars == rewrite.output.chars
    and sorts_out(matches, rewrite, result.marks, result.settled)
  claim display.are_in_order(result.marks, result.chars.size)
  claim display.are_in_order(result.settled.map(item => item.mark), result.chars.size)
  claim if matches.table.all.is_empty() { result.marks == rewrite.output.marks }
  claim are_traced(result.marks, result.found, (old draft).chars.size)
  claim respells(matches, old draft, decided) and decided.has_marks_in_place()
  claim vocabulary.gives(decided, division, matches, rewrite)
  claim result.found == rewrite.found and result.decided == decided.chars
  claim result.comes_from_text((old draft).chars.size)

  spec size = draft.chars.size
  respelled = settle_characters(draft, matches)
  spec before_terms = respelled.chars
  guessed = vocabulary.apply(respelled, division, matches)
  prove are_traced(guessed.output.marks, guessed.found, size)
  proof spellings_are_safe(vocabulary, before_terms, division, matches, guessed.found)
  sort_out(guessed, matches, proof_only(before_terms))
}

pub fn settle_characters(take draft: Draft, matches: Matches) -> Draft {
  proved require draft.has_marks_in_place()
  claim never panics
  claim respells(matches, old draft, result) and result.has_marks_in_place()

  if matches.table.all.is_empty() { return draft }
  for index, mark in draft.marks {
    invariant every at, char in draft.chars {
      char == (old draft).chars[at] or any each in draft.marks {
        each.source_at == at and matches.settles(doubt_about(each, []), [char])
      }
    }

    invariant every each in draft.marks[..index] { has_its_choice(matches, each, draft.chars) }

    choice = matches.choice(doubt_of(mark, [])) else continue
    draft.chars[mark.source_at] = choice[0]
  }

  draft
}

fn sort_out(take rewrite: Rewrite, matches: Matches, decided: ProofOnly<List<Char>>) -> Outcome {
  spec guesses = (old rewrite).output.marks

  proved require display.are_in_order(rewrite.output.marks, rewrite.output.chars.size)
  proved require every mark in rewrite.output.marks { is_traced(mark, rewrite.found) }
  claim never panics
  claim result.chars == (old rewrite).output.chars and result.found == (old rewrite).found
  claim result.decided == decided
  claim sorts_out(matches, old rewrite, result.marks, result.settled)
  claim display.are_in_order(result.marks, result.chars.size)
  claim display.are_in_order(result.settled.map(item => item.mark), result.chars.size)
  claim if matches.table.all.is_empty() { result.marks == guesses }

  Rewrite { output, found } = take rewrite
  Draft { chars, marks: all_marks } = take output
  if matches.table.all.is_empty() {
    return Outcome { chars, marks: all_marks, settled: [], found, decided }
  }

  var marks = List<Mark>(), settled = List<Settled>()
  for index, mark in take all_marks {
    // No guess is lost.
    invariant every guess in guesses[..index] {
      marks.has(guess) or any item in settled { item.mark == guess }
    }

    // Those that are still marks are the open ones.
    invariant every each in marks {
      guesses[..index].has(each) and matches.leaves_open(doubt_about(each, found))
    }

    invariant every item in settled {
      guesses[..index].has(item.mark) and is_verdict(matches, found, item)
    }

    doubt = doubt_of(mark, found)
    if matches.choice(doubt) is some(choice) {
      decisions = matches.counted(doubt)
      settled.push(Settled { choice: Text.from_chars(choice), decisions, mark })
    } else {
      marks.push(mark)
    }
  }

  Outcome { chars, marks, settled, found, decided }
}

// A mark doesn't say where its term ends in the input, so that's looked up among the replacements.
pub fn doubt_of(mark: Mark, found: [Replacement]) -> Doubt {
  proved require is_traced(mark, found)
  claim result == doubt_about(mark, found)

  start = mark.source_at
  end = if mark.is_on_term() {
    found[found.partition_point(term => term.start < start)].end
  } else {
    start + 1
  }

  Doubt { start, end, choices: mark.choices, term_choices: mark.term_choices }
}

// Whether the terms are in order, and the mark's is one of them if it has any.
pub spec fn is_traced(mark: Mark, found: [Replacement]) -> Bool {
  are_apart(found)
    and (every term in found { term.start < term.end })
    and if mark.is_on_term() {
      any term in found { term.start == mark.source_at }
    }
}

// Whether each mark can be traced to its part of an input of this size.
pub spec fn are_traced(marks: [Mark], found: [Replacement], size: Int) -> Bool {
  (every term in found { term.end <= size })
    and every mark in marks { mark.source_at < size and is_traced(mark, found) }
}
