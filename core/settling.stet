// Applies the editors' decisions to a draft. Every guess keeps its mark on the way through the
// vocabulary, so that it ends up in the right place, and only then are the settled ones set apart.

import ./decisions { Doubt, Matches }
import ./display
import ./division { Division, is_tiling }
import ./draft { Draft, Mark }
import ./vocabulary { Replacement, Rewrite, Vocabulary }

// A guess that decisions have settled.
pub data Settled {
  mark: Mark,             // The mark that it would have, with its places in the final output.
  choice: Text,           // The one of the mark's choices that was taken.
  decisions: List<Size>,  // The positions in the table of those that counted, from 0 and in order.
}

// The final text, each of its guesses in one list or the other, and the terms that were replaced.
pub data Outcome {
  chars: List<Char>,
  marks: List<Mark>,
  settled: List<Settled>,
  found: List<Replacement>,
}

// Whether a caller would see no difference, as when only one of them replaced a term with itself.
pub fn Outcome.looks_like(self, other: Outcome) -> Bool {
  @chars == other.chars and @marks == other.marks and @settled == other.settled
}

fn character_doubt(mark: Mark) -> Doubt {
  proved require mark.source_at < Size.largest()

  Doubt { start: mark.source_at, end: mark.source_at + 1, choices: mark.choices, term_choices: [] }
}

// A mark doesn't say where its term ends in the input, so that's looked up among the replacements.
pub fn doubt_of(mark: Mark, found: [Replacement]) -> Doubt {
  if not mark.is_on_term() { return character_doubt(mark) }
  found[found.partition_point(term => term.start < mark.source_at)].doubt()
}

// Whether each settled character has its choice, and the rest of the draft is as it was.
pub spec fn respells(matches: Matches, draft: Draft, decided: Draft) -> Bool {
  decided.marks == draft.marks
    and decided.chars.size == draft.chars.size
    and (every at, char in decided.chars {
      char == draft.chars[at] or any mark in draft.marks {
        mark.source_at == at and matches.settles(character_doubt(mark), [char])
      }
    })
    and every mark in draft.marks {
      matches.leaves_open(character_doubt(mark))
        or (decided.chars.get(mark.source_at) is some(char)
          and matches.settles(character_doubt(mark), [char]))
    }
}

// `division` is the one that the draft was made from.
pub fn finish(
  take draft: Draft,
  division: Division,
  vocabulary: Vocabulary,
  matches: Matches,
) -> Outcome {
  proved require is_tiling(division.chosen, draft.chars.size) and draft.has_marks_in_place()
  proved require every word in division.contenders { word.start < word.end <= draft.chars.size }

  sort_out(vocabulary.apply(settle_characters(draft, matches), division, matches), matches)
}

pub fn settle_characters(take draft: Draft, matches: Matches) -> Draft {
  proved require draft.has_marks_in_place()
  claim respells(matches, old draft, result)

  for mark in draft.marks {
    if matches.choice(character_doubt(mark)) is some(choice) {
      draft.chars[mark.source_at] = choice[0]
    }
  }

  draft
}

fn sort_out(take rewrite: Rewrite, matches: Matches) -> Outcome {
  var marks = List<Mark>(), settled = List<Settled>()
  for mark in take rewrite.output.marks {
    doubt = doubt_of(mark, rewrite.found)
    if matches.choice(doubt) is some(choice) {
      decisions = matches.counted(doubt)
      settled.push(Settled { choice: Text.from_chars(choice), decisions, mark })
    } else {
      marks.push(mark)
    }
  }

  Outcome { chars: rewrite.output.chars, marks, settled, found: rewrite.found }
}
