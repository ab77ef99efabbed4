// Applies the editors' decisions to a draft. Every guess keeps its mark on the way through the
// vocabulary, so that it ends up in the right place, and only then are the settled ones set apart.

import ./decisions { Doubt, Matches }
import ./display
import ./division { Division, is_tiling }
import ./draft { Draft, Mark }
import ./vocabulary { Vocabulary }

// A guess that decisions have settled.
pub data Settled {
  mark: Mark,             // The mark that it would have, with its places in the final output.
  choice: Text,           // The one of the mark's choices that was taken.
  decisions: List<Size>,  // The positions in the table of those that counted, from 0 and in order.
}

// The final text, and each of its guesses in one list or the other.
pub data Outcome { chars: List<Char>, marks: List<Mark>, settled: List<Settled> }

fn doubt_of(mark: Mark) -> Doubt {
  proved require mark.source_at < Size.largest()

  Doubt {
    start: mark.source_at,
    end: mark.source_at + 1,
    choices: mark.choices,
    term_choices: mark.term_choices,
  }
}

// Whether each settled character has its choice, and the rest of the draft is as it was.
pub spec fn respells(matches: Matches, draft: Draft, decided: Draft) -> Bool {
  decided.marks == draft.marks
    and decided.chars.size == draft.chars.size
    and (every at, char in decided.chars {
      char == draft.chars[at] or any mark in draft.marks {
        mark.source_at == at and matches.settles(doubt_of(mark), [char])
      }
    })
    and every mark in draft.marks {
      matches.leaves_open(doubt_of(mark))
        or (decided.chars.get(mark.source_at) is some(char)
          and matches.settles(doubt_of(mark), [char]))
    }
}

// `division` is the one that the draft was made from.
pub fn finish(
  take draft: Draft,
  division: Division,
  vocabulary: Vocabulary,
  matches: Matches,
) -> Outcome {
  proved require is_tiling(division.chosen, draft.chars.size) and draft.has_marks_in_place()
  proved require every word in division.contenders { word.start < word.end <= draft.chars.size }

  sort_out(vocabulary.apply(settle_characters(draft, matches), division).output, matches)
}

pub fn settle_characters(take draft: Draft, matches: Matches) -> Draft {
  proved require draft.has_marks_in_place()
  claim respells(matches, old draft, result)

  for mark in draft.marks {
    if matches.choice(doubt_of(mark)) is some(choice) { draft.chars[mark.source_at] = choice[0] }
  }

  draft
}

fn sort_out(take guessed: Draft, matches: Matches) -> Outcome {
  var marks = List<Mark>(), settled = List<Settled>()
  for mark in take guessed.marks {
    doubt = doubt_of(mark)
    if not mark.is_on_term() and matches.choice(doubt) is some(choice) {
      settled.push(Settled {
        choice: Text.from_chars(choice),
        decisions: matches.counted(doubt),
        mark,
      })
    } else {
      marks.push(mark)
    }
  }

  Outcome { chars: guessed.chars, marks, settled }
}
