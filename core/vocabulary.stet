// The regional layer, which replaces whole words of a text that has already been converted.

import ./division { Word }
import ./draft { Draft, Mark }
import ./entries { Term }
import ./trie { Occurrence, Trie }

pub type Vocabulary { pub readonly terms: List<Term>, pub readonly finder: Trie }

pub fn Vocabulary.new(take terms: List<Term>) -> Vocabulary {
  finder = Trie(terms.map(term => term.source))
  Vocabulary { terms, finder }
}

// `words` is the division that the draft was made from. A mark inside a replaced term grows to
// cover the replacement, since all of that rests on the guess.
pub fn Vocabulary.apply(self, take draft: Draft, words: [Word]) -> Draft {
  claim if @terms.is_empty() { result == old draft }

  if @terms.is_empty() { return draft }
  var output = Draft { chars: [], marks: [] }, done: Size = 0
  for found in @replacements(draft.chars, words) {
    keep(edit output, draft, done, found.start)
    start = output.chars.size
    output.chars.extend(@terms[found.key].target)
    for mark in marks_between(draft, found.start, found.end) {
      output.marks.push(Mark { ..mark, start, end: output.chars.size })
    }

    done = found.end
  }

  keep(edit output, draft, done, draft.chars.size)
  output
}

// Goes from left to right, and takes the longest term that fits at each word that's still free.
fn Vocabulary.replacements(self, chars: [Char], words: [Word]) -> List<Occurrence> {
  var found = List<Occurrence>(), done: Size = 0
  for index, word in words {
    if word.start < done { continue }
    var longest: Occurrence? = none
    for term in @finder.occurrences_at(chars, word.start) {
      is_longer = term.end > (longest?.end else word.start)
      if is_longer and is_replaceable(words[index..], term.end) { longest = term }
    }

    term = longest else continue
    found.push(term)
    done = term.end
  }

  found
}

// Whether one of these words ends at `end`, with no protected name on the way there.
fn is_replaceable(words: [Word], end: Size) -> Bool {
  stop = words.first_where(word => word.kind is :protected or word.end >= end)
  stop is some(word) and word.kind is not :protected and word.end == end
}

// Copies a part of the draft to the output, and moves its marks with it.
fn keep(edit output: Draft, draft: Draft, from: Size, to: Size) {
  shift = output.chars.size - from
  output.chars.extend(draft.chars[from..to])
  for mark in marks_between(draft, from, to) {
    output.marks.push(Mark { ..mark, start: mark.start + shift, end: mark.end + shift })
  }
}

fn marks_between(draft: Draft, from: Size, to: Size) -> [Mark] {
  first = draft.marks.partition_point(mark => mark.start < from)
  draft.marks[first..draft.marks.partition_point(mark => mark.start < to)]
}
