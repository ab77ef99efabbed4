// The regional layer, which replaces whole words of a text that has already been converted.

import ./division { Word, is_tiling, words_ascend }
import ./draft { Draft, Mark }
import ./entries { Term }
import ./trie { Occurrence, Trie }

pub type Vocabulary { pub readonly terms: List<Term>, pub readonly finder: Trie }
  claim @finder.keys.size == @terms.size
  claim every index, term in @terms { @finder.keys[index] == term.source }

// Whether a term is spelled here by one or more whole words, none of which is protected.
pub spec fn Vocabulary.fits(self, chars: [Char], words: [Word], term: Occurrence) -> Bool {
  term.is_real(chars, @finder.keys)
    and (any word in words { word.start == term.start })
    and (any word in words { word.end == term.end })
    and every word in words {
      if term.start <= word.start < term.end { word.kind is not :protected }
    }
}

// Whether this one starts further left and runs into the other, or starts with it and is longer, or
// else is listed no later.
pub spec fn displaces(term: Occurrence, other: Occurrence) -> Bool {
  term.start < other.start < term.end
    or (term.start == other.start
      and (other.end < term.end or (other.end == term.end and term.key <= other.key)))
}

pub spec fn are_apart(found: [Occurrence]) -> Bool {
  every later, term in found {
    every earlier in found[..later] { earlier.end <= term.start }
  }
}

// Whether these terms fit and don't overlap, and any other that fits is displaced by one of them.
pub spec fn Vocabulary.picks(self, chars: [Char], words: [Word], found: [Occurrence]) -> Bool {
  are_apart(found)
    and (every term in found { @fits(chars, words, term) })
    and every other: Occurrence {
      if @fits(chars, words, other) {
        any term in found { displaces(term, other) }
      }
    }
}

pub fn Vocabulary.new(take terms: List<Term>) -> Vocabulary {
  claim result.terms == old terms

  finder = Trie(terms.map(term => term.source))
  Vocabulary { terms, finder }
}

// `words` is the division that the draft was made from. A mark inside a replaced term grows to
// cover the replacement, since all of that rests on the guess.
pub fn Vocabulary.apply(self, take draft: Draft, words: [Word]) -> Draft {
  proved require is_tiling(words, draft.chars.size)
  claim if @terms.is_empty() { result == old draft }

  if @terms.is_empty() { return draft }
  var output = Draft { chars: [], marks: [] }, done: Size = 0
  for found in @replacements(draft.chars, words) {
    keep(edit output, draft, done, found.start)
    start = output.chars.size
    output.chars.extend(@terms[found.key].target)
    for mark in marks_between(draft, found.start, found.end) {
      output.marks.push(Mark { ..mark, start, end: output.chars.size })
    }

    done = found.end
  }

  keep(edit output, draft, done, draft.chars.size)
  output
}

// Goes from left to right, and takes the longest term that fits at each word that's still free.
pub fn Vocabulary.replacements(self, chars: [Char], words: [Word]) -> List<Occurrence> {
  proved require is_tiling(words, chars.size)
  claim never panics
  claim @picks(chars, words, result)

  proof words_ascend(words, chars.size)
  var found = List<Occurrence>(), done: Size = 0
  for index, word in words {
    invariant are_apart(found)
      and every term in found { @fits(chars, words, term) and term.end <= done }
    invariant done == 0 or any term in found {
      term.end == done and any each in words[..index] { each.start == term.start }
    }

    invariant every other: Occurrence {
      if @fits(chars, words, other) and any each in words[..index] { each.start == other.start } {
        any term in found { displaces(term, other) }
      }
    }

    if word.start < done { continue }
    term = @longest_at(chars, words, index) else continue
    found.push(term)
    done = term.end
  }

  found
}

// Returns the longest term that fits from the word with this index on, and the first of those.
fn Vocabulary.longest_at(self, chars: [Char], words: [Word], index: Size) -> Occurrence? {
  proved require is_tiling(words, chars.size) and index < words.size
  claim if result is some(term) {
    @fits(chars, words, term) and term.start == words[index].start
  }

  claim every other: Occurrence {
    if @fits(chars, words, other) and other.start == words[index].start {
      result is some(term) and displaces(term, other)
    }
  }

  start = words[index].start
  terms = @finder.occurrences_at(chars, start)
  var longest: Occurrence? = none
  for count, term in terms {
    invariant if longest is some(best) { terms[..count].has(best) and @fits(chars, words, best) }
    invariant every other in terms[..count] {
      if @fits(chars, words, other) { longest is some(best) and displaces(best, other) }
    }

    is_longer = term.end > (longest?.end else start)
    if is_longer and is_replaceable(words, index, term.end) { longest = term }
  }

  longest
}

// Whether one of the words from `first` on ends at `end`, with no protected name on the way there.
fn is_replaceable(words: [Word], first: Size, end: Size) -> Bool {
  proved require first < words.size
    and words[first].start < end
    and is_tiling(words, words[words.size - 1].end)
  claim result
    == ((any word in words { word.end == end }) and every word in words {
      if words[first].start <= word.start < end { word.kind is not :protected }
    })

  proof words_ascend(words, words[words.size - 1].end)
  stop = words[first..].first_where(word => word.kind is :protected or word.end >= end)
  stop is some(word) and word.kind is not :protected and word.end == end
}

// Copies a part of the draft to the output, and moves its marks with it.
fn keep(edit output: Draft, draft: Draft, from: Size, to: Size) {
  shift = output.chars.size - from
  output.chars.extend(draft.chars[from..to])
  for mark in marks_between(draft, from, to) {
    output.marks.push(Mark { ..mark, start: mark.start + shift, end: mark.end + shift })
  }
}

fn marks_between(draft: Draft, from: Size, to: Size) -> [Mark] {
  first = draft.marks.partition_point(mark => mark.start < from)
  draft.marks[first..draft.marks.partition_point(mark => mark.start < to)]
}
