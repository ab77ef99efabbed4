// Works out which phrases could compete for the same characters in some text.

import graph { UnionFind }
import ./entries { Phrase }
import ./lexicon { Lexicon }

// Both lists have an item for each phrase.
pub data Overlaps {
  // Phrases that can overlap, directly or through a chain of others, have the same group. That's
  // the index of one of them.
  groups: List<Size>,

  // Whether a phrase can reach over one of this one's ends, or cover all of it.
  is_crossed: List<Bool>,
}

// The phrases that begin with each run of characters and go on, and those that end with it.
data Parts { by_head: Map<List<Char>, List<Size>>, by_tail: Map<List<Char>, List<Size>> }

pub fn Overlaps.new(lexicon: Lexicon) -> Overlaps {
  claim result.groups.size == result.is_crossed.size == lexicon.phrases.size
  claim every group in result.groups { group < lexicon.phrases.size }

  if lexicon.phrases.size > 1 << 32 { panic("a UnionFind only has room for 2^32 phrases") }
  var groups = UnionFind(), is_crossed = List.filled(lexicon.phrases.size, false)
  for index, phrase in lexicon.phrases {
    for inner in lexicon.phrase_finder.occurrences(phrase.source) {
      if inner.key == index { continue }
      _ = groups.union(index, inner.key)
      is_crossed[inner.key] = true
    }
  }

  // One phrase may end as another begins, or as it begins itself.
  parts = Parts(lexicon.phrases)
  for shared, endings in parts.by_tail {
    beginnings = parts.by_head.get(shared) else continue
    for index in endings + beginnings {
      _ = groups.union(index, endings[0])
      is_crossed[index] = true
    }
  }

  Overlaps { groups: groups.labels(lexicon.phrases.size), is_crossed }
}

fn Parts.new(phrases: [Phrase]) -> Parts {
  claim lists_phrases(result.by_head, phrases.size) and lists_phrases(result.by_tail, phrases.size)

  var by_head = Map<List<Char>, List<Size>>(), by_tail = Map<List<Char>, List<Size>>()
  for index, phrase in phrases {
    invariant lists_phrases(by_head, phrases.size) and lists_phrases(by_tail, phrases.size)

    for cut in 1..phrase.source.size {
      invariant lists_phrases(by_head, phrases.size) and lists_phrases(by_tail, phrases.size)

      by_head.get_or_insert(phrase.source[..cut], []).push(index)
      by_tail.get_or_insert(phrase.source[cut..], []).push(index)
    }
  }

  Parts { by_head, by_tail }
}

spec fn lists_phrases(by_part: Map<List<Char>, List<Size>>, count: Int) -> Bool {
  every _, indexes in by_part {
    indexes.size > 0 and every index in indexes { index < count }
  }
}
