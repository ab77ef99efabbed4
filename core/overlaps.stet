// Works out which phrases could compete for the same characters in some text.

import graph { UnionFind }
import ./lexicon { Lexicon }

// Both lists have an item for each phrase.
pub data Overlaps {
  // Phrases that can overlap, directly or through a chain of others, have the same group. That's
  // the index of one of them.
  groups: List<Size>,

  // Whether a phrase can reach over one of this one's ends, or cover all of it.
  is_crossed: List<Bool>,
}

pub fn Overlaps.new(lexicon: Lexicon) -> Overlaps {
  var groups = UnionFind(), is_crossed = List.filled(lexicon.phrases.size, false)
  var by_head = Map<List<Char>, List<Size>>(), by_tail = Map<List<Char>, List<Size>>()
  for index, phrase in lexicon.phrases {
    for cut in 1..phrase.source.size {
      by_head.get_or_insert(phrase.source[..cut], []).push(index)
      by_tail.get_or_insert(phrase.source[cut..], []).push(index)
    }

    for inner in lexicon.phrase_finder.occurrences(phrase.source) {
      if inner.key == index { continue }
      _ = groups.union(index, inner.key)
      is_crossed[inner.key] = true
    }
  }

  // One phrase may end as another begins, or as it begins itself.
  for shared, endings in by_tail {
    beginnings = by_head.get(shared) else continue
    for index in endings + beginnings {
      _ = groups.union(index, endings[0])
      is_crossed[index] = true
    }
  }

  Overlaps { groups: groups.labels(lexicon.phrases.size), is_crossed }
}
