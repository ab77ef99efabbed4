// Works out which phrases could compete for the same characters in some text.

part proofs/overlaps

import graph { UnionFind }
import ./entries { Phrase }
import ./lexicon { Lexicon }
import ./trie { occurs_at, runs_into }

// Both lists have an item for each phrase.
pub data Overlaps {
  // Phrases that can overlap, directly or through a chain of others, have the same group. That's
  // the index of one of them.
  groups: List<Size>,

  // Whether a phrase can reach over one of this one's ends, or cover all of it.
  is_crossed: List<Bool>,
}

// Whether no overlap has been missed.
pub spec fn Overlaps.is_complete(self, phrases: [Phrase]) -> Bool {
  @groups.size == @is_crossed.size == phrases.size and every one, left in phrases {
    @groups[one] < phrases.size and every other, right in phrases {
      every count in 0..left.source.size {
        (if one != other and occurs_at(left.source, count, right.source) { @crosses(one, other) })
          and if runs_into(left.source, right.source, count) {
            @crosses(one, other) and @crosses(other, one)
          }
      }
    }
  }
}

spec fn Overlaps.crosses(self, one: Int, other: Int) -> Bool {
  @groups.get(one) == @groups.get(other) and @is_crossed.get(other) == true
}

// The phrases that begin with each run of characters and go on, and those that end with it.
data Parts { by_head: Map<List<Char>, List<Size>>, by_tail: Map<List<Char>, List<Size>> }

// The overlaps that have been found so far.
data Links { groups: UnionFind, is_crossed: List<Bool> }

pub fn Overlaps.new(lexicon: Lexicon) -> Overlaps {
  spec phrases = lexicon.phrases

  claim result.is_complete(phrases)

  if lexicon.phrases.size > 1 << 32 { panic("a UnionFind only has room for 2^32 phrases") }
  var links = Links { groups: UnionFind(), is_crossed: List.filled(lexicon.phrases.size, false) }
  for index, phrase in lexicon.phrases {
    invariant links.is_crossed.size == phrases.size and links.has_inner(phrases, index)

    inside = lexicon.phrase_finder.occurrences(phrase.source)
    for count, inner in inside {
      invariant links.is_crossed.size == phrases.size and links.has_inner(phrases, index)
      invariant every each in inside[..count] {
        each.key == index or links.crosses(index, each.key)
      }

      if inner.key != index { links.cross(index, inner.key) }
    }
  }

  // One phrase may end as another begins, or as it begins itself.
  parts = Parts(lexicon.phrases)
  for shared, endings in parts.by_tail {
    invariant links.is_crossed.size == phrases.size and links.has_inner(phrases, phrases.size)
    invariant every run, ending in parts.by_tail {
      if not _rest.has(run) and parts.by_head.get(run) is some(beginning) {
        links.joins(ending, beginning)
      }
    }

    beginnings = parts.by_head.get(shared) else continue
    links.cross_all(endings, beginnings)
  }

  Overlaps { groups: links.groups.labels(lexicon.phrases.size), is_crossed: links.is_crossed }
}

fn Links.cross(edit self, one: Size, other: Size) {
  proved require one < 1 << 32 and other < @is_crossed.size <= 1 << 32
  claim @crosses(one, other) and @extends(old self)

  _ = @groups.union(one, other)
  @is_crossed[other] = true
}

fn Links.cross_all(edit self, endings: [Size], beginnings: [Size]) {
  proved require endings.size > 0 and @is_crossed.size <= 1 << 32
  proved require every index in endings + beginnings { index < @is_crossed.size }
  claim @joins(endings, beginnings) and @extends(old self)

  all = endings + beginnings
  for index in all { @cross(endings[0], index) }
}

fn Parts.new(phrases: [Phrase]) -> Parts {
  claim lists_phrases(result.by_head, phrases.size) and lists_phrases(result.by_tail, phrases.size)
  claim every index, phrase in phrases { result.has_cuts(phrase.source, index, phrase.source.size) }

  var parts = Parts { by_head: Map(), by_tail: Map() }
  for index, phrase in phrases {
    invariant lists_phrases(parts.by_head, phrases.size)
      and lists_phrases(parts.by_tail, phrases.size)
    invariant every done, each in phrases[..index] {
      parts.has_cuts(each.source, done, each.source.size)
    }

    for cut in 1..phrase.source.size {
      invariant lists_phrases(parts.by_head, phrases.size)
        and lists_phrases(parts.by_tail, phrases.size)
      invariant every done, each in phrases[..index] {
        parts.has_cuts(each.source, done, each.source.size)
      }

      invariant parts.has_cuts(phrase.source, index, cut)

      parts.by_head.get_or_insert(phrase.source[..cut], []).push(index)
      parts.by_tail.get_or_insert(phrase.source[cut..], []).push(index)
    }
  }

  parts
}
