// Chooses the best division of a text, from the words that it might hold.

part proofs/division

// What decides a word's conversion. A phrase is named by its index in the table.
pub type Kind = protected | character | phrase(Size)

// A word that the text might hold, from `start` up to but not including `end`.
pub data Word { start: Size, end: Size, weight: Int, kind: Kind }

// Holds a division's total whatever the weights are, with room to add another.
type Total = i128 where -(1 << 120) <= it <= 1 << 120

// `chosen` covers the text from end to end, with the greatest total weight that any division has.
// `contenders` has the words of all the divisions with that total, including the chosen one.
// Proofs also know the words that it was chosen from, and the greatest total from each place on.
pub data Division {
  chosen: List<Word>,
  contenders: List<Word>,
  words: ProofOnly<List<Word>>,
  totals: ProofOnly<List<Total>>,
}

// For each place in the text, the greatest total of a division of the text from there on, and the
// index of that division's first word.
data Endings { totals: List<Total>, first_words: List<Size?> }

// Whether the words follow each other with no gap, from the start of a text up to `size`.
pub spec fn covers(words: [Word], size: Int) -> Bool {
  last = words.last() else return size == 0
  words[0].start == 0
    and last.end == size
    and every index in 1..words.size { words[index].start == words[index - 1].end }
}

// Whether the words cover the text, and none of them is empty.
pub spec fn is_tiling(words: [Word], size: Int) -> Bool {
  covers(words, size) and every word in words { word.start < word.end <= size }
}

pub spec fn total_weight(words: [Word]) -> Int { words.sum(word => word.weight) }

pub spec fn is_ordered(words: [Word]) -> Bool {
  every later in 0..words.size {
    every index in 0..later { words[index].start <= words[later].start }
  }
}

// The words have to be inside the text and in order of their start, and each character has to start
// at least one.
pub spec fn can_divide(size: Int, words: [Word]) -> Bool {
  (every word in words { word.start < word.end <= size })
    and is_ordered(words)
    and every at in 0..size {
      any word in words { word.start == at }
    }
}

// Whether the other division is lighter than the chosen one, or equals it and is all among the
// contenders.
pub spec fn Division.withstands(self, other: [Word]) -> Bool {
  total_weight(other) < total_weight(@chosen)
    or (total_weight(other) == total_weight(@chosen)
      and every word in other { @contenders.has(word) })
}

pub spec fn Division.ties_with(self, other: [Word]) -> Bool {
  total_weight(other) == total_weight(@chosen)
}

// A phrase's place in the table. A character on its own comes before them all.
pub spec fn Word.rank(self) -> Int {
  if @kind is :phrase(index) { index } else { -1 }
}

// Whether the words that are in the same place are in the table's order.
pub spec fn is_ranked(words: [Word]) -> Bool {
  every later, word in words {
    every earlier in words[..later] {
      if earlier.start == word.start and earlier.end == word.end { earlier.rank() <= word.rank() }
    }
  }
}

// Whether each chosen word is the longest contender at its start, and then the first in the table.
pub spec fn Division.breaks_ties(self) -> Bool {
  every word in @chosen {
    every rival in @contenders {
      if rival.start == word.start {
        rival.end < word.end or (rival.end == word.end and word.rank() <= rival.rank())
      }
    }
  }
}

pub spec fn is_made_of(division: [Word], size: Int, words: [Word]) -> Bool {
  covers(division, size) and every word in division { words.has(word) }
}

// Of equally good divisions, it chooses the one with the longer word where they first differ, or
// else the word that's listed first.
pub fn divide(size: Size, words: [Word]) -> Division {
  proved require can_divide(size, words)
  claim never panics
  claim terminates
  claim is_made_of(result.chosen, size, words)
  claim every other: List<Word> {
    if is_made_of(other, size, words) { result.withstands(other) }
  }

  // Each contender really is in a division that's as good as the chosen one.
  claim every word in result.contenders {
    any other: List<Word> {
      is_made_of(other, size, words) and result.ties_with(other) and other.has(word)
    }
  }

  claim if is_ranked(words) { result.breaks_ties() }
  claim result.words == words and result.is_explained(size)

  endings = best_endings(size, words)
  best = Division {
    chosen: follow(endings, words),
    contenders: contenders(endings.totals, words),
    words: proof_only(words),
    totals: proof_only(endings.totals),
  }

  prove every other: List<Word> {
    if is_made_of(other, size, words) { best.withstands(other) }
  } by {
    never_better(other, size, words, endings.totals, best.contenders)
  }

  prove every word in best.contenders {
    word.end == size or any next in best.contenders { next.start == word.end }
  } by {
    if endings.first_words[word.end] is some(index) { prove best.contenders.has(words[index]) }
  }

  prove every word in best.contenders {
    any other: List<Word> {
      is_made_of(other, size, words) and best.ties_with(other) and other.has(word)
    }
  } by {
    in_a_tie(best, size, word)
  }

  best
}

fn best_endings(size: Size, words: [Word]) -> Endings {
  proved require can_divide(size, words)
  claim result.totals.size == size + 1
  claim result.is_complete(words)
    and bounds_all(result.totals, words)
    and are_bounded(result.totals)
  claim prefers(result.first_words, result.totals, words, 0)

  var totals = List.filled(size + 1, Total(0)), first_words = List<Size?>.filled(size + 1, none)
  for index, word in reverse words {
    // None of the words so far can improve on the total at its start.
    invariant totals[size] == 0 and bounds_all(totals, words[index..])

    // Each place's first word is the longest tight one, and then the one that's listed first.
    invariant are_bounded(totals) and prefers(first_words, totals, words, index)
    invariant every later in index..words.size {
      words[later].start <= size and first_words[words[later].start] is not none
    }

    invariant every at, first in first_words {
      if first is some(best) {
        index <= best < words.size and words[best].start == at and is_tight(totals, words[best])
      }
    }

    total = totals[word.end] + word.weight
    if first_words[word.start] is some(rival) {
      if (total, word.end) < (totals[word.start], words[rival].end) { continue }
    }

    totals[word.start] = total
    first_words[word.start] = index
  }

  Endings { totals, first_words }
}

fn follow(endings: Endings, words: [Word]) -> List<Word> {
  proved require endings.is_complete(words) and every word in words { word.start < word.end }
  claim is_made_of(result, endings.totals.size - 1, words)
  claim total_weight(result) == endings.totals[0]
  claim every word in result {
    endings.first_words.get(word.start) is some(some(index)) and words.get(index) == word
  }

  var chosen = List<Word>(), next: Size = 0
  for at, first in endings.first_words {
    invariant next < endings.totals.size and (at <= next or next == endings.totals.size - 1)
    invariant covers(chosen, next)
    invariant total_weight(chosen) + endings.totals[next] == endings.totals[0]

    if at == next and first is some(index) {
      chosen.push(words[index])
      next = words[index].end
    }
  }

  chosen
}

// A word is in a best division if one reaches its start, and taking it there loses no weight.
fn contenders(totals: [Total], words: [Word]) -> List<Word> {
  proved require totals.size > 0 and can_divide(totals.size - 1, words) and are_bounded(totals)
  claim is_closed(result, totals, words)
  claim every word in result {
    words.has(word) and is_tight(totals, word) and leads_to(result, word.start)
  }

  var found = List<Word>(), is_reached = List.filled(totals.size, false)
  is_reached[0] = true
  for index, word in words {
    invariant is_reached.size == totals.size and is_reached[0]
    invariant every each in found {
      words[..index].has(each) and each.end < totals.size and is_reached[each.end]
    }

    invariant every at in 0..totals.size {
      if is_reached[at] { leads_to(found, at) }
    }

    if is_reached[word.start] and totals[word.end] + word.weight == totals[word.start] {
      is_reached[word.end] = true
      found.push(word)
    }
  }

  found
}
