// The terms and the lemma that show the chosen division to be the best.

part of division

// Whether taking this word at its start loses no weight.
spec fn is_tight(totals: [i128], word: Word) -> Bool {
  word.start < totals.size
    and word.end < totals.size
    and totals[word.start] == totals[word.end] + word.weight
}

spec fn bounds_all(totals: [i128], words: [Word]) -> Bool {
  every word in words {
    word.start < totals.size
      and word.end < totals.size
      and totals[word.start] >= totals[word.end] + word.weight
  }
}

// Each character adds at most one 64-bit weight, so a total is far from the limits of an i128.
spec fn are_bounded(totals: [i128]) -> Bool {
  every at, total in totals {
    (at - totals.size) * (1 << 63) < total < (totals.size - at) * (1 << 63)
  }
}

// Whether `tied` has every tight word that starts the text or follows another of its words.
spec fn is_closed(tied: [Word], totals: [i128], words: [Word]) -> Bool {
  every word in words {
    if is_tight(totals, word)
        and (word.start == 0 or any before in tied { before.end == word.start }) {
      tied.has(word)
    }
  }
}

// By induction on its words, a division of the text up to `end` can't beat the total at the start,
// and can only equal it if all of its words are tight.
proof fn never_better(other: [Word], end: Int, words: [Word], totals: [i128], tied: [Word]) {
  require 0 <= end < totals.size, is_made_of(other, end, words)
  require bounds_all(totals, words), is_closed(tied, totals, words)
  claim total_weight(other) + totals[end] <= totals[0]
  claim if total_weight(other) + totals[end] == totals[0] {
    every word in other { tied.has(word) }
  }

  if other.last() is some(last) {
    never_better(other[..other.size - 1], last.start, words, totals, tied)
  }
}

spec fn Endings.is_linked(self, words: [Word]) -> Bool {
  @totals.size == @first_words.size and every at, first in @first_words {
    if first is some(index) {
      index < words.size and words[index].start == at and is_tight(@totals, words[index])
    }
  }
}

spec fn Endings.is_complete(self, words: [Word]) -> Bool {
  @is_linked(words)
    and @totals.size > 0
    and @totals[@totals.size - 1] == 0
    and every at in 0..@totals.size - 1 { @first_words[at] is not none }
}
