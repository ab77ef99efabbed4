// The terms and the lemmas that show the chosen division to be the best.

part of division

// Whether taking this word at its start loses no weight.
spec fn is_tight(totals: [Total], word: Word) -> Bool {
  word.start < totals.size
    and word.end < totals.size
    and totals[word.start] == totals[word.end] + word.weight
}

spec fn bounds_all(totals: [Total], words: [Word]) -> Bool {
  every word in words {
    word.start < totals.size
      and word.end < totals.size
      and totals[word.start] >= totals[word.end] + word.weight
  }
}

// Each character adds at most one 64-bit weight, so every total fits in a Total.
spec fn are_bounded(totals: [Total]) -> Bool {
  every at, total in totals {
    (at - totals.size) * (1 << 63) < total < (totals.size - at) * (1 << 63)
  }
}

pub spec fn leads_to(words: [Word], at: Int) -> Bool {
  at == 0 or any word in words { word.end == at }
}

// Whether `tied` has every tight word that starts the text or follows another of its words.
spec fn is_closed(tied: [Word], totals: [Total], words: [Word]) -> Bool {
  every word in words {
    if is_tight(totals, word) and leads_to(tied, word.start) { tied.has(word) }
  }
}

// By induction on its words, a division of the text up to `end` can't beat the total at the start,
// and can only equal it if all of its words are tight.
proof fn never_better(other: [Word], end: Int, words: [Word], totals: [Total], tied: [Word]) {
  require 0 <= end < totals.size, is_made_of(other, end, words)
  require bounds_all(totals, words), is_closed(tied, totals, words)
  claim total_weight(other) + totals[end] <= totals[0]
  claim if total_weight(other) + totals[end] == totals[0] {
    every word in other { tied.has(word) }
  }

  if other.last() is some(last) {
    never_better(other[..other.size - 1], last.start, words, totals, tied)
  }
}

// Whether no tight word, from the index `from` on, has a better right to be first at its start.
spec fn prefers(first_words: [Size?], totals: [Total], words: [Word], from: Int) -> Bool {
  every index, word in words {
    if index >= from and is_tight(totals, word) {
      first_words.get(word.start) is some(some(best))
        and best < words.size
        and (word.end < words[best].end or (word.end == words[best].end and best <= index))
    }
  }
}

spec fn Endings.is_linked(self, words: [Word]) -> Bool {
  @totals.size == @first_words.size and every at, first in @first_words {
    if first is some(index) {
      index < words.size and words[index].start == at and is_tight(@totals, words[index])
    }
  }
}

spec fn Endings.is_complete(self, words: [Word]) -> Bool {
  @is_linked(words)
    and @totals.size > 0
    and @totals[@totals.size - 1] == 0
    and every at in 0..@totals.size - 1 { @first_words[at] is not none }
}

// Whether the totals show the division to be right: no word beats them, and the contenders are just
// the words that keep to them all the way from the start of the text to its end.
pub spec fn Division.is_explained(self, size: Int) -> Bool {
  0 <= size == @totals.size - 1
    and @totals[size] == 0
    and total_weight(@chosen) == @totals[0]
    and bounds_all(@totals, @words)
    and is_closed(@contenders, @totals, @words)
    and covers(@chosen, size)
    and (every word in @chosen { @contenders.has(word) })
    and every word in @contenders {
      @words.has(word)
        and word.start < word.end
        and is_tight(@totals, word)
        and leads_to(@contenders, word.start)
        and (word.end == size or any next in @contenders { next.start == word.end })
    }
}

// Whether these words divide the text up to `end` as a best division could.
spec fn Division.can_begin(self, beginning: [Word], end: Int) -> Bool {
  beginning.size <= end < @totals.size
    and is_made_of(beginning, end, @words)
    and total_weight(beginning) + @totals[end] == @totals[0]
}

// Follows contenders back from `end` to the start of the text.
spec fn Division.way_to(self, size: Int, end: Int) -> [Word] {
  require @is_explained(size), leads_to(@contenders, end)
  decreases end
  claim @can_begin(result, end)

  last = @contenders.first_where(word => word.end == end) else return []
  @way_to(size, last.start) + [last]
}

// Follows contenders on from `end` to the end of the text.
spec fn Division.completed(self, size: Int, beginning: [Word], end: Int) -> [Word] {
  require @is_explained(size), @can_begin(beginning, end)
  require end == size or any word in @contenders { word.start == end }
  decreases size - end
  claim @can_begin(result, size)
  claim every word in beginning { result.has(word) }

  next = @contenders.first_where(word => word.start == end) else return beginning
  @completed(size, beginning + [next], next.end)
}

proof fn in_a_tie(best: Division, size: Int, word: Word) {
  require best.is_explained(size), best.contenders.has(word), size <= 1 << 48
  claim any other: List<Word> {
    is_made_of(other, size, best.words) and best.ties_with(other) and other.has(word)
  }

  whole = best.completed(size, best.way_to(size, word.start) + [word], word.end)
  prove is_made_of(whole, size, best.words) and best.ties_with(whole) and whole.has(word)
}

// Each character is in one of a division's words.
pub proof fn is_covered(words: [Word], size: Int, at: Int) {
  require covers(words, size), 0 <= at < size
  claim any word in words { word.start <= at < word.end }

  last = words[words.size - 1]
  if at < last.start { is_covered(words[..words.size - 1], last.start, at) }
}

// Each word of a division ends before any later one starts.
pub proof fn words_ascend(words: [Word], size: Int) {
  require covers(words, size), every word in words { word.start < word.end }
  claim every later, word in words {
    every earlier in words[..later] { earlier.end <= word.start }
  }

  if words.last() is some(last) { words_ascend(words[..words.size - 1], last.start) }
}
