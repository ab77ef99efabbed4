// Chooses the best division of a text, from the words that it might hold.

// What decides a word's conversion. A phrase is named by its index in the table.
pub type Kind = protected | character | phrase(Size)

// A word that the text might hold, from `start` up to but not including `end`.
pub data Word { start: Size, end: Size, weight: Int, kind: Kind }

// `chosen` covers the text from end to end, with the greatest total weight that any division has.
// `contenders` has the words of all the divisions with that total, including the chosen one.
pub data Division { chosen: List<Word>, contenders: List<Word> }

// For each place in the text, the greatest total of a division of the text from there on, and the
// index of that division's first word. An i128 holds the total whatever the weights are.
data Endings { totals: List<i128>, first_words: List<Size?> }

// The words have to be in order of their start, with at least one that starts at each character. Of
// equally good divisions, it chooses the one with the longer word where they first differ, or else
// the word that's listed first.
pub fn divide(size: Size, words: [Word]) -> Division {
  endings = best_endings(size, words)
  Division { chosen: follow(endings, words), contenders: contenders(endings.totals, words) }
}

fn best_endings(size: Size, words: [Word]) -> Endings {
  var totals = List.filled(size + 1, i128(0)), first_words = List<Size?>.filled(size + 1, none)
  for index, word in reverse words {
    total = totals[word.end] + word.weight
    if first_words[word.start] is some(rival) {
      if (total, word.end) < (totals[word.start], words[rival].end) { continue }
    }

    totals[word.start] = total
    first_words[word.start] = index
  }

  Endings { totals, first_words }
}

fn follow(endings: Endings, words: [Word]) -> List<Word> {
  var chosen = List<Word>(), at: Size = 0
  while endings.first_words[at] is some(index) {
    chosen.push(words[index])
    at = words[index].end
  }

  chosen
}

// A word is in a best division if one reaches its start, and taking it there loses no weight.
fn contenders(totals: [i128], words: [Word]) -> List<Word> {
  var found = List<Word>(), is_reached = List.filled(totals.size, false)
  is_reached[0] = true
  for word in words {
    if is_reached[word.start] and totals[word.end] + word.weight == totals[word.start] {
      is_reached[word.end] = true
      found.push(word)
    }
  }

  found
}
