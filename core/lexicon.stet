// The tables in a form for looking things up: which words a text might hold, and what each of their
// characters may become.

import ./division { Word }
import ./entries { Character, Phrase }
import ./trie { Trie }

pub type Lexicon {
  counterparts: Map<Char, List<Char>>,
  pub readonly phrases: List<Phrase>,
  phrase_finder: Trie,
}

// A character that has several rows gets the counterparts of them all, in order.
pub fn Lexicon.new(characters: [Character], take phrases: List<Phrase>) -> Lexicon {
  var counterparts = Map<Char, List<Char>>()
  for character in characters {
    counterparts.get_or_insert(character.source, []).extend(character.counterparts)
  }

  phrase_finder = Trie(phrases.map(phrase => phrase.source))
  Lexicon { counterparts, phrases, phrase_finder }
}

// Returns each character on its own and each occurrence of a phrase, in order of their start.
pub fn Lexicon.possible_words(self, text: [Char]) -> List<Word> {
  var words = List<Word>()
  for start in 0..text.size {
    words.push(Word { start, end: start + 1, weight: 0, kind: :character })
    for found in @phrase_finder.occurrences_at(text, start) {
      weight = @phrases[found.key].weight
      words.push(Word { start, end: found.end, weight, kind: :phrase(found.key) })
    }
  }

  words
}

// Returns what `text[at]` may become as part of this word, with the likeliest first.
pub fn Lexicon.choices(self, text: [Char], word: Word, at: Size) -> [Char] {
  match word.kind {
    :character => if @counterparts.get(text[at]) is some(listed) {
      listed
    } else {
      text[at..at + 1]
    }
    :phrase(index) => @phrases[index].target[at - word.start..at - word.start + 1]
  }
}
