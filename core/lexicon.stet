// The tables in a form for looking things up: which words a text might hold, and what each of their
// characters may become.

import ./division { Kind, Word }
import ./entries { Character, Phrase }
import ./trie { Trie }

pub type Lexicon {
  counterparts: Map<Char, List<Char>>,
  pub readonly phrases: List<Phrase>,
  pub readonly phrase_finder: Trie,
  name_finder: Trie,
}

// A character that has several rows gets the counterparts of them all, in order.
pub fn Lexicon.new(characters: [Character], take phrases: List<Phrase>, names: [Text]) -> Lexicon {
  var counterparts = Map<Char, List<Char>>()
  for character in characters {
    counterparts.get_or_insert(character.source, []).extend(character.counterparts)
  }

  phrase_finder = Trie(phrases.map(phrase => phrase.source))
  name_finder = Trie(names.map(name => name.char_list()))
  Lexicon { counterparts, phrases, phrase_finder, name_finder }
}

// Says of each character whether it's inside a protected name. Names that overlap all count.
fn Lexicon.protection(self, text: [Char]) -> List<Bool> {
  var is_protected = List.filled(text.size, false)
  for name in @name_finder.occurrences(text) {
    for at in name.start..name.end { is_protected[at] = true }
  }

  is_protected
}

// Returns each character on its own, and each occurrence of a phrase that's clear of the protected
// names, in order of their start.
pub fn Lexicon.possible_words(self, text: [Char]) -> List<Word> {
  is_protected = @protection(text)
  var words = List<Word>()
  for start in 0..text.size {
    kind: Kind = if is_protected[start] { :protected } else { :character }
    words.push(Word { start, end: start + 1, weight: 0, kind })
    for found in @phrase_finder.occurrences_at(text, start) {
      if is_protected[start..found.end].has(true) { continue }
      weight = @phrases[found.key].weight
      words.push(Word { start, end: found.end, weight, kind: :phrase(found.key) })
    }
  }

  words
}

// Returns what `text[at]` may become as part of this word, with the likeliest first.
pub fn Lexicon.choices(self, text: [Char], word: Word, at: Size) -> [Char] {
  match word.kind {
    :protected => text[at..at + 1]
    :character => if @counterparts.get(text[at]) is some(listed) {
      listed
    } else {
      text[at..at + 1]
    }
    :phrase(index) => @phrases[index].target[at - word.start..at - word.start + 1]
  }
}
