// The tables in a form for looking things up: which words a text might hold, and what each of their
// characters may become.

import ./char_kinds { is_han }
import ./division { Division, Kind, Word, can_divide, covers, is_covered, is_ranked }
import ./entries { Character, Phrase, are_counterparts }
import ./trie { Trie, occurs_at }

pub type Lexicon {
  pub readonly counterparts: Map<Char, List<Char>>,
  pub readonly phrases: List<Phrase>,
  pub readonly phrase_finder: Trie,
  name_finder: Trie,
}
  claim every source, listed in @counterparts { are_counterparts(source, listed) }
  claim @phrase_finder.keys.size == @phrases.size
  claim every index, phrase in @phrases { @phrase_finder.keys[index] == phrase.source }

pub spec fn Lexicon.names(self) -> [List<Char>] { @name_finder.keys }

pub spec fn Lexicon.is_in_name(self, text: [Char], at: Int) -> Bool {
  any name in @names() {
    any start in 0..=at { occurs_at(text, start, name) and at < start + name.size }
  }
}

// Says of each character whether it's in a name.
pub spec fn Lexicon.in_names(self, text: [Char]) -> [Bool] {
  claim result.size == text.size
    and every at in 0..text.size { result[at] == @is_in_name(text, at) }

  range_list(0, text.size).map(at => @is_in_name(text, at))
}

// Says of each character whether it must never change, since it's in a name or of another script.
pub spec fn Lexicon.fixed(self, text: [Char]) -> [Bool] {
  range_list(0, text.size)
    .map(at => text.get(at) is some(char) and (not is_han(char) or @is_in_name(text, at)))
}

// Whether the tables allow this word in a division of the text.
pub spec fn Lexicon.allows(self, text: [Char], word: Word) -> Bool {
  is_alone = word.end == word.start + 1 and word.weight == 0
  word.start < word.end <= text.size and match word.kind {
    :protected => is_alone and @is_in_name(text, word.start)
    :character => is_alone and not @is_in_name(text, word.start)
    :phrase(index) => index < @phrases.size
      and text[word.start..word.end] == @phrases[index].source
      and word.weight == @phrases[index].weight
      and every at in word.start..word.end { not @is_in_name(text, at) }
  }
}

// The counterparts that these rows give a character, in the order that they were listed.
pub spec fn listed_for(characters: [Character], char: Char) -> [Char] {
  characters.flat_map(row => if row.source == char { row.counterparts } else { [] })
}

// What a character may become on its own. One that's in no table stays as it is.
pub spec fn Lexicon.lone_forms(self, char: Char) -> [Char] { @counterparts.get(char) else [char] }

// Whether a character on its own may become just what these rows say, and in their order.
pub spec fn Lexicon.has_characters(self, characters: [Character]) -> Bool {
  every char: Char {
    @lone_forms(char)
      == if characters.any(row => row.source == char) {
        listed_for(characters, char)
      } else {
        [char]
      }
  }
}

// What `text[at]` may become as part of this word, with the likeliest first.
pub spec fn Lexicon.forms(self, text: [Char], word: Word, at: Int) -> [Char] {
  char = text.get(at) else return []
  match word.kind {
    :protected => [char]
    :character => @lone_forms(char)
    :phrase(index) => if @phrases.get(index)?.target.get(at - word.start) is some(form) {
      [form]
    } else {
      []
    }
  }
}

// A character that has several rows gets the counterparts of them all, in order.
pub fn Lexicon.new(characters: [Character], take phrases: List<Phrase>, names: [Text]) -> Lexicon {
  claim result.phrases == old phrases
  claim result.names().size == names.size
  claim every index, name in names { result.names()[index] == name.char_list() }
  claim result.has_characters(characters)

  var counterparts = Map<Char, List<Char>>()
  for index, character in characters {
    invariant every source, listed in counterparts { are_counterparts(source, listed) }
    invariant every char: Char {
      counterparts.has(char) == characters[..index].any(row => row.source == char)
        and (counterparts.get(char) else []) == listed_for(characters[..index], char)
    }

    counterparts.get_or_insert(character.source, []).extend(character.counterparts)
  }

  phrase_finder = Trie(phrases.map(phrase => phrase.source))
  name_finder = Trie(names.map(name => name.char_list()))
  Lexicon { counterparts, phrases, phrase_finder, name_finder }
}

// Says of each character whether it's inside a protected name. Names that overlap all count.
pub fn Lexicon.protection(self, text: [Char]) -> List<Bool> {
  claim result.size == text.size
  claim every at in 0..text.size { result[at] == @is_in_name(text, at) }

  var is_protected = List.filled(text.size, false)
  names = @name_finder.occurrences(text)
  for index, name in names {
    invariant every at in 0..text.size {
      is_protected[at] == any each in names[..index] { each.start <= at < each.end }
    }

    is_protected[name.start..name.end].fill(true)
  }

  is_protected
}

// Returns each character on its own, and each occurrence of a phrase that's clear of the protected
// names, in order of their start.
pub fn Lexicon.possible_words(self, text: [Char]) -> List<Word> {
  claim can_divide(text.size, result) and is_ranked(result)
  claim every word in result { @allows(text, word) }
  claim every word: Word {
    if @allows(text, word) { result.has(word) }
  }

  is_protected = @protection(text)
  var words = List<Word>()
  for start in 0..text.size {
    invariant every word in words { word.start < start and @allows(text, word) }
    invariant every word: Word {
      if word.start < start and @allows(text, word) { words.has(word) }
    }

    invariant every at in 0..start {
      any word in words { word.start == at }
    }

    invariant is_ranked(words)
    invariant every later in 0..words.size {
      every index in 0..later { words[index].start <= words[later].start }
    }

    words.append(@words_at(text, is_protected, start))
  }

  words
}

// The word that a character is on its own.
pub spec fn Lexicon.lone_word(self, text: [Char], at: Size) -> Word {
  require at < text.size <= Size.largest()

  Word {
    start: at,
    end: at + 1,
    weight: 0,
    kind: if @is_in_name(text, at) { :protected } else { :character },
  }
}

fn Lexicon.words_at(self, text: [Char], is_protected: [Bool], start: Size) -> List<Word> {
  proved require start < text.size and is_protected.size == text.size
  proved require every at in 0..text.size { is_protected[at] == @is_in_name(text, at) }
  claim is_ranked(result)
  claim result.size > 0 and every word in result { word.start == start and @allows(text, word) }
  claim every word: Word {
    if word.start == start and @allows(text, word) { result.has(word) }
  }

  kind: Kind = if is_protected[start] { :protected } else { :character }
  var words: List<Word> = [Word { start, end: start + 1, weight: 0, kind }]
  phrases = @phrase_finder.occurrences_at(text, start)
  for index, found in phrases {
    invariant words.size > 0 and words[0] == Word { start, end: start + 1, weight: 0, kind }
    invariant is_ranked(words)
    invariant every word in words[1..] {
      any each in phrases[..index] { word.end == each.end and word.rank() == each.key }
    }

    invariant every each in phrases[..index] {
      is_protected[start..each.end].has(true)
        or any word in words { word.kind == :phrase(each.key) }
    }

    if is_protected[start..found.end].has(true) { continue }
    weight = @phrases[found.key].weight
    words.push(Word { start, end: found.end, weight, kind: :phrase(found.key) })
  }

  words
}

// Whether this is a division that the tables allow, no other that they allow outweighs it, and its
// contenders are just the words of those that equal it.
pub spec fn Lexicon.is_best(self, text: [Char], best: Division) -> Bool {
  @is_division(text, best.chosen)
    and (every other: List<Word> {
      if @is_division(text, other) { best.withstands(other) }
    })
    and every word in best.contenders {
      any other: List<Word> {
        @is_division(text, other) and best.ties_with(other) and other.has(word)
      }
    }
}

pub spec fn Lexicon.is_division(self, text: [Char], words: [Word]) -> Bool {
  covers(words, text.size) and every word in words { @allows(text, word) }
}

pub fn Lexicon.divide(self, text: [Char]) -> Division {
  claim never panics
  claim terminates
  claim @is_best(text, result) and result.breaks_ties()
  claim @explains(text, result, none)

  division.divide(text.size, @possible_words(text))
}

// Returns the division that there would be if the phrases with these indexes were deleted.
pub fn Lexicon.divide_without(self, text: [Char], deleted: [Size]) -> Division {
  claim result.is_explained(text.size) and every word in result.words { @allows(text, word) }
  claim if deleted is [index] { @explains(text, result, index) }

  words =
    @possible_words(text).filter(word => not (word.kind is :phrase(index) and deleted.has(index)))
  prove every at in 0..text.size { words.has(@lone_word(text, at)) }
  division.divide(text.size, words)
}

// Whether the division was rightly chosen from the words that the tables allow, apart from those of
// the skipped phrase.
pub spec fn Lexicon.explains(self, text: [Char], best: Division, skipped: Int?) -> Bool {
  best.is_explained(text.size)
    and best.breaks_ties()
    and (every word in best.words { @allows(text, word) and word.rank() != skipped })
    and every word: Word {
      if @allows(text, word) and word.rank() != skipped { best.words.has(word) }
    }
}

// Returns the forms of `text[at]` in this word, without copying them.
pub fn Lexicon.choices(self, text: [Char], word: Word, at: Size) -> [Char] {
  proved require not @forms(text, word, at).is_empty()
  claim result == @forms(text, word, at)

  match word.kind {
    :protected => text[at..at + 1]
    :character => if @counterparts.get(text[at]) is some(listed) {
      listed
    } else {
      text[at..at + 1]
    }
    :phrase(index) => @phrases[index].target[at - word.start..at - word.start + 1]
  }
}

// A word that the tables allow has a form for each of its characters, and none of those changes a
// name or another script.
pub proof fn forms_are_safe(lexicon: Lexicon, text: [Char], word: Word, at: Int) {
  require lexicon.allows(text, word), word.start <= at < word.end

  about lexicon.forms(text, word, at)
  claim are_counterparts(text[at], lexicon.forms(text, word, at))
  claim if lexicon.is_in_name(text, at) { lexicon.forms(text, word, at) == [text[at]] }
}

// In any division, each character of a name is a protected word.
pub proof fn names_are_words(lexicon: Lexicon, text: [Char], words: [Word]) {
  require lexicon.is_division(text, words)
  claim every at in 0..text.size {
    if lexicon.is_in_name(text, at) {
      any word in words { word.start == at and word.kind is :protected }
    }
  }
}
