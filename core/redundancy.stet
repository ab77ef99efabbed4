// Finds phrases that can be deleted without changing how any text is converted or marked.
//
// It isn't enough that a phrase converts as it would without its entry. 回头 does, but it also
// keeps 头发 out of 回头发现, and it may keep a regional term out of its middle.

import ./division { Word, divide }
import ./draft { Draft }
import ./entries { Phrase }
import ./lexicon { Lexicon }
import ./overlaps { Overlaps }
import ./vocabulary { Vocabulary }

pub table Redundancy | explanation: Str {
  holds_name         | "holds a protected name, so it never applies"
  outweighed         | "always loses to a heavier division of the same characters"
  repeated           | "repeats an earlier entry"
  no_effect          | "converts the same without its entry, and affects nothing around it"
}

// `index` is the phrase's position in the table, from 0.
pub data RedundantPhrase { index: Size, phrase: Phrase, reason: Redundancy }

pub RedundantPhrase is Shown {
  fn text(self) -> Text { "\"{@phrase}\" {@reason.explanation}" }
}

pub fn redundant_phrases(lexicon: Lexicon, vocabulary: Vocabulary) -> List<RedundantPhrase> {
  has_no_effect = without_effect(lexicon, vocabulary)
  var found = List<RedundantPhrase>()
  for index, phrase in lexicon.phrases {
    if why_never_chosen(lexicon, index) is some(reason) {
      found.push(RedundantPhrase { index, phrase, reason })
    } else if has_no_effect[index] {
      found.push(RedundantPhrase { index, phrase, reason: :no_effect })
    }
  }

  found
}

pub fn boundary_phrases(lexicon: Lexicon, vocabulary: Vocabulary) -> List<Phrase> {
  has_no_effect = without_effect(lexicon, vocabulary)
  var found = List<Phrase>()
  for index, phrase in lexicon.phrases {
    is_redundant = has_no_effect[index] or why_never_chosen(lexicon, index) is not none
    if not is_redundant and is_same_without(lexicon, index) { found.push(phrase) }
  }

  found
}

// Whatever beats a phrase in its own characters is also there in any text that has those, so this
// only has to divide the phrase itself.
fn why_never_chosen(lexicon: Lexicon, index: Size) -> Redundancy? {
  proved require index < lexicon.phrases.size

  phrase = lexicon.phrases[index]
  words = lexicon.possible_words(phrase.source)
  if words.any(word => word.kind is :protected) { return :holds_name }

  contenders = divide(phrase.source.size, words).contenders
  if not contenders.any(word => word.kind == :phrase(index)) { return :outweighed }

  is_repeat = contenders.any(word => {
    word.kind is :phrase(other) and other < index and lexicon.phrases[other] == phrase
  })

  if is_repeat { :repeated } else { none }
}

// Says of each phrase whether it's known to have no effect, for one of two reasons:
// - All of its group only restate the character table, so how they divide a text can't matter.
// - Nothing crosses it, so it's always divided as it is on its own, and there it isn't needed.
//
// Phrases that are never chosen still count as neighbors here. The user may keep one of those, and
// it could be chosen once another has gone.
fn without_effect(lexicon: Lexicon, vocabulary: Vocabulary) -> List<Bool> {
  claim result.size == lexicon.phrases.size

  overlaps = Overlaps(lexicon)
  blocks_term = may_block_term(lexicon.phrases, vocabulary)
  var group_matters = List.filled(lexicon.phrases.size, false)
  for index, phrase in lexicon.phrases {
    if blocks_term[index] or not restates_characters(lexicon, phrase) {
      group_matters[overlaps.groups[index]] = true
    }
  }

  List.filled_by(lexicon.phrases.size, index => {
    is_apart = not overlaps.is_crossed[index] and not blocks_term[index]
    not group_matters[overlaps.groups[index]] or (is_apart and is_same_without(lexicon, index))
  })
}

// Whether each character of the phrase has just one choice on its own, which is the phrase's.
fn restates_characters(lexicon: Lexicon, phrase: Phrase) -> Bool {
  for at, char in phrase.target {
    alone = Word { start: at, end: at + 1, weight: 0, kind: :character }
    if lexicon.choices(phrase.source, alone, at).any(choice => choice != char) { return false }
  }

  true
}

// Whether the phrase on its own gets the same characters and marks without its entry.
fn is_same_without(lexicon: Lexicon, index: Size) -> Bool {
  proved require index < lexicon.phrases.size

  text = lexicon.phrases[index].source
  words = lexicon.possible_words(text)
  others = lexicon.words_without(text, index)
  Draft(lexicon, text, divide(text.size, words)) == Draft(lexicon, text, divide(text.size, others))
}

// Says of each phrase whether a term could begin or end inside its conversion. A term has to be
// whole words, so the phrase would keep it out.
fn may_block_term(phrases: [Phrase], vocabulary: Vocabulary) -> List<Bool> {
  var heads = Set<List<Char>>(), tails = Set<List<Char>>()
  for term in vocabulary.terms {
    for cut in 1..term.source.size {
      heads.add(term.source[..cut])
      tails.add(term.source[cut..])
    }
  }

  phrases.map(phrase => {
    target = phrase.target
    for cut in 1..target.size {
      if heads.has(target[cut..]) or tails.has(target[..cut]) { return true }
    }

    vocabulary.finder.occurrences(target).any(term => term.end - term.start < target.size)
  })
}
