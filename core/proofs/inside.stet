// Relates a phrase's place in a text to the phrase on its own, and to the words that overlap it.

import ../division { Word, covers, total_weight }
import ../entries { Phrase }
import ../lexicon { Lexicon }
import ../overlaps { Overlaps }
import ../reasons { holds_name, is_outweighed }
import ../trie { occurs_at, runs_into }
import ./twins { Setting }

// Whether the text has this phrase as a word that the tables allow.
pub spec fn is_phrase(lexicon: Lexicon, text: [Char], word: Word, phrase: Phrase) -> Bool {
  lexicon.allows(text, word) and lexicon.phrases.get(word.rank()) == phrase
}

pub spec fn shifted(word: Word, shift: Int) -> Word {
  require 0 <= word.start + shift <= word.end + shift <= Size.largest()

  Word { ..word, start: word.start + shift, end: word.end + shift }
}

// A name in the phrase would be in the text too, and would have kept the phrase out.
pub proof fn holds_no_name(lexicon: Lexicon, text: [Char], whole: Word, phrase: Phrase) {
  require is_phrase(lexicon, text, whole, phrase)
  claim not holds_name(lexicon, phrase)

  prove every name in lexicon.names() {
    every start in 0..phrase.source.size { not occurs_at(phrase.source, start, name) }
  } by {
    if occurs_at(phrase.source, start, name) {
      prove occurs_at(text, whole.start + start, name)
      prove lexicon.is_in_name(text, whole.start + start)
    }
  }
}

// The words within a phrase are the same, and convert the same, in a text as on its own.
pub proof fn same_inside(lexicon: Lexicon, text: [Char], whole: Word, phrase: Phrase, inner: Word) {
  require is_phrase(lexicon, text, whole, phrase), inner.start < inner.end <= phrase.source.size
  claim lexicon.allows(phrase.source, inner) == lexicon.allows(text, shifted(inner, whole.start))
  claim every at in inner.start..inner.end {
    lexicon.forms(phrase.source, inner, at)
      == lexicon.forms(text, shifted(inner, whole.start), at + whole.start)
  }

  holds_no_name(lexicon, text, whole, phrase)
}

// Whether the setting has all the words that the tables allow within this one.
pub spec fn has_words_inside(setting: Setting, whole: Word) -> Bool {
  every word: Word {
    if setting.lexicon.allows(setting.text, word)
        and whole.start <= word.start
        and word.end <= whole.end {
      setting.best.words.has(word)
    }
  }
}

// A division of the phrase, up to `end`, could stand in its place in the text.
proof fn could_stand_in(setting: Setting, whole: Word, phrase: Phrase, other: [Word], end: Int) {
  require setting.is_sound(),
    has_words_inside(setting, whole),
    is_phrase(setting.lexicon, setting.text, whole, phrase)
  require 0 <= end <= phrase.source.size,
    covers(other, end),
    every word in other { setting.lexicon.allows(phrase.source, word) }
  decreases other.size
  claim total_weight(other) + setting.best.totals[whole.start + end]
    <= setting.best.totals[whole.start]

  if other.last() is some(last) {
    could_stand_in(setting, whole, phrase, other[..other.size - 1], last.start)
    same_inside(setting.lexicon, setting.text, whole, phrase, last)
  }
}

// A phrase that holds a name, or is outweighed on its own, is in no best division of any text.
pub proof fn contender_is_unbeaten(setting: Setting, whole: Word, phrase: Phrase) {
  require setting.is_sound(),
    has_words_inside(setting, whole),
    is_phrase(setting.lexicon, setting.text, whole, phrase)
  require setting.best.contenders.has(whole)
  claim not holds_name(setting.lexicon, phrase) and not is_outweighed(setting.lexicon, phrase)

  holds_no_name(setting.lexicon, setting.text, whole, phrase)
  prove every other: List<Word> {
    if setting.lexicon.is_division(phrase.source, other) { total_weight(other) <= phrase.weight }
  } by {
    could_stand_in(setting, whole, phrase, other, phrase.source.size)
  }
}

// Two runs of characters that overlap in a text do so in one of four ways.
pub proof fn ways_to_overlap(
  text: [Char],
  start: Int,
  run: [Char],
  other_start: Int,
  other: [Char],
) {
  end = start + run.size
  other_end = other_start + other.size

  require occurs_at(text, start, run),
    occurs_at(text, other_start, other),
    start < other_end,
    other_start < end

  claim if start <= other_start and other_end <= end { occurs_at(run, other_start - start, other) }
  claim if other_start <= start and end <= other_end { occurs_at(other, start - other_start, run) }
  claim if start < other_start and end < other_end { runs_into(run, other, end - other_start) }
  claim if other_start < start and other_end < end { runs_into(other, run, other_end - start) }
}

// Phrases that overlap in a text are in one group. If nothing crosses one, the other is inside it.
pub proof fn overlap_is_known(
  lexicon: Lexicon,
  overlaps: Overlaps,
  text: [Char],
  word: Word,
  other: Word,
) {
  require overlaps.is_complete(lexicon.phrases),
    lexicon.allows(text, word),
    lexicon.allows(text, other)
  require word.rank() >= 0,
    other.rank() >= 0,
    word.start < other.end,
    other.start < word.end,
    word != other
  claim overlaps.groups[word.rank()] == overlaps.groups[other.rank()]
  claim overlaps.is_crossed[word.rank()]
    or (word.start <= other.start
      and other.end <= word.end
      and other.end - other.start < word.end - word.start
      and overlaps.is_crossed[other.rank()])

  ways_to_overlap(
    text,
    word.start,
    lexicon.phrases[word.rank()].source,
    other.start,
    lexicon.phrases[other.rank()].source,
  )
}
