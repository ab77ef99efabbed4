// Converts between Simplified and Traditional Chinese, with tables that the caller supplies.
//
// The tables decide the direction. A text is divided into words, and each word is converted by its
// phrase, or by the character table if it's a character on its own. Every guess is marked.

pub module

import ./core/division
import ./core/draft { Draft }
import ./core/entries
import ./core/lexicon { Lexicon }

pub type Character = entries.Character
pub type Phrase = entries.Phrase
pub type BadEntry = entries.BadEntry
pub type Reason = entries.Reason
pub type Mark = draft.Mark

pub data Tables {
  characters: List<Character> = [],
  phrases: List<Phrase> = [],
  protected_names: List<Text> = [],  // Spelled as they are in the input.
}

// The converted text, and a mark for each character of the input that had to be guessed, in order.
pub data Conversion { text: Text, marks: List<Mark> }

// Returns the text with each uncertain part between `open` and `close`.
pub fn Conversion.marked(self, open: Str = "[", close: Str = "]") -> Text {
  chars = @text.char_list()
  var shown = "", done: Size = 0
  for mark in @marks {
    shown.add(Text.from_chars(chars[done..mark.start]))
    shown.add("{open}{Text.from_chars(chars[mark.start..mark.end])}{close}")
    done = mark.end
  }

  shown + Text.from_chars(chars[done..])
}

// Build one for each direction, and use it for any number of texts.
pub type Converter { lexicon: Lexicon }

pub fn Converter.new(take tables: Tables) -> Converter {
  Converter { lexicon: Lexicon(tables.characters, take tables.phrases, tables.protected_names) }
}

pub fn Converter.convert(self, text: Str) -> Conversion {
  source = text.char_list()
  best = division.divide(source.size, @lexicon.possible_words(source))
  converted = Draft(@lexicon, source, best)
  Conversion { text: Text.from_chars(converted.chars), marks: converted.marks }
}

// Returns the division that `convert` uses. A character that's in no phrase is a word of its own.
pub fn Converter.words(self, text: Str) -> List<Text> {
  source = text.char_list()
  best = division.divide(source.size, @lexicon.possible_words(source))
  best.chosen.map(word => Text.from_chars(source[word.start..word.end]))
}
