// Finds phrases that can be deleted without changing how any text is converted or marked.

import ./division { divide }
import ./entries { Phrase }
import ./lexicon { Lexicon }

pub table Redundancy | explanation: Str {
  holds_name         | "holds a protected name, so it never applies"
  outweighed         | "always loses to a heavier division of the same characters"
  repeated           | "repeats an earlier entry"
}

// `index` is the phrase's position in the table, from 0.
pub data RedundantPhrase { index: Size, phrase: Phrase, reason: Redundancy }

pub RedundantPhrase is Shown {
  fn text(self) -> Text { "\"{@phrase}\" {@reason.explanation}" }
}

pub fn redundant_phrases(lexicon: Lexicon) -> List<RedundantPhrase> {
  var found = List<RedundantPhrase>()
  for index, phrase in lexicon.phrases {
    reason = why_never_chosen(lexicon, index) else continue
    found.push(RedundantPhrase { index, phrase, reason })
  }

  found
}

// Whatever beats a phrase in its own characters is also there in any text that has those, so this
// only has to divide the phrase itself.
fn why_never_chosen(lexicon: Lexicon, index: Size) -> Redundancy? {
  phrase = lexicon.phrases[index]
  words = lexicon.possible_words(phrase.source)
  if words.any(word => word.kind is :protected) { return :holds_name }

  contenders = divide(phrase.source.size, words).contenders
  if not contenders.any(word => word.kind == :phrase(index)) { return :outweighed }

  is_repeat = contenders.any(word => {
    word.kind is :phrase(other) and other < index and lexicon.phrases[other] == phrase
  })

  if is_repeat { :repeated } else { none }
}
