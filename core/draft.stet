// Converts a divided text character for character, and notes which characters were guesses.

import ./division { Division, Word, covers }
import ./entries { is_han }
import ./lexicon { Lexicon }

// A guess. All three positions count characters, from 0.
pub data Mark {
  source_at: Size,      // Where the uncertain character is in the input.
  start: Size,          // Where the part of the output that rests on the guess begins.
  end: Size,            // The position after that part.
  choices: List<Char>,  // What the character could have become, beginning with the guess.
}

// Converted characters, and their marks in order.
pub data Draft { chars: List<Char>, marks: List<Mark> }

// Whether each character is the first choice of the word that it's in.
pub spec fn follows(chars: [Char], lexicon: Lexicon, text: [Char], words: [Word]) -> Bool {
  every word in words {
    every at in word.start..word.end {
      at < chars.size and lexicon.forms(text, word, at).first() == chars[at]
    }
  }
}

// Whether the characters of protected names and of other scripts are as they were.
pub spec fn spares(chars: [Char], lexicon: Lexicon, text: [Char]) -> Bool {
  chars.size <= text.size and every at, char in chars {
    char == text[at] or (is_han(text[at]) and not lexicon.is_in_name(text, at))
  }
}

// Whether all that these words could make of a character is either what it became, or in its mark.
pub spec fn admits_doubts(
  chars: [Char],
  marks: [Mark],
  lexicon: Lexicon,
  text: [Char],
  words: [Word],
) -> Bool {
  every word in words {
    every at in word.start..word.end {
      every choice in lexicon.forms(text, word, at) {
        chars.get(at) == choice or any mark in marks { mark.is_at(at) and mark.choices.has(choice) }
      }
    }
  }
}

spec fn Mark.is_at(self, at: Int) -> Bool { @source_at == at and @start == at and @end == at + 1 }

pub fn Draft.new(lexicon: Lexicon, text: [Char], division: Division) -> Draft {
  proved require lexicon.is_division(text, division.chosen)
  proved require every word in division.contenders { lexicon.allows(text, word) }
  claim result.chars.size == text.size
  claim follows(result.chars, lexicon, text, division.chosen)
  claim spares(result.chars, lexicon, text)
  claim admits_doubts(result.chars, result.marks, lexicon, text, division.contenders)

  chars = spell(lexicon, text, division.chosen)
  rivals = rivals(lexicon, text, division.contenders, chars)
  var marks = List<Mark>()
  for at, char in chars {
    invariant every done in 0..at {
      if rivals.get(done) is some(listed) {
        any mark in marks { mark.is_at(done) and mark.choices == [chars[done]] + listed }
      }
    }

    others = rivals.get(at) else continue
    marks.push(Mark { source_at: at, start: at, end: at + 1, choices: [char] + others })
  }

  Draft { chars, marks }
}

fn spell(lexicon: Lexicon, text: [Char], chosen: [Word]) -> List<Char> {
  proved require lexicon.is_division(text, chosen)
  claim result.size == text.size
  claim follows(result, lexicon, text, chosen) and spares(result, lexicon, text)

  var chars = List<Char>()
  for index, word in chosen {
    invariant covers(chosen[..index], chars.size)
    invariant follows(chars, lexicon, text, chosen[..index]) and spares(chars, lexicon, text)

    for at in word.start..word.end {
      invariant chars.size == at
      invariant follows(chars, lexicon, text, chosen[..index]) and spares(chars, lexicon, text)
      invariant every done in word.start..at {
        lexicon.forms(text, word, done).first() == chars[done]
      }

      chars.push(lexicon.choices(text, word, at)[0])
    }
  }

  chars
}

// For each position where the tables support something other than `chars` just as well, returns
// those other characters.
fn rivals(
  lexicon: Lexicon,
  text: [Char],
  contenders: [Word],
  chars: [Char],
) -> Map<Size, List<Char>> {
  proved require chars.size == text.size and every word in contenders { lexicon.allows(text, word) }
  claim every word in contenders {
    every at in word.start..word.end {
      accounts_for(result, chars, at, lexicon.forms(text, word, at))
    }
  }

  var found = Map<Size, List<Char>>()
  for word in contenders {
    for at in word.start..word.end {
      for choice in lexicon.choices(text, word, at) {
        if choice != chars[at] { found.get_or_insert(at, []).push_unique(choice) }
      }
    }
  }

  found
}

spec fn accounts_for(
  rivals: Map<Size, List<Char>>,
  chars: [Char],
  at: Size,
  choices: [Char],
) -> Bool {
  every choice in choices {
    at < chars.size
      and (choice == chars[at] or (rivals.get(at) is some(listed) and listed.has(choice)))
  }
}
