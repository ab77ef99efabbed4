// Converts a divided text character for character, and notes which characters were guesses.

import ./division { Division, Word }
import ./lexicon { Lexicon }

// A guess. All three positions count characters, from 0.
pub data Mark {
  source_at: Size,      // Where the uncertain character is in the input.
  start: Size,          // Where the part of the output that rests on the guess begins.
  end: Size,            // The position after that part.
  choices: List<Char>,  // What the character could have become, beginning with the guess.
}

// Converted characters, and their marks in order.
pub data Draft { chars: List<Char>, marks: List<Mark> }

pub fn Draft.new(lexicon: Lexicon, text: [Char], division: Division) -> Draft {
  chars = spell(lexicon, text, division.chosen)
  rivals = rivals(lexicon, text, division.contenders, chars)
  var marks = List<Mark>()
  for at, char in chars {
    others = rivals.get(at) else continue
    marks.push(Mark { source_at: at, start: at, end: at + 1, choices: [char] + others })
  }

  Draft { chars, marks }
}

fn spell(lexicon: Lexicon, text: [Char], chosen: [Word]) -> List<Char> {
  var chars = List<Char>()
  for word in chosen {
    for at in word.start..word.end { chars.push(lexicon.choices(text, word, at)[0]) }
  }

  chars
}

// For each position where the tables support something other than `chars` just as well, returns
// those other characters.
fn rivals(
  lexicon: Lexicon,
  text: [Char],
  contenders: [Word],
  chars: [Char],
) -> Map<Size, List<Char>> {
  var found = Map<Size, List<Char>>()
  for word in contenders {
    for at in word.start..word.end {
      for choice in lexicon.choices(text, word, at) {
        if choice != chars[at] { found.get_or_insert(at, []).push_unique(choice) }
      }
    }
  }

  found
}
