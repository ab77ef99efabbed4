// Converts a divided text character for character, and notes which characters were guesses.

import ./char_kinds { is_han }
import ./division { Division, Word, covers, is_covered }
import ./lexicon { Lexicon }

// A guess about a character, or about a regional term. All three positions count characters, from
// 0. Just one of the two lists has choices, and it begins with the guess.
pub data Mark {
  source_at: Size,                // Where the character or the term begins in the input.
  start: Size,                    // Where the part of the output that rests on the guess begins.
  end: Size,                      // The position after that part.
  choices: List<Char>,            // What the character could have become.
  term_choices: List<Text> = [],  // What the term could have become.
}

pub fn Mark.is_on_term(self) -> Bool { not @term_choices.is_empty() }

// Converted characters, and their marks in order.
pub data Draft { chars: List<Char>, marks: List<Mark> }

// Whether each character is the first choice of the word that it's in.
pub spec fn follows(chars: [Char], lexicon: Lexicon, text: [Char], words: [Word]) -> Bool {
  every word in words {
    every at in word.start..word.end {
      at < chars.size and lexicon.forms(text, word, at).first() == chars[at]
    }
  }
}

// Whether the characters of protected names and of other scripts are as they were.
pub spec fn spares(chars: [Char], lexicon: Lexicon, text: [Char]) -> Bool {
  chars.size <= text.size and every at, char in chars {
    char == text[at] or (is_han(text[at]) and not lexicon.is_in_name(text, at))
  }
}

// Whether all that these words could make of a character is either what it became, or in its mark.
pub spec fn admits_doubts(
  chars: [Char],
  marks: [Mark],
  lexicon: Lexicon,
  text: [Char],
  words: [Word],
) -> Bool {
  every word in words {
    every at in word.start..word.end {
      every choice in lexicon.forms(text, word, at) {
        chars.get(at) == choice or any mark in marks { mark.is_at(at) and mark.choices.has(choice) }
      }
    }
  }
}

// Whether one of these words could make `choice` of the character at `at`.
pub spec fn offers(lexicon: Lexicon, text: [Char], words: [Word], at: Int, choice: Char) -> Bool {
  any word in words {
    word.start <= at < word.end and lexicon.forms(text, word, at).has(choice)
  }
}

// Whether each mark is a real doubt: it lists two or more different forms, beginning with the one
// that was used, and these words offer them all.
pub spec fn Draft.marks_only_doubts(self, lexicon: Lexicon, text: [Char], words: [Word]) -> Bool {
  every mark in @marks {
    mark.choices.size >= 2
      and @chars.get(mark.source_at) == mark.choices[0]
      and are_distinct(mark.choices)
      and every choice in mark.choices { offers(lexicon, text, words, mark.source_at, choice) }
  }
}

spec fn are_distinct(chars: [Char]) -> Bool {
  every later, char in chars { not chars[..later].has(char) }
}

// Whether each mark is on one character of the text, and comes after the marks before it.
pub spec fn Draft.has_marks_in_place(self) -> Bool {
  every later, mark in @marks {
    mark.is_at(mark.source_at)
      and mark.end <= @chars.size
      and every earlier in @marks[..later] { earlier.source_at < mark.source_at }
  }
}

// Whether this is the text as the division converts it, with a mark on each guess and nowhere else.
pub spec fn Draft.converts(self, lexicon: Lexicon, text: [Char], division: Division) -> Bool {
  @chars.size == text.size
    and follows(@chars, lexicon, text, division.chosen)
    and spares(@chars, lexicon, text)
    and admits_doubts(@chars, @marks, lexicon, text, division.contenders)
    and @marks_only_doubts(lexicon, text, division.contenders)
    and @has_marks_in_place()
}

spec fn Mark.is_at(self, at: Int) -> Bool {
  @source_at == at and @start == at and @end == at + 1 and not @is_on_term()
}

pub fn Draft.new(lexicon: Lexicon, text: [Char], division: Division) -> Draft {
  proved require lexicon.is_division(text, division.chosen)
  proved require every word in division.contenders { lexicon.allows(text, word) }
  proved require every word in division.chosen { division.contenders.has(word) }
  claim never panics
  claim result.converts(lexicon, text, division)

  chars = spell(lexicon, text, division.chosen)
  rivals = rivals(lexicon, text, division.contenders, chars)
  prove every at, char in chars { offers(lexicon, text, division.contenders, at, char) } by {
    is_covered(division.chosen, text.size, at)
  }

  var marks = List<Mark>()
  for at, char in chars {
    invariant every later, mark in marks {
      mark.is_at(mark.source_at)
        and mark.source_at < at
        and (rivals.get(mark.source_at) is some(listed)
          and mark.choices == [chars[mark.source_at]] + listed)
        and every earlier in marks[..later] { earlier.source_at < mark.source_at }
    }

    invariant every done in 0..at {
      if rivals.get(done) is some(listed) {
        any mark in marks { mark.is_at(done) and mark.choices == [chars[done]] + listed }
      }
    }

    others = rivals.get(at) else continue
    marks.push(Mark { source_at: at, start: at, end: at + 1, choices: [char] + others })
  }

  Draft { chars, marks }
}

fn spell(lexicon: Lexicon, text: [Char], chosen: [Word]) -> List<Char> {
  proved require lexicon.is_division(text, chosen)
  claim result.size == text.size
  claim follows(result, lexicon, text, chosen) and spares(result, lexicon, text)

  var chars = List<Char>()
  for index, word in chosen {
    for at in word.start..word.end {
      invariant chars.size == at
      invariant follows(chars, lexicon, text, chosen[..index]) and spares(chars, lexicon, text)
      invariant every done in word.start..at {
        lexicon.forms(text, word, done).first() == chars[done]
      }

      chars.push(lexicon.choices(text, word, at)[0])
    }
  }

  chars
}

// For each position where the tables support something other than `chars` just as well, returns
// those other characters.
fn rivals(
  lexicon: Lexicon,
  text: [Char],
  contenders: [Word],
  chars: [Char],
) -> Map<Size, List<Char>> {
  proved require chars.size == text.size and every word in contenders { lexicon.allows(text, word) }
  claim accounts_for_all(result, lexicon, text, contenders, chars)
  claim are_rivals(result, lexicon, text, contenders, chars)

  var found = Map<Size, List<Char>>()
  for index, word in contenders {
    invariant are_rivals(found, lexicon, text, contenders, chars)
    invariant accounts_for_all(found, lexicon, text, contenders[..index], chars)

    for at in word.start..word.end {
      invariant are_rivals(found, lexicon, text, contenders, chars)
      invariant accounts_for_all(found, lexicon, text, contenders[..index], chars)
      invariant every done in word.start..at {
        accounts_for(found, chars, done, lexicon.forms(text, word, done))
      }

      choices = lexicon.choices(text, word, at)
      for count, choice in choices {
        invariant are_rivals(found, lexicon, text, contenders, chars)
        invariant accounts_for_all(found, lexicon, text, contenders[..index], chars)
        invariant every done in word.start..at {
          accounts_for(found, chars, done, lexicon.forms(text, word, done))
        }

        invariant accounts_for(found, chars, at, choices[..count])

        if choice != chars[at] { found.get_or_insert(at, []).push_unique(choice) }
      }
    }
  }

  found
}

spec fn accounts_for_all(
  rivals: Map<Size, List<Char>>,
  lexicon: Lexicon,
  text: [Char],
  words: [Word],
  chars: [Char],
) -> Bool {
  every word in words {
    every at in word.start..word.end {
      accounts_for(rivals, chars, at, lexicon.forms(text, word, at))
    }
  }
}

spec fn accounts_for(
  rivals: Map<Size, List<Char>>,
  chars: [Char],
  at: Size,
  choices: [Char],
) -> Bool {
  every choice in choices {
    at < chars.size
      and (choice == chars[at] or (rivals.get(at) is some(listed) and listed.has(choice)))
  }
}

spec fn are_rivals(
  rivals: Map<Size, List<Char>>,
  lexicon: Lexicon,
  text: [Char],
  words: [Word],
  chars: [Char],
) -> Bool {
  every at, listed in rivals {
    listed.size > 0 and are_distinct(listed) and every choice in listed {
      chars.get(at) != choice and offers(lexicon, text, words, at, choice)
    }
  }
}
