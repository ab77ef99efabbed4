// Finds the apostrophes and quotation marks that belong to text in another script. English writes
// them with the same characters as mainland Chinese does, so only their neighbors can tell.

import unicode
import ./entries { is_foreign_letter, is_han }
import ./reader { is_line_break }

// Whether a letter or digit of another script comes before anything Chinese, going left from `at`
// along its line.
pub spec fn has_foreign_before(text: [Char], at: Int) -> Bool {
  any letter, char in text {
    letter < at and is_foreign_letter(char) and is_clear(text, letter + 1, at)
  }
}

// The same, going right.
pub spec fn has_foreign_after(text: [Char], at: Int) -> Bool {
  any letter, char in text {
    at < letter and is_foreign_letter(char) and is_clear(text, at + 1, letter)
  }
}

// Whether there's nothing Chinese and no line break from `start` up to `end`.
spec fn is_clear(text: [Char], start: Int, end: Int) -> Bool {
  every at, char in text {
    if start <= at < end {
      not (is_han(char) or is_full_width(char) or is_line_break(char))
    }
  }
}

spec fn is_one_line(line: [Char]) -> Bool {
  every at, char in line { at == line.size - 1 or not is_line_break(char) }
}

// Whether each ‘ or ’ with foreign text on both sides is found to be foreign, and none that has it
// on neither side, unless the text may be Japanese. Nor is any mark in a text that has no letter or
// digit of another script.
pub spec fn are_plausible(text: [Char], is_foreign: [Bool]) -> Bool {
  every at, found in is_foreign {
    is_single = text.get(at) is some('‘' | '’')
    if found {
      (any char in text { is_foreign_letter(char) })
        and if is_single {
          has_foreign_before(text, at)
            or has_foreign_after(text, at)
            or any char in text { is_kana(char) }
        }
    } else {
      not (is_single and has_foreign_before(text, at) and has_foreign_after(text, at))
    }
  }
}

// Says of each quotation mark whether it's another script's. Each line is judged on its own, so
// that a text may be converted a paragraph at a time.
pub fn in_text(text: [Char]) -> List<Bool> {
  claim never panics
  claim terminates
  claim result.size == text.size and are_plausible(text, result)

  var is_foreign = List<Bool>()
  while is_foreign.size < text.size {
    invariant is_foreign.size <= text.size and are_plausible(text, is_foreign)
    invariant is_foreign.size == 0
      or is_foreign.size == text.size
      or is_line_break(text[is_foreign.size - 1])
    decreases text.size - is_foreign.size

    rest = text[is_foreign.size..]
    last = rest.find_where(is_line_break) else rest.size - 1
    is_foreign.append(in_line(rest[..last + 1]))
  }

  is_foreign
}

fn in_line(line: [Char]) -> List<Bool> {
  proved require is_one_line(line)
  claim result.size == line.size and are_plausible(line, result)

  if is_foreign_line(line) { return List.filled(line.size, true) }
  var is_foreign = List.filled(line.size, false)
  var open: [Size?; 2] = [none, none]  // Where a double quotation began, and a single one.
  var last_chinese = -1
  for at, char in line {
    invariant is_foreign.size == line.size and every each in open {
      if each is some(start) { start < at }
    }

    invariant if is_foreign.has(true) {
      any each in line { is_foreign_letter(each) }
    }

    kind = if char is '“' | '”' { 0 } else { 1 }
    if is_han(char) or is_full_width(char) { last_chinese = at }
    if is_inside_word(line, at) {
      is_foreign[at] = true
    } else if char is '“' | '‘' {
      open[kind] = at
    } else if char is '”' | '’' {
      if open[kind] is some(start) {
        if start < last_chinese and is_between_words(line, at) {
          is_foreign[at] = true  // As in ‘我读了boys’ books’, which is still open.
          continue
        }

        open[kind] = none
        if last_chinese < start and is_in_sentence(line, start, at + 1) {
          is_foreign[start..at + 1].fill(true)
        }
      } else if char == '’' and ends_in_word(line[..at]) {
        is_foreign[at] = true  // As in the boys’, or the ’90s.
      }
    }
  }

  is_foreign
}

// Japanese shares its full-width punctuation with Chinese, so beside kana that shows nothing.
fn is_foreign_line(line: [Char]) -> Bool {
  not line.any(is_han)
    and line.any(is_word_letter)
    and (line.any(is_kana) or not line.any(is_full_width))
}

fn is_inside_word(line: [Char], at: Size) -> Bool {
  0 < at < line.size - 1
    and line[at] is '‘' | '’'
    and is_foreign_letter(line[at - 1])
    and is_foreign_letter(line[at + 1])
}

// Whether this is a ’ that ends one foreign word, before a space and another.
fn is_between_words(line: [Char], at: Size) -> Bool {
  proved require at < line.size

  line[at] == '’'
    and line.get(at - 1) is some(last)
    and is_word_letter(last)
    and goes_on(line[at + 1..])
}

// Whether `line[start..end]` is within a foreign sentence. Chinese quotes foreign words too, and
// may have others beside them, but it puts no space there.
fn is_in_sentence(line: [Char], start: Size, end: Size) -> Bool {
  proved require start <= end <= line.size

  (line.get(start - 1) == ' ' and ends_in_word(line[..start])) or goes_on(line[end..])
}

fn ends_in_word(chars: [Char]) -> Bool {
  chars.last_where(char => not is_neutral(char)) is some(last) and is_word_letter(last)
}

// Whether these begin with a space, and then a foreign word.
fn goes_on(chars: [Char]) -> Bool {
  chars.first() == ' '
    and chars.first_where(char => not is_neutral(char)) is some(first)
    and is_word_letter(first)
}

// ASCII's spaces, digits and punctuation, which text in any script may have.
fn is_neutral(char: Char) -> Bool { Int(char) < 0x80 and char is not 'a'..='z' | 'A'..='Z' }

fn is_word_letter(char: Char) -> Bool { is_foreign_letter(char) and not unicode.is_digit(char) }

fn is_kana(char: Char) -> Bool { unicode.script(char) is :hiragana | :katakana }

// The blocks that have 。, 「, the ideographic space, ， and ！.
fn is_full_width(char: Char) -> Bool { char is '\u{3000}'..='\u{303f}' | '\u{ff01}'..='\u{ff60}' }
