// Finds the apostrophes and quotation marks that belong to text in another script. English writes
// them with the same characters as mainland Chinese does, so only their neighbors can tell.

import unicode
import ./entries { is_foreign_letter, is_han }
import ./reader { is_line_break }

// Says of each quotation mark whether it's another script's. Each line is judged on its own, so
// that a text may be converted a paragraph at a time.
pub fn in_text(text: [Char]) -> List<Bool> {
  var is_foreign = List<Bool>()
  while is_foreign.size < text.size {
    rest = text[is_foreign.size..]
    last = rest.find_where(is_line_break) else rest.size - 1
    is_foreign.append(in_line(rest[..last + 1]))
  }

  is_foreign
}

fn in_line(line: [Char]) -> List<Bool> {
  if is_foreign_line(line) { return List.filled(line.size, true) }
  var is_foreign = List.filled(line.size, false)
  var open = Map<Char, Size>()  // For each closing mark that's awaited, where its pair began.
  for at, char in line {
    if is_inside_word(line, at) {
      is_foreign[at] = true
    } else if char is '“' | '‘' {
      open[if char == '“' { '”' } else { '’' }] = at
    } else if char is '”' | '’' {
      if open.swap_remove(char) is some(start) {
        if is_foreign_pair(line, start, at + 1) { is_foreign[start..at + 1].fill(true) }
      } else if char == '’' and ends_in_word(line[..at]) {
        is_foreign[at] = true  // As in the boys’, or the ’90s.
      }
    }
  }

  is_foreign
}

// Japanese shares its full-width punctuation with Chinese, so beside kana that shows nothing.
fn is_foreign_line(line: [Char]) -> Bool {
  not line.any(is_han)
    and (line.any(is_kana) or (line.any(is_word_letter) and not line.any(is_full_width)))
}

// Whether this is an apostrophe as in don’t, which neither opens nor closes a quotation.
fn is_inside_word(line: [Char], at: Size) -> Bool {
  0 < at < line.size - 1
    and line[at] is '‘' | '’'
    and is_foreign_letter(line[at - 1])
    and is_foreign_letter(line[at + 1])
}

// Whether `line[start..end]` is a quotation within a foreign sentence. Chinese quotes foreign words
// too, and may have others beside them, but it puts no space there.
fn is_foreign_pair(line: [Char], start: Size, end: Size) -> Bool {
  (before, after) = (line[..start], line[end..])
  is_in_sentence = (before.last() == ' ' and ends_in_word(before))
    or (after.first() == ' ' and starts_with_word(after))
  is_in_sentence and not line[start..end].any(char => is_han(char) or is_full_width(char))
}

fn ends_in_word(chars: [Char]) -> Bool {
  chars.last_where(char => not is_neutral(char)) is some(last) and is_word_letter(last)
}

fn starts_with_word(chars: [Char]) -> Bool {
  chars.first_where(char => not is_neutral(char)) is some(first) and is_word_letter(first)
}

// ASCII's spaces, digits and punctuation, which text in any script may have.
fn is_neutral(char: Char) -> Bool { Int(char) < 0x80 and char is not 'a'..='z' | 'A'..='Z' }

fn is_word_letter(char: Char) -> Bool { is_foreign_letter(char) and not unicode.is_digit(char) }

fn is_kana(char: Char) -> Bool { unicode.script(char) is :hiragana | :katakana }

// The blocks that have 。, 「, the ideographic space, ， and ！.
fn is_full_width(char: Char) -> Bool { char is '\u{3000}'..='\u{303f}' | '\u{ff01}'..='\u{ff60}' }
