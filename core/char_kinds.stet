// The kinds of character that the package tells apart. The proofs take these as given.

import unicode

pub fn is_han(char: Char) -> Bool { unicode.script(char) == :han }

pub fn is_kana(char: Char) -> Bool { unicode.script(char) is :hiragana | :katakana }

// The blocks that have 。, 「, the ideographic space, ， and ！. They have Ｎ and ９ too, so a
// character may be both full-width and a foreign letter.
pub fn is_full_width(char: Char) -> Bool {
  char is '\u{3000}'..='\u{303f}' | '\u{ff01}'..='\u{ff60}'
}

pub fn is_han_or_full_width(char: Char) -> Bool { is_han(char) or is_full_width(char) }

// Whether this is part of a word of another script: a letter or a digit that isn't Han, or an
// accent or a vowel sign, which may end such a word. A variation selector is none of those.
pub fn is_foreign_letter(char: Char) -> Bool {
  is_accent = unicode.category(char) is :nonspacing_mark | :spacing_mark
    and not unicode.is_default_ignorable(char)
  not is_han(char) and (unicode.is_letter(char) or unicode.is_digit(char) or is_accent)
}

pub fn is_foreign_digit(char: Char) -> Bool { is_foreign_letter(char) and unicode.is_digit(char) }

// A foreign letter that isn't a digit. It takes one of these to tell a word from a number.
pub fn is_word_letter(char: Char) -> Bool { is_foreign_letter(char) and not unicode.is_digit(char) }

// ASCII's spaces, digits and punctuation, which text in any script may have.
pub fn is_ascii_non_letter(char: Char) -> Bool {
  Int(char) < 0x80 and char is not 'a'..='z' | 'A'..='Z'
}

pub fn is_line_break(char: Char) -> Bool {
  char is '\n'..='\r' | '\u{85}' | '\u{2028}' | '\u{2029}'
}
