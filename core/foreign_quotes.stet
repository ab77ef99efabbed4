// Finds the apostrophes and quotation marks that belong to text in another script. English writes
// them with the same characters as mainland Chinese does, so only their neighbors can tell.

part proofs/foreign_quotes

import ./char_kinds {
  is_ascii_non_letter, is_foreign_digit, is_foreign_letter, is_full_width, is_han,
  is_han_or_full_width, is_kana, is_line_break, is_word_letter,
}

// Whether a letter or digit of another script comes before anything Chinese, going left from `at`
// along its line.
pub spec fn has_foreign_before(text: [Char], at: Int) -> Bool {
  any letter, char in text {
    letter < at and is_foreign_letter(char) and is_clear(text, letter + 1, at)
  }
}

// The same, going right.
pub spec fn has_foreign_after(text: [Char], at: Int) -> Bool {
  any letter, char in text {
    at < letter and is_foreign_letter(char) and is_clear(text, at + 1, letter)
  }
}

// Whether there's nothing Chinese and no line break from `start` up to `end`.
spec fn is_clear(text: [Char], start: Int, end: Int) -> Bool {
  every at, char in text {
    if start <= at < end {
      not (is_han(char) or is_full_width(char) or is_line_break(char))
    }
  }
}

spec fn is_one_line(line: [Char]) -> Bool {
  every at, char in line { at == line.size - 1 or not is_line_break(char) }
}

// Whether a ‘ or ’ that's foreign has foreign text on some side, and one that isn't, not on both.
spec fn fits_sides(text: [Char], at: Int, is_foreign: Bool) -> Bool {
  if is_foreign {
    has_foreign_before(text, at) or has_foreign_after(text, at)
  } else {
    not (has_foreign_before(text, at) and has_foreign_after(text, at))
  }
}

// Whether each ‘ or ’ with foreign text on both sides is found to be foreign, and none that has it
// on neither side, unless the text may be Japanese. Nor is any quote in a text that has no letter
// or digit of another script.
pub spec fn are_plausible(text: [Char], is_foreign: [Bool]) -> Bool {
  every at, found in is_foreign { is_plausible(text, at, found) }
}

spec fn is_plausible(text: [Char], at: Int, is_foreign: Bool) -> Bool {
  (not is_foreign or any char in text { is_foreign_letter(char) })
    and if text.get(at) is some('‘' | '’') {
      fits_sides(text, at, is_foreign) or (is_foreign and any char in text { is_kana(char) })
    }
}

// Says of each quote whether it's another script's. Each line is judged on its own, so
// that a text may be converted a paragraph at a time. A quote that `is_protected`, as part of a
// name, neither opens nor closes a quotation.
pub fn in_text(text: [Char], is_protected: [Bool]) -> List<Bool> {
  proved require is_protected.size == text.size
  claim never panics
  claim terminates
  claim result.size == text.size and are_plausible(text, result)

  var is_foreign = List<Bool>()
  while is_foreign.size < text.size {
    invariant is_foreign.size <= text.size and are_plausible(text, is_foreign)

    // What's done is whole lines, so no quote's sides depend on what's still to come.
    invariant is_foreign.size == 0
      or is_foreign.size == text.size
      or is_line_break(text[is_foreign.size - 1])
    decreases text.size - is_foreign.size

    rest = text[is_foreign.size..]
    last = rest.find_where(is_line_break) else rest.size - 1
    line = rest[..last + 1]
    found = in_line(line, is_protected[is_foreign.size..][..line.size])
    proof adds_line(text, is_foreign, line, found)
    is_foreign.append(found)
  }

  is_foreign
}

fn in_line(line: [Char], is_protected: [Bool]) -> List<Bool> {
  proved require is_one_line(line) and is_protected.size == line.size
  claim result.size == line.size and are_plausible(line, result)

  if is_foreign_line(line) { return List.filled(line.size, true) }

  // Two rules add double quotes, and a third decides the single ones, so any order would do.
  var is_foreign = List.filled(line.size, false)
  add_quoted_in_sentences(line, is_protected, edit is_foreign)
  add_measurements(line, is_protected, edit is_foreign)
  judge_single_quotes(line, is_protected, edit is_foreign)
  is_foreign
}

// Japanese shares its full-width punctuation with Chinese, so beside kana that shows nothing.
fn is_foreign_line(line: [Char]) -> Bool {
  not line.any(is_han)
    and line.any(is_word_letter)
    and (line.any(is_kana) or not line.any(is_full_width))
}

// Adds each “ and ” of a quotation that's within a foreign sentence and holds nothing Han or
// full-width, not even ９. The quotation may be a single one that has double quotes inside it.
fn add_quoted_in_sentences(line: [Char], is_protected: [Bool], edit is_foreign: List<Bool>) {
  proved require is_protected.size == is_foreign.size == line.size
  claim adds_only_doubles(line, old is_foreign, is_foreign)

  var open_double: Size? = none, open_single: Size? = none  // Where each kind of quotation began.
  var last_han_or_full_width = -1
  for at, char in line {
    if is_han_or_full_width(char) { last_han_or_full_width = at }
    if char is not '“' | '”' | '‘' | '’' or is_protected[at] or is_inside_word(line, at) {
      continue
    }

    edit open = if char is '“' | '”' { open_double } else { open_single }
    if char is '“' | '‘' {
      open = at
    } else if open.take() is some(start)
        and last_han_or_full_width < start
        and is_in_sentence(line, start, at + 1) {
      for inside in start..at + 1 {
        if line[inside] is '“' | '”' { is_foreign[inside] = true }
      }
    }
  }
}

// Whether this is an apostrophe as in don’t, which neither opens nor closes a quotation.
fn is_inside_word(line: [Char], at: Size) -> Bool {
  0 < at < line.size - 1
    and line[at] is '‘' | '’'
    and is_foreign_letter(line[at - 1])
    and is_foreign_letter(line[at + 1])
}

// Whether `line[start..end]` is within a foreign sentence. Chinese quotes foreign words too, and
// may have others beside them, but it puts no space there.
//
// A double quote is taken for Chinese unless a word is plainly beside it. So only ASCII is skipped
// on the way there, and a number counts for nothing. A single quote's Gap differs in both.
fn is_in_sentence(line: [Char], start: Size, end: Size) -> Bool {
  proved require start <= end <= line.size

  ends_with_word_and_space(line[..start]) or begins_with_space_and_word(line[end..])
}

fn ends_with_word_and_space(chars: [Char]) -> Bool {
  chars.last() == ' '
    and chars.last_where(char => not is_ascii_non_letter(char)) is some(last)
    and is_word_letter(last)
}

fn begins_with_space_and_word(chars: [Char]) -> Bool {
  chars.first() == ' '
    and chars.first_where(char => not is_ascii_non_letter(char)) is some(first)
    and is_word_letter(first)
}

// Adds each ” that stands for seconds or inches: it's right after a digit, and no “ is open.
fn add_measurements(line: [Char], is_protected: [Bool], edit is_foreign: List<Bool>) {
  proved require is_protected.size == is_foreign.size == line.size
  claim is_foreign.size == line.size and every at, found in is_foreign {
    found == (old is_foreign)[at]
      or (found and line.get(at - 1) is some(last) and is_foreign_digit(last))
  }

  var open_count: Size = 0  // An outer quotation is still open when an inner one has closed.
  for at, char in line {
    if is_protected[at] { continue }
    if char == '“' {
      open_count += 1
    } else if char == '”' and open_count > 0 {
      open_count -= 1
    } else if char == '”' and line.get(at - 1) is some(last) and is_foreign_digit(last) {
      is_foreign[at] = true
    }
  }
}

// Decides each ‘ and ’. A doubtful one is left, since an editor can search for it. One with foreign
// text on just one side is changed only as half of a pair whose ‘ is changed.
fn judge_single_quotes(line: [Char], is_protected: [Bool], edit is_foreign: List<Bool>) {
  proved require is_one_line(line) and is_protected.size == is_foreign.size == line.size
  claim is_foreign.size == line.size and every at, char in line {
    if char is '‘' | '’' {
      fits_sides(line, at, is_foreign[at])
    } else {
      is_foreign[at] == (old is_foreign)[at]
    }
  }

  var open: Size? = none  // The last quote, if it's a ‘ that a partner would change.
  var gap = Gap { end: 0, is_foreign_before: false, is_foreign_after: false }
  for at, char in line {
    invariant is_foreign.size == line.size and every each, other in line {
      if each < at and other is '‘' | '’' {
        fits_sides(line, each, is_foreign[each])
      } else {
        is_foreign[each] == (old is_foreign)[each]
      }
    }

    invariant gap.holds(line, at)
    invariant if open is some(start) {
      start < at and line[start] == '‘' and fits_sides(line, start, false)
    }

    if char is not '‘' | '’' { continue }
    if gap.end <= at { gap = gap_around(line, at) }
    is_amid_foreign = gap.is_foreign_before and gap.is_foreign_after
    is_foreign[at] = gap.is_foreign_before or gap.is_foreign_after
    if is_protected[at] { continue }
    if char == '‘' {
      open = if is_amid_foreign { none } else { at }
    } else if not is_amid_foreign and open is some(start) {
      open = none
      is_foreign[start] = false
      is_foreign[at] = false
    }
  }
}

// A run of characters that are neither foreign nor Chinese, and what's on each side of it. All of
// its quotes share that, so a long run of them is only searched once.
//
// A single quote may be an apostrophe, so any sign of foreign text counts. A gap therefore runs
// over all symbols and other quotes, but ends at a digit, as in 中国’99. If what ends it is both
// full-width and foreign, as ９ is, that side is foreign.
data Gap { end: Size, is_foreign_before: Bool, is_foreign_after: Bool }

fn gap_around(line: [Char], at: Size) -> Gap {
  proved require is_one_line(line) and at < line.size and line[at] is '‘' | '’'
  claim at < result.end and result.holds(line, at)

  end = at + (line[at..].find_where(ends_gap) else line.size - at)
  Gap {
    end,
    is_foreign_before: line[..at].last_where(ends_gap) is some(char) and is_foreign_letter(char),
    is_foreign_after: line.get(end) is some(char) and is_foreign_letter(char),
  }
}

fn ends_gap(char: Char) -> Bool { is_han_or_full_width(char) or is_foreign_letter(char) }
