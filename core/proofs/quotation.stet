// Shows that a style changes the right places of the output, and nothing but quotes.

part of quotation

spec fn has_copied(
  before: [Char],
  after: [Char],
  place: Int,
  input: [Char],
  styled: [Char],
  count: Int,
) -> Bool {
  before.size == after.size
    and count <= input.size
    and input.size == styled.size
    and every at, char in after {
      char
        == if place <= at < place + count and styled[at - place] != input[at - place] {
          styled[at - place]
        } else {
          before[at]
        }
    }
}

// Whether the output is restyled for the first `done` characters, which end at `place` in it.
spec fn is_written_to(
  output: [Char],
  chars: [Char],
  restyled: [Char],
  found: [Replacement],
  done: Int,
  place: Int,
) -> Bool {
  unstyled = written(chars, found, chars.size)
  0 <= done <= chars.size
    and place == written(chars, found, done).size == written(restyled, found, done).size
    and place <= unstyled.size
    and output == written(restyled, found, done) + unstyled[place..]
}

pub proof fn stays_real(chars: [Char], input: [Char], styled: [Char], found: [Replacement]) {
  restyled = with_quotes(chars, input, styled, found)

  require are_real(chars, found)

  claim are_real(restyled, found)

  prove every term in found {
    restyled[term.start..term.end] == chars[term.start..term.end]
  }
}

proof fn has_room(chars: [Char], found: [Replacement], from: Int, to: Int) {
  require 0 <= from <= to <= chars.size,
    every term in found { term.end <= from or to <= term.start }
  claim written(chars, found, from).size + to - from <= written(chars, found, chars.size).size

  written_as_is(chars, found, from, to)
}

proof fn passes_gap(
  before: [Char],
  after: [Char],
  chars: [Char],
  input: [Char],
  styled: [Char],
  found: [Replacement],
  from: Int,
  to: Int,
  place: Int,
) {
  restyled = with_quotes(chars, input, styled, found)

  require 0 <= from <= to <= chars.size, chars.size == input.size == styled.size
  require every term in found { term.end <= from or to <= term.start }
  require is_written_to(before, chars, restyled, found, from, place)
  require has_copied(before, after, place, input[from..to], styled[from..to], to - from)

  claim is_written_to(after, chars, restyled, found, to, place + to - from)

  written_as_is(chars, found, from, to)
  written_as_is(restyled, found, from, to)
  written_grows(chars, found, to, chars.size)
  prove after[place..place + to - from] == restyled[from..to]
}

proof fn passes_term(
  output: [Char],
  chars: [Char],
  restyled: [Char],
  found: [Replacement],
  term: Replacement,
  place: Int,
) {
  require are_real(chars, found), are_real(restyled, found), found.has(term)
  require is_written_to(output, chars, restyled, found, term.start, place)
  claim is_written_to(output, chars, restyled, found, term.end, place + term.spelling.size)

  written_as_spelling(chars, found, term, term.end)
  written_grows(chars, found, term.end, chars.size)
}

pub proof fn quotes_are_not_han(style: Style?, char: Char, other: Char) {
  claim if is_counterpart(style, char, other) { not is_han(char) and not is_han(other) }
}

// Texts that differ only in their quotes still do when the same terms are replaced in both.
pub proof fn written_differs_in_quotes(
  style: Style?,
  chars: [Char],
  restyled: [Char],
  found: [Replacement],
  size: Int,
) {
  require changes_only_quotes(style, chars, restyled), 0 <= size <= chars.size
  decreases size
  claim changes_only_quotes(style, written(chars, found, size), written(restyled, found, size))

  if size > 0 {
    written_differs_in_quotes(style, chars, restyled, found, size - 1)
  }
}
