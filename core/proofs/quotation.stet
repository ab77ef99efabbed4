// Shows that a style changes the right places of the output, and does no harm there.

part of quotation

spec fn has_copied(
  before: [Char],
  after: [Char],
  place: Int,
  input: [Char],
  styled: [Char],
  count: Int,
) -> Bool {
  before.size == after.size
    and count <= input.size
    and input.size == styled.size
    and every at, char in after {
      char
        == if place <= at < place + count and styled[at - place] != input[at - place] {
          styled[at - place]
        } else {
          before[at]
        }
    }
}

// Whether the output is restyled for the first `done` characters, which end at `place` in it.
spec fn is_written_to(
  output: [Char],
  chars: [Char],
  restyled: [Char],
  found: [Replacement],
  done: Int,
  place: Int,
) -> Bool {
  unstyled = written(chars, found, chars.size)
  0 <= done <= chars.size
    and place == written(chars, found, done).size == written(restyled, found, done).size
    and place <= unstyled.size
    and output == written(restyled, found, done) + unstyled[place..]
}

proof fn stays_real(chars: [Char], input: [Char], styled: [Char], found: [Replacement]) {
  restyled = with_quotes(chars, input, styled, found)

  require are_real(chars, found)

  claim are_real(restyled, found)

  prove every term in found {
    restyled[term.start..term.end] == chars[term.start..term.end]
  }
}

proof fn has_room(chars: [Char], found: [Replacement], from: Int, to: Int) {
  require 0 <= from <= to <= chars.size,
    every term in found { term.end <= from or to <= term.start }
  claim written(chars, found, from).size + to - from <= written(chars, found, chars.size).size

  written_as_is(chars, found, from, to)
}

proof fn passes_gap(
  before: [Char],
  after: [Char],
  chars: [Char],
  input: [Char],
  styled: [Char],
  found: [Replacement],
  from: Int,
  to: Int,
  place: Int,
) {
  restyled = with_quotes(chars, input, styled, found)

  require 0 <= from <= to <= chars.size, chars.size == input.size == styled.size
  require every term in found { term.end <= from or to <= term.start }
  require is_written_to(before, chars, restyled, found, from, place)
  require has_copied(before, after, place, input[from..to], styled[from..to], to - from)

  claim is_written_to(after, chars, restyled, found, to, place + to - from)

  written_as_is(chars, found, from, to)
  written_as_is(restyled, found, from, to)
  written_grows(chars, found, to, chars.size)
  prove after[place..place + to - from] == restyled[from..to]
}

proof fn passes_term(
  output: [Char],
  chars: [Char],
  restyled: [Char],
  found: [Replacement],
  term: Replacement,
  place: Int,
) {
  require are_real(chars, found), are_real(restyled, found), found.has(term)
  require is_written_to(output, chars, restyled, found, term.start, place)
  claim is_written_to(output, chars, restyled, found, term.end, place + term.spelling.size)

  written_as_spelling(chars, found, term, term.end)
  written_grows(chars, found, term.end, chars.size)
}

proof fn quotes_are_not_han(style: Style?, char: Char, other: Char) {
  claim if is_counterpart(style, char, other) { not is_han(char) and not is_han(other) }
}

// Texts that differ only in their quotes still do when the same terms are replaced in both.
proof fn written_differs_in_quotes(
  style: Style?,
  chars: [Char],
  restyled: [Char],
  found: [Replacement],
  size: Int,
) {
  require changes_only_quotes(style, chars, restyled), 0 <= size <= chars.size
  decreases size
  claim changes_only_quotes(style, written(chars, found, size), written(restyled, found, size))

  if size > 0 {
    written_differs_in_quotes(style, chars, restyled, found, size - 1)
  }
}

// Whether `output` is what a style makes of `chars`, which kept the input's other scripts.
pub spec fn is_restyled(
  style: Style?,
  input: [Char],
  styled: [Char],
  chars: [Char],
  found: [Replacement],
  output: [Char],
) -> Bool {
  changes_only_quotes(style, input, styled)
    and chars.size == input.size
    and (every at, char in input { is_han(char) or chars[at] == char })
    and are_real(chars, found)
    and output == written(with_quotes(chars, input, styled, found), found, input.size)
}

pub proof fn does_no_harm(
  style: Style?,
  input: [Char],
  styled: [Char],
  chars: [Char],
  found: [Replacement],
  output: [Char],
) {
  unstyled = written(chars, found, chars.size)

  require is_restyled(style, input, styled, chars, found, output)

  claim changes_only_quotes(style, unstyled, output)
  claim if style is none { output == unstyled }
  claim if found.is_empty() {
    output.size == input.size and every at, char in input {
      if is_han(char) { output[at] == chars[at] }
    }
  }

  restyled = with_quotes(chars, input, styled, found)
  prove every at, char in input { styled[at] == char or not is_han(char) } by {
    quotes_are_not_han(style, char, styled[at])
  }

  written_differs_in_quotes(style, chars, restyled, found, chars.size)
  if found.is_empty() { written_as_is(restyled, found, 0, chars.size) }
}

proof fn spares_terms(
  style: Style?,
  input: [Char],
  styled: [Char],
  chars: [Char],
  found: [Replacement],
  output: [Char],
  term: Replacement,
) {
  start = written(chars, found, term.start).size
  end = written(chars, found, term.end).size

  require is_restyled(style, input, styled, chars, found, output), found.has(term)

  claim start <= end <= output.size and output[start..end] == term.spelling

  restyled = with_quotes(chars, input, styled, found)
  stays_real(chars, input, styled, found)
  prove every at, char in input { styled[at] == char or not is_han(char) } by {
    quotes_are_not_han(style, char, styled[at])
  }

  written_differs_in_quotes(style, chars, restyled, found, term.start)
  written_as_spelling(restyled, found, term, term.end)
  written_grows(restyled, found, term.end, chars.size)
}

// A guess has two forms, and a character of another script has only one.
pub proof fn guesses_are_han(lexicon: Lexicon, input: [Char], division: Division, draft: Draft) {
  require draft.converts(lexicon, input, division)
  require every word in division.contenders { lexicon.allows(input, word) }
  claim every mark in draft.marks {
    mark.source_at < input.size and is_han(input[mark.source_at])
  } by {
    prove mark.choices[0] != mark.choices[1]
  }
}

// What's settled is a replacement or a Han character, so the text still has its choice.
pub proof fn keeps_choices(
  style: Style?,
  input: [Char],
  styled: [Char],
  vocabulary: Vocabulary,
  decided: Draft,
  division: Division,
  matches: Matches,
  rewrite: Rewrite,
  settled: [Settled],
  output: [Char],
) {
  found = rewrite.found

  require is_restyled(style, input, styled, decided.chars, found, output)
  require vocabulary.gives(decided, division, matches, rewrite), decided.has_marks_in_place()
  require if vocabulary.terms.is_empty() { rewrite.output == decided }
  require every mark in decided.marks {
    mark.source_at < input.size and is_han(input[mark.source_at])
  }

  require every item in settled {
    rewrite.output.marks.has(item.mark)
      and if item.mark.is_on_term() or vocabulary.terms.is_empty() {
        item.is_in(rewrite.output.chars)
      }
  }

  claim every item in settled {
    if item.mark.is_on_term() or vocabulary.terms.is_empty() { item.is_in(output) }
  } by {
    if not item.mark.is_on_term() {
      does_no_harm(style, input, styled, decided.chars, found, output)
      prove found.is_empty() and output[item.mark.start] == decided.chars[item.mark.start]
    } else if found.first_where(each => is_mark_of(decided.chars, found, each, item.mark))
        is some(term) {
      spelling_is_written(vocabulary, decided, division, matches, rewrite, term)
      spares_terms(style, input, styled, decided.chars, found, output, term)
    }
  }
}

// Names and other scripts come back whole and in order, with just the quotes that were restyled.
pub proof fn spares_fixed(
  style: Style?,
  input: [Char],
  styled: [Char],
  chars: [Char],
  found: [Replacement],
  output: [Char],
  is_fixed: [Bool],
) {
  require is_restyled(style, input, styled, chars, found, output)
  require is_fixed.size == input.size <= 1 << 48, output.size <= 1 << 48
  require every at, char in input {
    if is_fixed[at] {
      chars[at] == char and (term_at(found, at) is none or not is_han(char))
    }
  }

  claim any places: List<Size> {
    carries(with_quotes(input, input, styled, found), is_fixed, output, places)
  }

  restyled = with_quotes(chars, input, styled, found)
  stays_real(chars, input, styled, found)
  carries_fixed(restyled, found, is_fixed)
}
