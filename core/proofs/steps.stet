// Shows that the steps of a conversion, taken together, do no harm.

part of steps

// What follows from each step's own claims.
pub proof fn Steps.do_no_harm(self, outcome: Outcome) {
  output = outcome.chars
  has_no_terms = @vocabulary.terms.is_empty()

  require @convert_by_best_division(), @settle_characters(), @replace_terms()
  require @sort_out_guesses(outcome.marks, outcome.settled), @restyle_quotes(output)
  require display.are_in_order(@regional.output.marks, @regional.output.chars.size)
  require if has_no_terms { @regional.output == @decided }
  require @input.size <= 1 << 48, output.size <= 1 << 48

  claim @spare_names_and_other_scripts(output)
  claim changes_only_quotes(@style, @unstyled.chars, output)
  claim if @style is none { output == @unstyled.chars }
  claim if has_no_terms { @change_only_guesses(output) }
  claim settling.are_unmarked(outcome.settled, outcome.marks)
  claim if @decisions.all.is_empty() { outcome.settled.is_empty() }
  claim every item in outcome.settled { item.is_own_choice() }
  claim every item in outcome.settled {
    if item.mark.is_on_term() or has_no_terms { item.is_in(output) }
  }

  prove every word in @division.contenders { @lexicon.allows(@input, word) }
  names_are_words(@lexicon, @input, @division.chosen)
  @decisions_spare_fixed()
  spellings_are_safe(@vocabulary, @decided.chars, @division, @matches, @regional.found)
  prove @are_restyled_to(output)
  @style_changes_only_quotes(output)
  @style_spares_fixed(output)
  settling.is_never_both(@matches, @regional, outcome.marks, outcome.settled)
  settling.takes_own_choices(@matches, @regional.found, outcome.settled)
  @text_has_choices(outcome.settled)
  @guesses_are_han()
  @style_keeps_choices(outcome.settled, output)
}

// A character of a name or of another script has just one form, so no decision can change it.
proof fn Steps.decisions_spare_fixed(self) {
  require @plain.converts(@lexicon, @input, @division),
    settling.respells(@matches, @plain, @decided)
  require every word in @division.contenders { @lexicon.allows(@input, word) }
  claim spares(@decided.chars, @lexicon, @input)

  prove every at, char in @decided.chars {
    char == @plain.chars[at]
      or any mark in @plain.marks { mark.source_at == at and mark.choices.has(char) }
  }
}

// Whether `output` is what the style makes of a decided text that kept the input's other scripts.
spec fn Steps.are_restyled_to(self, output: [Char]) -> Bool {
  (chars, found) = (@decided.chars, @regional.found)
  changes_only_quotes(@style, @input, @styled)
    and chars.size == @input.size
    and (every at, char in @input { is_han(char) or chars[at] == char })
    and are_real(chars, found)
    and output == written(with_quotes(chars, @input, @styled, found), found, @input.size)
}

proof fn Steps.style_changes_only_quotes(self, output: [Char]) {
  (chars, found) = (@decided.chars, @regional.found)
  unstyled = written(chars, found, chars.size)

  require @are_restyled_to(output)

  claim changes_only_quotes(@style, unstyled, output)
  claim if @style is none { output == unstyled }
  claim if found.is_empty() {
    output.size == @input.size and every at, char in @input {
      if is_han(char) { output[at] == chars[at] }
    }
  }

  restyled = with_quotes(chars, @input, @styled, found)
  prove every at, char in @input { @styled[at] == char or not is_han(char) } by {
    quotation.quotes_are_not_han(@style, char, @styled[at])
  }

  quotation.written_differs_in_quotes(@style, chars, restyled, found, chars.size)
  if found.is_empty() { written_as_is(restyled, found, 0, chars.size) }
}

proof fn Steps.style_spares_term(self, output: [Char], term: Replacement) {
  (chars, found) = (@decided.chars, @regional.found)
  start = written(chars, found, term.start).size
  end = written(chars, found, term.end).size

  require @are_restyled_to(output), found.has(term)

  claim start <= end <= output.size and output[start..end] == term.spelling

  restyled = with_quotes(chars, @input, @styled, found)
  quotation.stays_real(chars, @input, @styled, found)
  prove every at, char in @input { @styled[at] == char or not is_han(char) } by {
    quotation.quotes_are_not_han(@style, char, @styled[at])
  }

  quotation.written_differs_in_quotes(@style, chars, restyled, found, term.start)
  written_as_spelling(restyled, found, term, term.end)
  written_grows(restyled, found, term.end, chars.size)
}

proof fn Steps.style_spares_fixed(self, output: [Char]) {
  (chars, found) = (@decided.chars, @regional.found)
  is_fixed = @lexicon.fixed(@input)

  require @are_restyled_to(output), @input.size <= 1 << 48, output.size <= 1 << 48
  require every at, char in @input {
    if is_fixed[at] {
      chars[at] == char and (term_at(found, at) is none or not is_han(char))
    }
  }

  claim @spare_names_and_other_scripts(output)

  quotation.stays_real(chars, @input, @styled, found)
  carries_fixed(with_quotes(chars, @input, @styled, found), found, is_fixed)
}

// Before the style, the text has each settled term's choice, and with no terms each character's.
proof fn Steps.text_has_choices(self, settled: [Settled]) {
  require @plain.has_marks_in_place(), settling.respells(@matches, @plain, @decided)
  require @vocabulary.gives(@decided, @division, @matches, @regional)
  require if @vocabulary.terms.is_empty() { @regional.output == @decided }
  require every item in settled {
    @regional.output.marks.has(item.mark) and settling.is_verdict(@matches, @regional.found, item)
  }

  claim every item in settled {
    if item.mark.is_on_term() or @vocabulary.terms.is_empty() { item.is_in(@regional.output.chars) }
  } by {
    if item.mark.is_on_term() {
      settling.term_has_choice(@vocabulary, @decided, @division, @matches, @regional, item)
    } else {
      prove settling.doubt_about(item.mark, @regional.found) == settling.doubt_about(item.mark, [])
    }
  }
}

// A guess has two forms, and a character of another script has only one.
proof fn Steps.guesses_are_han(self) {
  require @plain.converts(@lexicon, @input, @division)
  require every word in @division.contenders { @lexicon.allows(@input, word) }
  claim every mark in @plain.marks {
    mark.source_at < @input.size and is_han(@input[mark.source_at])
  } by {
    prove mark.choices[0] != mark.choices[1]
  }
}

// What's settled is a replacement or a Han character, so the text still has its choice.
proof fn Steps.style_keeps_choices(self, settled: [Settled], output: [Char]) {
  found = @regional.found

  require @are_restyled_to(output)
  require @vocabulary.gives(@decided, @division, @matches, @regional), @decided.has_marks_in_place()
  require if @vocabulary.terms.is_empty() { @regional.output == @decided }
  require every mark in @decided.marks {
    mark.source_at < @input.size and is_han(@input[mark.source_at])
  }

  require every item in settled {
    @regional.output.marks.has(item.mark)
      and if item.mark.is_on_term() or @vocabulary.terms.is_empty() {
        item.is_in(@regional.output.chars)
      }
  }

  claim every item in settled {
    if item.mark.is_on_term() or @vocabulary.terms.is_empty() { item.is_in(output) }
  } by {
    if not item.mark.is_on_term() {
      @style_changes_only_quotes(output)
      prove found.is_empty() and output[item.mark.start] == @decided.chars[item.mark.start]
    } else if found.first_where(each => is_mark_of(@decided.chars, found, each, item.mark))
        is some(term) {
      spelling_is_written(@vocabulary, @decided, @division, @matches, @regional, term)
      @style_spares_term(output, term)
    }
  }
}
