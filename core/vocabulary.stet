// The regional layer, which replaces whole words of a text that has already been converted, and
// marks each replacement that was a guess. A guess that decisions settle takes their choice, and
// its mark is set apart later.

part proofs/vocabulary

import ./char_kinds { is_foreign_letter, is_han }
import ./decisions { Doubt, Matches }
import ./display
import ./division { Division, Word, is_tiling, words_ascend }
import ./draft { Draft, Mark }
import ./entries { Term, carries, keeps_other_scripts, places_in }
import ./trie { Occurrence, Trie }

pub type Vocabulary { pub readonly terms: List<Term>, pub readonly finder: Trie }
  claim @finder.keys.size == @terms.size
  claim every index, term in @terms { @finder.keys[index] == term.source }

// A term that's replaced at `start..end` of a draft. `key` is the entry whose target is the guess.
pub data Replacement {
  start: Size,
  end: Size,
  key: Size,
  choices: List<Text>,   // What it could become, or nothing if it's no guess.
  spelling: List<Char>,  // What it becomes: the guess, or the choice that it's settled to.
}

pub spec fn Replacement.term(self) -> Occurrence {
  Occurrence { start: @start, end: @end, key: @key }
}

pub fn Replacement.doubt(self) -> Doubt {
  Doubt { start: @start, end: @end, choices: [], term_choices: @choices }
}

// What the vocabulary made of a draft, and the terms that it replaced there, in order.
pub data Rewrite { output: Draft, found: List<Replacement> }

// Whether a term is spelled here by one or more whole words, none of which is protected.
pub spec fn Vocabulary.fits(self, chars: [Char], words: [Word], term: Occurrence) -> Bool {
  term.is_real(chars, @finder.keys)
    and (any word in words { word.start == term.start })
    and (any word in words { word.end == term.end })
    and every word in words {
      if term.start <= word.start < term.end { word.kind is not :protected }
    }
}

// The character that the output has just before a place, which may be the last of a replacement.
pub spec fn char_before(chars: [Char], found: [Replacement], at: Int) -> Char? {
  previous = found.first_where(term => term.end == at) else return chars.get(at - 1)
  previous.spelling.last()
}

spec fn are_joined(left: Char?, right: Char?) -> Bool {
  left is some(one) and right is some(other) and is_foreign_letter(one) and is_foreign_letter(other)
}

// Whether the term's target would be clear of any word of another script beside it, if the output
// has `before` just before it.
pub spec fn Vocabulary.is_clear(self, chars: [Char], before: Char?, term: Occurrence) -> Bool {
  entry = @terms.get(term.key) else return false
  not are_joined(before, entry.target.first())
    and not are_joined(entry.target.last(), chars.get(term.end))
}

// Whether this one starts further left and runs into the other, or starts with it and is longer, or
// else is listed no later.
pub spec fn displaces(term: Occurrence, other: Occurrence) -> Bool {
  term.start < other.start < term.end
    or (term.start == other.start
      and (other.end < term.end or (other.end == term.end and term.key <= other.key)))
}

pub spec fn are_apart(found: [Replacement]) -> Bool {
  every later, term in found {
    every earlier in found[..later] { earlier.end <= term.start }
  }
}

// Whether these terms fit, are clear and don't overlap, and any other that fits and is clear is
// displaced by one of them.
pub spec fn Vocabulary.picks(self, chars: [Char], words: [Word], found: [Replacement]) -> Bool {
  are_apart(found)
    and (every each in found {
      @fits(chars, words, each.term())
        and @is_clear(chars, char_before(chars, found, each.start), each.term())
    })
    and every other: Occurrence {
      if @fits(chars, words, other)
          and @is_clear(chars, char_before(chars, found, other.start), other) {
        any each in found { displaces(each.term(), other) }
      }
    }
}

// The term that replaces the character at `at`, if any does.
pub spec fn term_at(found: [Replacement], at: Int) -> Replacement? {
  found.first_where(term => term.start <= at < term.end)
}

// What the first `size` characters become. A term's first character becomes all of its replacement.
pub spec fn written(chars: [Char], found: [Replacement], size: Int) -> [Char] {
  char = chars.get(size - 1) else return []
  before = written(chars, found, size - 1)
  term = term_at(found, size - 1) else return before + [char]
  if term.start == size - 1 { before + term.spelling } else { before }
}

// Whether this is the same mark, now on what its character became or on the term that replaced it.
pub spec fn moves(chars: [Char], found: [Replacement], mark: Mark, moved: Mark) -> Bool {
  term = term_at(found, mark.start)
  moved.source_at == mark.source_at
    and moved.choices == mark.choices
    and moved.term_choices == mark.term_choices
    and moved.start == written(chars, found, term?.start else mark.start).size
    and moved.end == written(chars, found, term?.end else mark.end).size
}

// Whether the output is the draft with just these terms replaced, and its marks on characters are
// just the draft's.
pub spec fn rewrites(draft: Draft, found: [Replacement], chars: [Char], marks: [Mark]) -> Bool {
  chars == written(draft.chars, found, draft.chars.size)
    and (every mark in draft.marks {
      any moved in marks { moves(draft.chars, found, mark, moved) }
    })
    and every moved in marks {
      moved.is_on_term() or any mark in draft.marks { moves(draft.chars, found, mark, moved) }
    }
}

// Whether one of these words runs across the place.
pub spec fn is_crossed(words: [Word], at: Int) -> Bool {
  any word in words { word.start < at < word.end }
}

// Whether an equally good division has a word that runs across either end of the term.
pub spec fn is_tied(contenders: [Word], term: Occurrence) -> Bool {
  is_crossed(contenders, term.start) or is_crossed(contenders, term.end)
}

spec fn Vocabulary.source_of(self, term: Occurrence) -> [Char] {
  @terms.get(term.key)?.source else []
}

spec fn Vocabulary.target_of(self, term: Occurrence) -> [Char] {
  @terms.get(term.key)?.target else []
}

// Whether `other` is an entry for the same term, perhaps its own, that isn't passed over there.
spec fn Vocabulary.is_option(
  self,
  chars: [Char],
  before: Char?,
  term: Occurrence,
  other: Occurrence,
) -> Bool {
  other.is_real(chars, @finder.keys)
    and other.start == term.start
    and other.end == term.end
    and @is_clear(chars, before, other)
}

pub spec fn Vocabulary.is_guess(
  self,
  chars: [Char],
  before: Char?,
  term: Occurrence,
  tied: Bool,
) -> Bool {
  tied or any other: Occurrence {
    @is_option(chars, before, term, other) and @target_of(other) != @target_of(term)
  }
}

// Whether these are the term's targets, and in a tie the term itself, once each and beginning with
// the guess.
pub spec fn Vocabulary.are_choices(
  self,
  chars: [Char],
  before: Char?,
  term: Occurrence,
  tied: Bool,
  choices: [Text],
) -> Bool {
  choices.size > 0
    and choices[0].char_list() == @target_of(term)
    and (every later, choice in choices { not choices[..later].has(choice) })
    and (if tied { spells(choices, @source_of(term)) })
    and (every other: Occurrence {
      if @is_option(chars, before, term, other) { spells(choices, @target_of(other)) }
    })
    and every choice in choices {
      (tied and choice.char_list() == @source_of(term)) or any other: Occurrence {
        @is_option(chars, before, term, other) and choice.char_list() == @target_of(other)
      }
    }
}

spec fn spells(choices: [Text], spelling: [Char]) -> Bool {
  any choice in choices { choice.char_list() == spelling }
}

// Whether the replacement has its choices just when it's a guess, and its spelling is the one that
// it's settled to, or else its entry's target.
pub spec fn Vocabulary.chooses(
  self,
  chars: [Char],
  before: Char?,
  tied: Bool,
  matches: Matches,
  each: Replacement,
) -> Bool {
  each.choices.is_empty() == not @is_guess(chars, before, each.term(), tied)
    and (each.choices.is_empty() or @are_choices(chars, before, each.term(), tied, each.choices))
    and (matches.settles(each.doubt(), each.spelling)
      or (matches.leaves_open(each.doubt()) and each.spelling == @target_of(each.term())))
}

pub spec fn Vocabulary.chooses_all(
  self,
  chars: [Char],
  contenders: [Word],
  matches: Matches,
  found: [Replacement],
) -> Bool {
  every each in found {
    @chooses(
      chars,
      char_before(chars, found, each.start),
      is_tied(contenders, each.term()),
      matches,
      each,
    )
  }
}

// Whether the mark is at the term in the input and on its replacement in the output, and has its
// choices.
pub spec fn is_mark_of(chars: [Char], found: [Replacement], term: Replacement, mark: Mark) -> Bool {
  mark.source_at == term.start
    and mark.start == written(chars, found, term.start).size
    and mark.end == written(chars, found, term.end).size
    and mark.choices.is_empty()
    and mark.term_choices == term.choices
}

// Whether the marks on terms are just those of the guesses in the first `size` characters.
pub spec fn marks_guesses(chars: [Char], found: [Replacement], marks: [Mark], size: Int) -> Bool {
  (every term in found {
    if term.start < size and not term.choices.is_empty() {
      any mark in marks { mark.is_on_term() and mark.source_at == term.start }
    }
  })
    and every mark in marks {
      if mark.is_on_term() {
        any term in found { is_mark_of(chars, found, term, mark) }
      }
    }
}

// Whether the place before `chars[at]` is inside a word of another script.
pub spec fn is_in_foreign_word(chars: [Char], at: Int) -> Bool {
  0 < at < chars.size and is_foreign_letter(chars[at - 1]) and is_foreign_letter(chars[at])
}

// Whether the term didn't begin or end inside a word of another script, and nor does its
// replacement.
pub spec fn spares_foreign_words(
  chars: [Char],
  found: [Replacement],
  term: Replacement,
  output: [Char],
) -> Bool {
  not is_in_foreign_word(chars, term.start)
    and not is_in_foreign_word(chars, term.end)
    and not is_in_foreign_word(output, written(chars, found, term.start).size)
    and not is_in_foreign_word(output, written(chars, found, term.end).size)
}

// Whether this is what the vocabulary makes of a draft that came from this division.
pub spec fn Vocabulary.gives(
  self,
  draft: Draft,
  division: Division,
  matches: Matches,
  rewrite: Rewrite,
) -> Bool {
  found = rewrite.found
  output = rewrite.output
  @picks(draft.chars, division.chosen, found)
    and @chooses_all(draft.chars, division.contenders, matches, found)
    and rewrites(draft, found, output.chars, output.marks)
    and marks_guesses(draft.chars, found, output.marks, draft.chars.size)
    and every term in found { spares_foreign_words(draft.chars, found, term, output.chars) }
}

pub fn Vocabulary.new(take terms: List<Term>) -> Vocabulary {
  claim result.terms == old terms

  finder = Trie(terms.map(term => term.source))
  Vocabulary { terms, finder }
}

// `division` is the one that the draft was made from. A mark inside a replaced term grows to cover
// the replacement, since all of that rests on the guess.
pub fn Vocabulary.apply(self, take draft: Draft, division: Division, matches: Matches) -> Rewrite {
  proved require is_tiling(division.chosen, draft.chars.size) and draft.has_marks_in_place()
  proved require every word in division.contenders { word.start < word.end <= draft.chars.size }
  claim never panics
  claim @gives(old draft, division, matches, result)
  claim display.are_in_order(result.output.marks, result.output.chars.size)
  claim if @terms.is_empty() { result.output == old draft }

  found = @replacements(draft.chars, division, matches)
  if found.is_empty() {
    proof written_as_is(draft.chars, found, 0, draft.chars.size)
    return Rewrite { output: draft, found }
  }

  proof spellings_are_safe(self, draft.chars, division, matches, found)
  var output = Draft { chars: [], marks: [] }, done: Size = 0
  for index, term in found {
    invariant done == if index == 0 { 0 } else { found[index - 1].end }

    // The output is right up to the end of the last term.
    invariant has_rewritten(draft, found, output, done)
    invariant marks_guesses(draft.chars, found, output.marks, done)

    keep(edit output, draft, found, done, term.start)
    replace_term(edit output, draft, found, term)
    done = term.end
  }

  keep(edit output, draft, found, done, draft.chars.size)
  prove every term in found { spares_foreign_words(draft.chars, found, term, output.chars) } by {
    spares_words_beside(draft.chars, found, term)
  }

  Rewrite { output, found }
}

// Goes from left to right, and takes the longest term that applies at each word that's still free.
fn Vocabulary.replacements(
  self,
  chars: [Char],
  division: Division,
  matches: Matches,
) -> List<Replacement> {
  proved require is_tiling(division.chosen, chars.size)
  proved require every word in division.contenders { word.start < word.end <= chars.size }
  claim never panics
  claim @picks(chars, division.chosen, result)
    and @chooses_all(chars, division.contenders, matches, result)

  if @terms.is_empty() { return [] }
  words = division.chosen
  proof words_ascend(words, chars.size)
  crossed = crossed_places(division.contenders, chars.size)
  var found = List<Replacement>(), done: Size = 0
  for index, word in words {
    invariant are_apart(found)
      and every each in found { @fits(chars, words, each.term()) and each.end <= done }
    invariant every each in found {
      @is_clear(chars, char_before(chars, found, each.start), each.term())
    }

    invariant @chooses_all(chars, division.contenders, matches, found)
    invariant done == 0 or any term in found {
      term.end == done and any each in words[..index] { each.start == term.start }
    }

    invariant every other: Occurrence {
      if @fits(chars, words, other)
          and @is_clear(chars, char_before(chars, found, other.start), other)
          and any each in words[..index] { each.start == other.start } {
        any each in found { displaces(each.term(), other) }
      }
    }

    if word.start < done { continue }
    before = last_written(chars, found, word.start)
    term = @longest_at(chars, words, before, index) else continue
    tied = crossed[term.start] or crossed[term.end]
    found.push(@replacement(chars, before, term, tied, matches))
    done = term.end
  }

  found
}

fn last_written(chars: [Char], earlier: [Replacement], at: Size) -> Char? {
  proved require are_apart(earlier) and every term in earlier { term.start < term.end <= at }
  claim result == char_before(chars, earlier, at)

  if earlier.last() is some(previous) and previous.end == at {
    previous.spelling.last()
  } else {
    chars.get(at - 1)
  }
}

fn Vocabulary.replacement(
  self,
  chars: [Char],
  before: Char?,
  term: Occurrence,
  tied: Bool,
  matches: Matches,
) -> Replacement {
  proved require @is_option(chars, before, term, term)
  claim result.term() == term and @chooses(chars, before, tied, matches, result)

  choices = @choices_for(chars, before, term, tied)
  doubt = Doubt { start: term.start, end: term.end, choices: [], term_choices: choices }
  spelling = copy (matches.choice(doubt) else @terms[term.key].target)
  Replacement { start: term.start, end: term.end, key: term.key, choices, spelling }
}

// Returns the longest term that fits and is clear from the word with this index on, and the first
// of those. `before` is the character that the output has just before it.
fn Vocabulary.longest_at(
  self,
  chars: [Char],
  words: [Word],
  before: Char?,
  index: Size,
) -> Occurrence? {
  proved require is_tiling(words, chars.size) and index < words.size
  claim if result is some(term) {
    @fits(chars, words, term)
      and @is_clear(chars, before, term)
      and term.start == words[index].start
  }

  claim every other: Occurrence {
    if @fits(chars, words, other)
        and @is_clear(chars, before, other)
        and other.start == words[index].start {
      result is some(term) and displaces(term, other)
    }
  }

  start = words[index].start
  terms = @finder.occurrences_at(chars, start)
  var longest: Occurrence? = none
  for count, term in terms {
    invariant if longest is some(best) {
      terms[..count].has(best) and @fits(chars, words, best) and @is_clear(chars, before, best)
    }

    invariant every other in terms[..count] {
      if @fits(chars, words, other) and @is_clear(chars, before, other) {
        longest is some(best) and displaces(best, other)
      }
    }

    is_longer = term.end > (longest?.end else start)
    if is_longer
        and is_replaceable(words, index, term.end)
        and not @would_join(chars, before, term) {
      longest = term
    }
  }

  longest
}

// Whether the term's target would run into a word of another script. A replacement after it needn't
// be foreseen, since that keeps a letter at its start, and is passed over if it would add one.
fn Vocabulary.would_join(self, chars: [Char], before: Char?, term: Occurrence) -> Bool {
  proved require term.key < @terms.size
  claim result == not @is_clear(chars, before, term)

  target = @terms[term.key].target
  (before is some(left) and is_foreign_letter(left) and is_foreign_letter(target[0]))
    or (chars.get(term.end) is some(right)
      and is_foreign_letter(right)
      and is_foreign_letter(target[target.size - 1]))
}

// Whether one of the words from `first` on ends at `end`, with no protected name on the way there.
fn is_replaceable(words: [Word], first: Size, end: Size) -> Bool {
  proved require first < words.size
    and words[first].start < end
    and is_tiling(words, words[words.size - 1].end)
  claim result
    == ((any word in words { word.end == end }) and every word in words {
      if words[first].start <= word.start < end { word.kind is not :protected }
    })

  proof words_ascend(words, words[words.size - 1].end)
  stop = words[first..].first_where(word => word.kind is :protected or word.end >= end)
  stop is some(word) and word.kind is not :protected and word.end == end
}

// Says of each place in a text, including its end, whether one of these words runs across it.
fn crossed_places(words: [Word], size: Size) -> List<Bool> {
  proved require every word in words { word.start < word.end <= size }
  claim result.size == size + 1
  claim every at in 0..=size { result[at] == is_crossed(words, at) }

  var crossed = List.filled(size + 1, false)
  for word in words { crossed[word.start + 1..word.end].fill(true) }

  crossed
}

// Returns the choices for a term that's replaced, or none at all if it's no guess.
fn Vocabulary.choices_for(
  self,
  chars: [Char],
  before: Char?,
  term: Occurrence,
  tied: Bool,
) -> List<Text> {
  proved require @is_option(chars, before, term, term)
  claim result.is_empty() == not @is_guess(chars, before, term, tied)
  claim result.is_empty() or @are_choices(chars, before, term, tied, result)

  var choices: List<Text> = [Text.from_chars(@terms[term.key].target)]
  others = @finder.occurrences_at(chars, term.start)
  for count, other in others {
    invariant choices.size > 0 and choices[0].char_list() == @target_of(term)
    invariant every later, choice in choices { not choices[..later].has(choice) }
    invariant every choice in choices {
      any each: Occurrence {
        @is_option(chars, before, term, each) and choice.char_list() == @target_of(each)
      }
    }

    invariant every each in others[..count] {
      if @is_option(chars, before, term, each) { spells(choices, @target_of(each)) }
    }

    if other.end == term.end and not @would_join(chars, before, other) {
      choices.push_unique(Text.from_chars(@terms[other.key].target))
    }
  }

  if tied {
    choices.push_unique(Text.from_chars(@terms[term.key].source))
  }

  if tied or choices.size > 1 { choices } else { [] }
}

// Copies a part of the draft to the output, and moves its marks with it. Here and in
// `replace_term`, `found` is only for the proof.
fn keep(edit output: Draft, draft: Draft, found: [Replacement], from: Size, to: Size) {
  proved require from <= to <= draft.chars.size and draft.has_marks_in_place()
  proved require every term in found { term.end <= from or to <= term.start }
  proved require has_rewritten(draft, found, output, from)
  claim has_rewritten(draft, found, output, to) and adds_no_term((old output).marks, output.marks)

  proof written_as_is(draft.chars, found, from, to)
  shift = output.chars.size - from
  output.chars.extend(draft.chars[from..to])
  inside = draft.marks[marks_before(draft, from)..marks_before(draft, to)]
  output.marks.append(inside.map(mark => Mark {
    ..mark,
    start: mark.start + shift,
    end: mark.end + shift,
  }))
}

// Adds a term's replacement to the output, with a mark if it has choices, and gives each mark
// inside the term the whole of that.
fn replace_term(edit output: Draft, draft: Draft, found: [Replacement], term: Replacement) {
  proved require are_real(draft.chars, found) and found.has(term) and draft.has_marks_in_place()
  proved require has_rewritten(draft, found, output, term.start)
  claim has_rewritten(draft, found, output, term.end)
  claim (old output).marks.is_prefix_of(output.marks)
  claim every mark in output.marks[(old output).marks.size..] {
    if mark.is_on_term() { is_mark_of(draft.chars, found, term, mark) }
  }

  claim term.choices.is_empty()
    or any mark in output.marks { mark.is_on_term() and mark.source_at == term.start }

  proof written_as_spelling(draft.chars, found, term, term.end)
  start = output.chars.size
  output.chars.extend(term.spelling)
  end = output.chars.size
  if not term.choices.is_empty() {
    output.marks.push(Mark {
      source_at: term.start,
      start,
      end,
      choices: [],
      term_choices: term.choices,
    })
  }

  inside = draft.marks[marks_before(draft, term.start)..marks_before(draft, term.end)]
  output.marks.append(inside.map(mark => Mark { ..mark, start, end }))
}

fn marks_before(draft: Draft, at: Size) -> Size {
  proved require draft.has_marks_in_place()
  claim are_all_before(draft.marks, result, at)

  draft.marks.partition_point(mark => mark.start < at)
}
