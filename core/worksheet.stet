// Gathers the marks that are still open in several texts, so that editors answer each doubt once.

import ./conversion
import ./decisions { Decisions, is_at }
import ./draft { Mark }
import ./entries { BadEntry, Decision, Passage }
import ./lexicon { Lexicon }
import ./settling
import ./tally
import ./vocabulary { Replacement, Vocabulary }

// The most characters of context that a question has on each side.
pub type Width = Int where it >= 0

// Where a marked character or term begins: in which of the texts, and where in its input.
pub data Place { text_index: Size, source_at: Size }

// The marks that have the same kind, part, context and set of choices.
pub data Question {
  passage: Passage,
  is_on_term: Bool,
  choices: List<Text>,  // In the order that the first of the marks has them.
  places: List<Place>,  // In order.
  // How many more guesses in the texts have this passage, so that an answer may fit them too. They
  // may be marked or settled, of either kind and with any choices.
  other_guesses: Int = 0,
}

// `index` is the decision's position in the table, from 0.
pub data UnusedDecision { index: Size, decision: Decision }

pub data Worksheet {
  questions: List<Question>,     // Those with the most places first, and then by their first marks.
  unused: List<UnusedDecision>,  // The decisions that settled nothing, in the table's order.
}

pub fn Question.decide(self, choice: Str) -> Decision fails BadEntry {
  claim if succeeds {
    @choices.has(choice) and result.passage == @passage and result.choice == choice.char_list()
  }

  claim if @choices.has(choice) and @passage.part.size > 0 and choice.char_list().size > 0 {
    succeeds
  }

  if not @choices.has(choice) {
    fail BadEntry { source: "{@passage}", reason: :not_a_choice }
  }

  Decision(
    Text.from_chars(@passage.before),
    Text.from_chars(@passage.part),
    Text.from_chars(@passage.after),
    choice,
  )
}

pub fn of_texts(
  lexicon: Lexicon,
  vocabulary: Vocabulary,
  decisions: Decisions,
  texts: [Text],
  width: Width,
) -> Worksheet {
  var survey = Survey {}, used = Set<Size>()
  for text_index, text in texts {
    input = text.char_list()
    outcome = conversion.convert(lexicon, vocabulary, decisions, none, input)
    for item in outcome.settled {
      survey.add_settled(passage_of(item.mark, outcome.found, input, width))
      used.extend(item.decisions)
    }

    for mark in outcome.marks {
      survey.add_mark(passage_of(mark, outcome.found, input, width), mark, text_index)
    }
  }

  Worksheet { questions: survey.questions(), unused: unused_decisions(decisions.all, used) }
}

// The guesses that have been seen so far. Both maps are in the order of their first guesses.
type Survey {
  passages: Map<Passage, Int> = Map(),  // How many guesses have each, whether marked or settled.
  topics: Map<Topic, Sightings> = Map(),
}
  claim every topic, _ in @topics { topic.passage_index < @passages.size }

// What marks have in common if they share a question. The passage is given by its position in
// `passages`, so that a wide one is only stored once, and since the tally answers by position.
data Topic { passage_index: Size, is_on_term: Bool, sorted_choices: List<Text> }

// The rest of a topic's question.
data Sightings { choices: List<Text>, places: List<Place> }

fn Survey.add_settled(edit self, passage: Passage) { @passages.increment(passage) }

fn Survey.add_mark(edit self, passage: Passage, mark: Mark, text_index: Size) {
  passage_index = @passages.position_or_insert(passage, 0)
  @passages.increment(passage)
  choices = choices_of(mark)
  topic = Topic { passage_index, is_on_term: mark.is_on_term(), sorted_choices: choices.sorted() }
  edit seen = @topics.get_or_insert(topic, Sightings { choices, places: [] })
  seen.places.push(Place { text_index, source_at: mark.source_at })
}

// Returns those with the most places first. The sort is stable, so a tie goes by the first marks.
fn Survey.questions(self) -> List<Question> {
  guess_counts = tally.counts_including_wider(@passages)
  var questions = @topics.map((topic, seen) => Question {
    passage: @passages.key_at(topic.passage_index),
    is_on_term: topic.is_on_term,
    choices: seen.choices,
    places: seen.places,
    other_guesses: guess_counts[topic.passage_index] - seen.places.size,
  })

  questions.sort_by_int(question => -question.places.size)
  questions
}

fn unused_decisions(all: [Decision], used: Set<Size>) -> List<UnusedDecision> {
  var unused = List<UnusedDecision>()
  for index, decision in all {
    if not used.has(index) { unused.push(UnusedDecision { index, decision }) }
  }

  unused
}

fn choices_of(mark: Mark) -> List<Text> { mark.choices.map(char => "{char}") + mark.term_choices }

// Returns the passage of the character or the term that the mark is on. `found` has the terms that
// were replaced.
fn passage_of(mark: Mark, found: [Replacement], input: [Char], width: Width) -> Passage {
  proved require settling.are_traced([mark], found, input.size)

  doubt = settling.doubt_of(mark, found)
  passage_at(input, doubt.start, doubt.end, width)
}

// Returns this part of the input, with as much context as the width allows and a line can hold.
fn passage_at(input: [Char], start: Size, end: Size, width: Width) -> Passage {
  proved require start < end <= input.size
  claim is_at(result, input, start, end)
  claim result.before.size <= width and result.after.size <= width
  claim every char in result.before + result.after { not ends_context(char) }
  claim result.before.size == min(width, start)
    or ends_context(input[start - result.before.size - 1])
  claim result.after.size == min(width, input.size - end)
    or ends_context(input[end + result.after.size])

  left = input[..start].last_items(width)
  right = input[end..].first_items(width)
  Passage {
    before: left[(left.find_last_where(ends_context) else -1) + 1..],
    part: input[start..end],
    after: right[..right.find_where(ends_context) else right.size],
  }
}

fn ends_context(char: Char) -> Bool { char.is_space() or char is '[' | ']' | '#' }
