// Compares the worksheet with a slow model that looks at each guess on its own.

import hanzi { Mark, Passage, Place, Question }
import random
import ./conversion_model { best_divisions, regional }
import ./worlds { World, sample_text }

// Takes characters one at a time from `at`, in the direction of `step`.
fn context(text: [Char], at: Int, step: Int, width: Int) -> List<Char> {
  var chars = List<Char>()
  while chars.size < width {
    char = text.get(at + step * chars.size) else break
    if char is ' ' | '[' | ']' | '#' { break }
    chars.push(char)
  }

  if step < 0 { chars.reversed() } else { chars }
}

// Each of these marks in a text, with the start and the end of its part of the input.
fn with_parts(world: World, text: [Char], marks: [Mark]) -> List<(Mark, Size, Int)> {
  places = regional(world, text, best_divisions(world, text)).places
  marks.map(mark => {
    from = mark.source_at
    size = if mark.is_on_term() { places.count(place => place == places[from]) } else { 1 }
    (mark, from, from + size)
  })
}

// Each of a text's guesses, marked or settled, with the whole text as its context.
fn guesses(world: World, text: [Char]) -> List<Passage> {
  result = world.converter().convert(Text.from_chars(text))
  with_parts(world, text, result.marks + result.settled.map(item => item.mark))
    .map(((_, from, to)) => Passage {
      before: text[..from],
      part: text[from..to],
      after: text[to..],
    })
}

fn has_passage(guess: Passage, passage: Passage) -> Bool {
  guess.part == passage.part
    and guess.before.ends_with(passage.before)
    and guess.after.starts_with(passage.after)
}

// The question that each of a text's open marks would be on its own.
fn lone_questions(world: World, text_index: Size, text: [Char], width: Int) -> List<Question> {
  marks = world.converter().convert(Text.from_chars(text)).marks
  with_parts(world, text, marks).map(((mark, from, to)) => {
    Question {
      passage: Passage {
        before: context(text, from - 1, -1, width),
        part: text[from..to],
        after: context(text, to, 1, width),
      },
      is_on_term: mark.is_on_term(),
      choices: if mark.is_on_term() {
        mark.term_choices
      } else {
        mark.choices.map(char => "{char}")
      },
      places: [Place { text_index, source_at: from }],
    }
  })
}

fn are_alike(one: Question, other: Question) -> Bool {
  one.is_on_term == other.is_on_term
    and one.passage == other.passage
    and Set.of(one.choices) == Set.of(other.choices)
}

test "the worksheet is that of the model" (seed: u64) {
  var rng = random.new(seed), texts = List<List<Char>>()
  var world = World.random(edit rng)
  for _ in 0..rng.below(8) {
    var text = sample_text(edit rng, world)
    if rng.below(2) == 0 {
      text.insert(rng.below(text.size + 1), [' ', '[', ']', '#'][rng.below(4)])
    }

    if rng.below(4) == 0 {
      world = world.deciding(edit rng, text.filter(char => Int(char) >= Int('a')))
    }

    texts.push(text)
  }

  converter = world.converter()
  inputs = texts.map(text => Text.from_chars(text))
  settled = inputs.flat_map(input => converter.convert(input).settled)
  all_guesses = texts.flat_map(text => guesses(world, text))
  for width in 0..4 {
    var questions = List<Question>()
    for text_index, text in texts {
      for lone in lone_questions(world, text_index, text, width) {
        if questions.find_where(other => are_alike(lone, other)) is some(index) {
          questions[index].places.extend(lone.places)
        } else {
          questions.push(lone)
        }
      }
    }

    for edit question in questions {
      question.other_guesses =
        all_guesses.count(guess => has_passage(guess, question.passage)) - question.places.size
    }

    sheet = converter.worksheet(inputs, width)
    expect sheet.questions == questions.sorted_by(question => -question.places.size)
    expect sheet.unused.map(each => each.index)
      == List
        .filled_by(world.decisions.size, index => Size(index))
        .filter(index => not settled.any(item => item.decisions.has(index)))
  }
}
