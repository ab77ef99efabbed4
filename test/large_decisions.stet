// Settles two million characters with 20,000 decisions, and makes their worksheet. There are so few
// different characters that nearly half of them are marked, and the decisions share a few parts.

import hanzi { Converter, Decision, Tables }
import random

const text_size = 2_000_000
const decision_count = 20_000

// Answers the questions about the start of the text at several widths, as editors would over time.
fn answers(converter: Converter, start: Text) -> List<Decision> {
  var decisions = List<Decision>()
  for width in 1..=10 {
    for question in converter.worksheet([start], width).questions.first_items(decision_count / 8) {
      decisions.push(question.decide(question.choices[question.choices.size - 1]))
    }
  }

  decisions.truncate(decision_count)
  decisions
}

// Ten thousand copies of two decisions that disagree, and as many whose choices no mark has.
fn useless_decisions() -> List<Decision> {
  List.filled_by(decision_count, index => {
    Decision("", "干", "", ["乾", "幹", "{index}", "{index}"][index % 4])
  })
}

// Returns the number of guesses that were settled, if the result and the worksheet agree.
fn settled_count(tables: Tables, text: Text) -> Int? {
  start = Clock.monotonic()
  converter = Converter(tables)
  result = converter.convert(text)
  converted = Clock.monotonic()
  sheet = converter.worksheet([text], 2)
  Console.print("{result.settled.size} settled and {result.marks.size} open in {converted - start}")
  Console.print("{sheet.questions.size} questions in {Clock.monotonic() - converted}")

  used = Set.of(result.settled.flat_map(item => item.decisions))
  is_right = tables.decisions.size == decision_count
    and sheet.questions.sum(question => question.places.size) == result.marks.size
    and sheet.unused.size + used.size == decision_count
  if is_right { result.settled.size } else { none }
}

// Whether the counts are right for lines of 1 to `longest` 干, where most contexts are within
// others.
fn counts_nested_contexts(converter: Converter, longest: Size) -> Bool {
  start = Clock.monotonic()
  sheet = converter.worksheet(List.filled_by(longest + 1, size => "干".repeat(size)), longest)
  Console.print("{sheet.questions.size} nested questions in {Clock.monotonic() - start}")
  sheet.questions.size == longest * (longest + 1) / 2 and sheet.questions.all(question => {
    // A line that's one longer than the question's has its passage twice, and so on.
    spare = longest - question.passage.before.size - question.passage.after.size
    question.other_guesses == spare * (spare + 1) / 2 - 1
  })
}

fn main() -> u8 {
  var rng = random.new(1)
  alphabet = "发干只布头猫了一，".char_list()
  chars = List.filled_by(text_size, _ => alphabet[rng.below(alphabet.size)])
  text = Text.from_chars(chars)
  tables = Tables {
    characters: hanzi.parse_characters("发 發 髮\n干 幹 乾 干\n只 只 隻\n布 佈 布\n头 頭\n猫 貓"),
    vocabulary: hanzi.parse_vocabulary("頭髮 頭毛 髮絲\n貓 貓咪 喵"),
  }

  decisions = answers(Converter(tables), Text.from_chars(chars[..10_000]))
  is_right = settled_count(Tables { ..tables, decisions }, text) is some(count)
    and count > text_size / 3
    and settled_count(Tables { ..tables, decisions: useless_decisions() }, text) == 0
    and counts_nested_contexts(Converter(tables), 300)

  if is_right { 0 } else { 1 }
}
