// Counts the guesses that have a passage, as a decision finds it: the same part, with at least that
// context on each side.

import ./entries { Passage }

// `tally` says how many guesses have just each passage, and no more context. The result is in the
// same order, and adds the guesses whose contexts go further.
pub fn with_wider(tally: Map<Passage, Int>) -> List<Size> {
  claim result.size == tally.size

  left = Ranking(tally.map((passage, _) => Side {
    part: passage.part,
    context: passage.before.reversed(),
  }))

  right = Ranking(tally.map((passage, _) => Side { part: passage.part, context: passage.after }))
  List.filled_by(tally.size, index => {
    // An empty context matches a great many, so go through the side that matches fewer.
    on_left = left.matching(index)
    on_right = right.matching(index)
    candidates = if on_left.size < on_right.size { on_left } else { on_right }
    total = candidates.sum(other => {
      if left.matches(index, other) and right.matches(index, other) {
        i128(tally.value_at(other))
      } else {
        0
      }
    })

    Size.of(total) else panic("the texts have fewer than 2^56 guesses")
  })
}

// A part, and its context on one side, read outward from the part.
data Side { part: [Char], context: List<Char> }

Side is Ordered

fn Side.begins_with(self, other: Side) -> Bool {
  @part == other.part and @context.starts_with(other.context)
}

data Span { start: Size, end: Size }

// `order` has the indexes of some sides, sorted so that those which begin alike are together. For
// each index, `spans` says where in it the sides are that begin with that one.
type Ranking { order: List<Int>, spans: List<Span> }
  claim @order.size == @spans.size and every index in @order { 0 <= index < @spans.size }
  claim every span in @spans { span.start <= span.end <= @order.size }

fn Ranking.new(sides: [Side]) -> Ranking {
  claim result.spans.size == sides.size

  order = sides.sorted_indexes((one, other) => one < other)
  var spans = List.filled(sides.size, Span { start: 0, end: 0 })
  var open = List<Int>()  // The sides whose spans haven't ended. Each begins with the one before.
  for at, index in order {
    while open.last() is some(last) and not sides[index].begins_with(sides[last]) {
      decreases open.size

      spans[last].end = at
      _ = open.pop()
    }

    start = if open.last() is some(last) and sides[last] == sides[index] {
      spans[last].start
    } else {
      at
    }

    spans[index] = Span { start, end: order.size }
    open.push(index)
  }

  Ranking { order, spans }
}

fn Ranking.matching(self, index: Size) -> [Int] {
  proved require index < @spans.size

  @order[@spans[index].start..@spans[index].end]
}

fn Ranking.matches(self, index: Size, other: Size) -> Bool {
  proved require index < @spans.size and other < @spans.size

  @spans[index].start <= @spans[other].start < @spans[index].end
}
