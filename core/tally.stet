// Counts the guesses that have a passage, as a decision finds it: the same part, with at least that
// context on each side.

import ./entries { Passage }

// `tally` says how many guesses have just each passage, and no more context. The result is in the
// same order, and adds the guesses whose contexts go further.
pub fn counts_including_wider(tally: Map<Passage, Int>) -> List<Size> {
  claim result.size == tally.size

  left = Ranking(tally.map((passage, _) => Side {
    part: passage.part,
    context: passage.before.reversed(),
  }))

  right = Ranking(tally.map((passage, _) => Side { part: passage.part, context: passage.after }))
  List.filled_by(tally.size, index => {
    // A great many contexts begin with an empty one, so go through the side that has fewer.
    on_left = left.sides_beginning_with(index)
    on_right = right.sides_beginning_with(index)
    candidates = if on_left.size < on_right.size { on_left } else { on_right }
    total = candidates.sum(other => {
      if left.side_begins_with(other, index) and right.side_begins_with(other, index) {
        i128(tally.value_at(other))
      } else {
        0
      }
    })

    Size.of(total) else panic("the texts have fewer than 2^56 guesses")
  })
}

// A part, and its context on one side, read outward from the part.
data Side { part: [Char], context: List<Char> }

Side is Ordered

fn Side.begins_with(self, other: Side) -> Bool {
  @part == other.part and @context.starts_with(other.context)
}

data Span { start: Size, end: Size }

// `order` has the indexes of some sides, sorted so that those which begin alike are together. For
// each index, `spans` says where in it the sides are that begin with that one.
type Ranking { order: List<Int>, spans: List<Span> }
  claim @order.size == @spans.size and every index in @order { 0 <= index < @spans.size }
  claim every span in @spans { span.start <= span.end <= @order.size }

fn Ranking.new(sides: [Side]) -> Ranking {
  claim result.spans.size == sides.size

  order = sides.sorted_indexes((one, other) => one < other)
  var spans = List.filled(sides.size, Span { start: 0, end: 0 })
  var open = List<Int>()  // The sides whose spans haven't ended. Each begins with the one before.
  for at, index in order {
    while open.last() is some(last) and not sides[index].begins_with(sides[last]) {
      decreases open.size

      spans[last].end = at
      _ = open.pop()
    }

    start = if open.last() is some(last) and sides[last] == sides[index] {
      spans[last].start
    } else {
      at
    }

    spans[index] = Span { start, end: order.size }
    open.push(index)
  }

  Ranking { order, spans }
}

// Returns the indexes of the sides that begin with this one, including its own.
fn Ranking.sides_beginning_with(self, index: Size) -> [Int] {
  proved require index < @spans.size

  @order[@spans[index].start..@spans[index].end]
}

// Whether the side with the index `longer` begins with the one that has the index `shorter`.
fn Ranking.side_begins_with(self, longer: Size, shorter: Size) -> Bool {
  proved require longer < @spans.size and shorter < @spans.size

  @spans[shorter].start <= @spans[longer].start < @spans[shorter].end
}
