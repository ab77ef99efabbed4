// Shows a text with delimiters around its marks.

import ./draft { Mark }

// Whether each mark is on some of the text, and after those before it, both here and in the input.
// Several guesses in one regional term share its place.
pub spec fn are_in_order(marks: [Mark], size: Int) -> Bool {
  every later, mark in marks {
    mark.start < mark.end <= size and every earlier in marks[..later] {
      earlier.source_at < mark.source_at
        and (earlier.end <= mark.start or (earlier.start == mark.start and earlier.end == mark.end))
    }
  }
}

// Whether each mark is on some of the text, and any two are apart or in the same place.
pub spec fn are_apart(marks: [Mark]) -> Bool {
  every mark in marks {
    mark.start < mark.end and every other in marks {
      other.end <= mark.start
        or mark.end <= other.start
        or (other.start == mark.start and other.end == mark.end)
    }
  }
}

// The first `size` characters, with `open` wherever a mark starts and `close` wherever one ends.
pub spec fn delimited(
  chars: [Char],
  marks: [Mark],
  open: [Char],
  close: [Char],
  size: Int,
) -> [Char] {
  char = chars.get(size - 1) else return []
  before = if marks.any(mark => mark.start == size - 1) { open } else { [] }
  after = if marks.any(mark => mark.end == size) { close } else { [] }
  delimited(chars, marks, open, close, size - 1) + before + [char] + after
}

pub fn delimit(chars: [Char], marks: [Mark], open: [Char], close: [Char]) -> List<Char> {
  proved require every mark in marks { mark.start <= mark.end <= chars.size }
  claim never panics
  claim if are_in_order(marks, chars.size) {
    result == delimited(chars, marks, open, close, chars.size)
  }

  var shown = List<Char>(), done: Size = 0
  for index, mark in marks {
    invariant if are_in_order(marks, chars.size) {
      done == (if index == 0 { 0 } else { marks[index - 1].end })
        and shown == delimited(chars, marks, open, close, done)
    }

    if mark.start < done { continue }  // Several guesses in one regional term share its place.
    proof if are_in_order(marks, chars.size) {
      between_marks(chars, marks, open, close, done, mark.start)
      inside_mark(chars, marks, open, close, index, mark.end)
    }

    shown.extend(chars[done..mark.start])
    shown.extend(open)
    shown.extend(chars[mark.start..mark.end])
    shown.extend(close)
    done = mark.end
  }

  proof if are_in_order(marks, chars.size) {
    between_marks(chars, marks, open, close, done, chars.size)
  }

  shown.extend(chars[done..])
  shown
}

proof fn between_marks(
  chars: [Char],
  marks: [Mark],
  open: [Char],
  close: [Char],
  from: Int,
  to: Int,
) {
  require 0 <= from <= to <= chars.size
  require every mark in marks {
    mark.start < mark.end and (mark.end <= from or to <= mark.start)
  }

  decreases to
  claim delimited(chars, marks, open, close, to)
    == delimited(chars, marks, open, close, from) + chars[from..to]

  if from < to { between_marks(chars, marks, open, close, from, to - 1) }
}

proof fn inside_mark(
  chars: [Char],
  marks: [Mark],
  open: [Char],
  close: [Char],
  index: Int,
  to: Int,
) {
  require are_in_order(marks, chars.size),
    0 <= index < marks.size,
    marks[index].start < to <= marks[index].end
  decreases to
  claim delimited(chars, marks, open, close, to)
    == delimited(chars, marks, open, close, marks[index].start)
      + open
      + chars[marks[index].start..to]
      + (if to == marks[index].end { close } else { [] })

  if marks[index].start + 1 < to { inside_mark(chars, marks, open, close, index, to - 1) }
}
