// Shows a text with delimiters around its marks.

import ./draft { Mark }

// Whether each mark is on some of the text, and after those before it, both here and in the input.
// Several guesses in one regional term share its place, and the term's own comes first.
pub spec fn are_in_order(marks: [Mark], size: Int) -> Bool {
  every later, mark in marks {
    mark.start < mark.end <= size and every earlier in marks[..later] {
      (earlier.source_at < mark.source_at
          or (earlier.source_at == mark.source_at
            and earlier.is_on_term()
            and not mark.is_on_term()))
        and (earlier.end <= mark.start or (earlier.start == mark.start and earlier.end == mark.end))
    }
  }
}

// Whether each mark is on some of the text, and any two are apart or in the same place.
pub spec fn are_apart_or_coincide(marks: [Mark]) -> Bool {
  every mark in marks {
    mark.start < mark.end and every other in marks {
      other.end <= mark.start
        or mark.end <= other.start
        or (other.start == mark.start and other.end == mark.end)
    }
  }
}

// The first `size` characters, with `open` wherever a mark starts and `close` wherever one ends.
pub spec fn delimited(
  chars: [Char],
  marks: [Mark],
  open: [Char],
  close: [Char],
  size: Int,
) -> [Char] {
  char = chars.get(size - 1) else return []
  before = if marks.any(mark => mark.start == size - 1) { open } else { [] }
  after = if marks.any(mark => mark.end == size) { close } else { [] }
  delimited(chars, marks, open, close, size - 1) + before + [char] + after
}

// Marks that overlap are shown as one, as several guesses in one regional term are.
pub fn delimit(chars: [Char], marks: [Mark], open: [Char], close: [Char]) -> List<Char> {
  proved require every mark in marks { mark.start <= mark.end <= chars.size }
  claim never panics
  claim if are_apart_or_coincide(marks) {
    result == delimited(chars, marks, open, close, chars.size)
  }

  ends = furthest_ends(marks, chars.size)
  var shown = List<Char>(), open_until: Size = 0
  for at, char in chars {
    invariant every mark in marks {
      if mark.start < at { mark.end <= open_until }
    }

    invariant open_until == 0 or any mark in marks { mark.start < at and mark.end == open_until }
    invariant if are_apart_or_coincide(marks) { shown == delimited(chars, marks, open, close, at) }

    if open_until <= at < ends[at] { shown.extend(open) }
    open_until = max(open_until, ends[at])
    shown.push(char)
    if open_until == at + 1 { shown.extend(close) }
  }

  shown
}

// For each place in a text, returns where the longest mark that starts there ends, or else 0.
fn furthest_ends(marks: [Mark], size: Size) -> List<Size> {
  proved require every mark in marks { mark.start <= size }
  claim result.size == size + 1
  claim every mark in marks { mark.end <= result[mark.start] }
  claim every at, end in result {
    end == 0 or any mark in marks { mark.start == at and mark.end == end }
  }

  var ends = List.filled(size + 1, Size(0))
  for mark in marks { ends[mark.start] = max(ends[mark.start], mark.end) }

  ends
}
