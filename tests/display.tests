// What `marked` shows of a Conversion that its user has made or edited.

import hanzi { Conversion, Mark }
import random

test "just the marked characters are in delimiters, however the marks are ordered or overlap" (
  seed: u64,
) {
  var rng = random.new(seed)
  text = "一二三四五六"
  marks = List.filled_by(rng.below(5), _ => {
    start = rng.below(7)
    Mark { source_at: start, start, end: start + rng.below(7 - start), choices: ['發', '髮'] }
  })

  var is_open = false, plain = List<Char>()
  for char in Conversion { text, marks }.marked().chars {
    if char is '[' | ']' {
      expect is_open == (char == ']')
      is_open = not is_open
    } else {
      expect is_open == marks.any(mark => mark.start <= plain.size < mark.end)
      plain.push(char)
    }
  }

  expect not is_open and Text.from_chars(plain) == text
}
