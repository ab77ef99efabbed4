// Shows that what's found about a quote from its own line is true of it in the whole text.

part of foreign_quotes

// Whether all that changed is that double quotes became foreign, in a line with some foreign text.
spec fn adds_only_doubles(line: [Char], before: [Bool], after: [Bool]) -> Bool {
  before.size == after.size == line.size and every at, found in after {
    found == before[at]
      or (found and line[at] is '“' | '”' and any char in line { is_foreign_letter(char) })
  }
}

// Whether the gap is right about each ‘ and ’ from `start` to its end.
spec fn Gap.holds(self, line: [Char], start: Int) -> Bool {
  every at, char in line {
    if start <= at < @end and char is '‘' | '’' {
      has_foreign_before(line, at) == @is_foreign_before
        and has_foreign_after(line, at) == @is_foreign_after
    }
  }
}

// Whether this is the whole of the line that begins at `start`.
spec fn is_line_of(text: [Char], start: Int, line: [Char]) -> Bool {
  end = start + line.size
  0 <= start < end <= text.size
    and text[start..end] == line
    and (start == 0 or is_line_break(text[start - 1]))
    and (end == text.size or is_line_break(text[end - 1]))
}

proof fn adds_line(text: [Char], done: [Bool], line: [Char], found: [Bool]) {
  require is_line_of(text, done.size, line), found.size == line.size
  require are_plausible(text, done), are_plausible(line, found)
  claim are_plausible(text, done + found)

  prove every at, each in found { is_plausible(text, done.size + at, each) } by {
    if line[at] is '‘' | '’' { has_same_sides(text, done.size, line, at) }
  }
}

proof fn has_same_sides(text: [Char], start: Int, line: [Char], at: Int) {
  require is_line_of(text, start, line), 0 <= at < line.size, line[at] is '‘' | '’'
  claim has_foreign_before(text, start + at) == has_foreign_before(line, at)
  claim has_foreign_after(text, start + at) == has_foreign_after(line, at)
}
