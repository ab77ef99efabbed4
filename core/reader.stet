// Reads tables from text. A row is a source and one or more targets, with spaces or tabs between
// them. A field that begins with # starts a comment, and a line with no other field is skipped.

import unicode
import ./char_kinds { is_han, is_line_break }
import ./entries { BadEntry, Character, Decision, Phrase, Term }

// The first line that was refused. Lines are counted from 1.
pub data BadLine { line_number: Int, entry: BadEntry }

pub BadLine is Shown {
  fn text(self) -> Text { "line {@line_number}: {@entry}" }
}

pub fn characters(text: Str) -> List<Character> fails BadLine {
  rows(text, (source, targets) => {
    [char] = source.char_list() else fail BadEntry { source, reason: :not_one_character }
    if targets.any(target => target.char_count() != 1) {
      fail BadEntry { source, reason: :not_one_character }
    }

    [Character(char, targets.join(""))]
  })
}

pub fn phrases(text: Str) -> List<Phrase> fails BadLine {
  rows(text, (source, fields) => {
    var targets = fields, weight: Int? = none
    if fields is [_, .., last] and not last.chars.any(is_han) {
      targets = fields[..fields.size - 1]
      weight = some(last.to_int() else fail BadEntry { source, reason: :bad_weight })
    }

    targets.map(target => Phrase(source, target, weight))
  })
}

pub fn terms(text: Str) -> List<Term> fails BadLine {
  rows(text, (source, targets) => targets.map(target => Term(source, target)))
}

pub fn decisions(text: Str) -> List<Decision> fails BadLine {
  rows(text, (source, choices) => {
    (before, part, after) = bracketed(source) else fail BadEntry { source, reason: :bad_brackets }
    [choice] = choices else fail BadEntry { source, reason: :several_choices }
    [Decision(before, part, after, choice)]
  })
}

// Returns what's before, inside and after a field's one pair of brackets.
fn bracketed(field: Str) -> (Str, Str, Str)? {
  if field.count("[") != 1 or field.count("]") != 1 { return none }
  (before, rest) = field.cut('[')
  (part, after) = (try rest).cut(']')
  if part.is_empty() { none } else { (before, part, try after) }
}

fn rows<Entry: Owned>(
  text: Str,
  entries_of: fn(Str, [Str]) -> List<Entry> fails BadEntry,
) -> List<Entry> fails BadLine {
  var all = List<Entry>()
  for index, line in lines(text) {
    fields = fields_before_comment(line)
    source = fields.first() else continue
    {
      if fields.size == 1 { fail BadEntry { source, reason: :empty } }
      all.append(entries_of(source, fields[1..]))
    } catch entry {
      fail BadLine { line_number: index + 1, entry }
    }
  }

  all
}

fn fields_before_comment(line: Str) -> List<Str> {
  var fields = unicode.words(line)
  if fields.find_where(field => field.starts_with("#")) is some(at) { fields.truncate(at) }
  fields
}

// Splits at every line break that Unicode has, since `Str.lines` only knows LF and CR LF. Any that
// was left in a line would pass for a space, and join two rows. The trim makes CR CR LF one break.
fn lines(text: Str) -> List<Str> {
  text.lines().flat_map(line => unicode.split_where(line.trim_end(), is_line_break))
}
