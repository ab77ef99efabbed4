// Reading tables from text.

import hanzi { BadEntry, BadLine, Character, Decision, Phrase, Term }
import random
import unicode
import ./worlds { World }

test "a table may have comments, blank lines, tabs, wide spaces, CR LF and a byte order mark" {
  table = "\u{feff}# Characters\r\n发\t發 髮\r\n\r\n  头\u{3000}頭 "
  expect hanzi.parse_characters(table) == [Character('发', "發髮"), Character('头', "頭")]
  expect hanzi.parse_characters("").is_empty()
}

test "a table whose lines end in CR alone has a row on each" {
  expect hanzi.parse_characters("头 頭\r国 國") == [Character('头', "頭"), Character('国', "國")]
  expect hanzi.parse_phrases("# Phrases\r头发 頭髮\r") == [Phrase("头发", "頭髮")]
  expect hanzi.parse_vocabulary("軟件 軟體\r內存 記憶體")
    == [Term("軟件", "軟體"), Term("內存", "記憶體")]
}

test "a phrase's weight is optional, and is shared by the conversions on its line" {
  expect hanzi.parse_phrases("头发 頭髮\n下面 下面 下麵 7\n一出 一齣 一出\n3D打印 3D打印") == [
    Phrase("头发", "頭髮", 4),
    Phrase("下面", "下面", 7),
    Phrase("下面", "下麵", 7),
    Phrase("一出", "一齣", 4),
    Phrase("一出", "一出", 4),
    Phrase("3D打印", "3D打印", 16),
  ]
}

test "a phrase prints as a line that reads back" {
  phrase = Phrase("头发", "頭髮", Int.max_value())
  expect hanzi.parse_phrases("{phrase}") == [phrase]
}

test "a vocabulary lists its terms in order" {
  expect hanzi.parse_vocabulary("內存\t記憶體\n文件 檔案 文件\n")
    == [Term("內存", "記憶體"), Term("文件", "檔案"), Term("文件", "文件")]
}

test "a line with only a comment after its source is refused for having no target" {
  expect hanzi.parse_vocabulary("# Terms\n內存 # to do") fails BadLine {
    line_number: 2,
    entry: BadEntry { source: "內存", reason: :empty },
  }
}

test "a comment may follow an entry, in any table" {
  expect hanzi.parse_vocabulary("內存 記憶體 # RAM") == [Term("內存", "記憶體")]
  expect hanzi.parse_phrases("头发 頭髮 6 # hair") == [Phrase("头发", "頭髮", 6)]
  expect hanzi.parse_characters("发 發 髮 # two") == [Character('发', "發髮")]
}

test "a # inside a field is ordinary text" {
  vocabulary = hanzi.parse_vocabulary("井號鍵 按#鍵")
  expect hanzi.Converter(hanzi.Tables { vocabulary }).convert("井號鍵").marked() == "按#鍵"
}

test "a bad weight is refused" {
  weight = each("0", "-3", "2.5", "ten", "9223372036854775808")
  expect hanzi.parse_phrases("头发 頭髮 {weight}") fails BadLine {
    entry: BadEntry { reason: :bad_weight, .. },
    ..,
  }
}

test "a character table has only single characters" {
  line = each("头发 頭", "发 發髮")
  expect hanzi.parse_characters(line) fails BadLine {
    entry: BadEntry { reason: :not_one_character, .. },
    ..,
  }
}

test "a refusal says which line, counting those that were skipped" {
  phrases = "{hanzi.parse_phrases("# Phrases\n\n内存 記憶體").size}" catch e { "{e}" }
  expect phrases
    == "line 3: the entry \"内存\" should have as many characters on the right as on the left"
  terms = "{hanzi.parse_vocabulary("軟件 軟體\n內存").size}" catch e { "{e}" }
  expect terms == "line 2: the entry \"內存\" needs some text on both sides"
}

test "tables that are written out read back, with every entry in its place" (seed: u64) {
  var rng = random.new(seed)
  world = World.random(edit rng)
  gap = each(" ", "\t", " \u{3000}")
  end = each("\n", "\r\n", "\n\n# 发 發\n")
  var phrase_lines = "", phrases = List<Phrase>(), term_lines = "", terms = List<Term>()
  for row in world.phrases {
    (source, target) = (Text.from_chars(row.source), Text.from_chars(row.target))
    phrase_lines.add("{source}{gap}{target}{gap}{row.weight}{end}")
    phrases.push(Phrase(source, target, row.weight))
  }

  for (from, to) in world.terms {
    (source, target) = (Text.from_chars(from), Text.from_chars(to))
    term_lines.add("{source}{gap}{target}{end}")
    terms.push(Term(source, target))
  }

  expect hanzi.parse_phrases(phrase_lines) == phrases
  expect hanzi.parse_vocabulary(term_lines) == terms
}

fn white_space() -> List<Char> {
  List
    .filled_by(0x10000, code => Char.of(u32(code)))
    .filter_map(char => char)
    .filter(char => char.is_space())
}

fn is_gap(char: Char) -> Bool { char == '\t' or unicode.category(char) == :space_separator }

test "a space or a tab parts a row's fields, and any other white space ends the row" {
  gap = each(white_space().filter(is_gap))
  end = each(white_space().filter(char => not is_gap(char)))
  rows = "# 发{gap}發{end}头{gap}頭{end}{end}国{gap}國"
  expect hanzi.parse_characters(rows) == [Character('头', "頭"), Character('国', "國")]
  expect hanzi.parse_phrases(rows) == [Phrase("头", "頭"), Phrase("国", "國")]
  expect hanzi.parse_vocabulary(rows) == [Term("头", "頭"), Term("国", "國")]
  expect hanzi.parse_vocabulary("{rows}{end}内") fails BadLine { line_number: 5, .. }
  expect hanzi.parse_decisions("[发]{gap}發{end}[干]{gap}乾")
    == [Decision("", "发", "", "發"), Decision("", "干", "", "乾")]
}

// Python writes CR CR LF on Windows if it's given CR LF.
test "a CR before a line's end isn't counted as another line" {
  end = each("\r\n", "\r\r\n")
  expect hanzi.parse_characters("头 頭{end}{end}国{end}") fails BadLine { line_number: 3, .. }
}

// What each of the three readers makes of a text: its entries, or its refusal.
fn readings(text: Str) -> List<Text> {
  characters = hanzi.parse_characters(text)
      .map(row => "{row.source} {row.counterparts}")
      .join("\n") catch e {
    "{e}"
  }

  phrases = hanzi.parse_phrases(text).map(phrase => "{phrase}").join("\n") catch e { "{e}" }
  terms = hanzi.parse_vocabulary(text)
      .map(term => "{term.source} {term.target}")
      .join("\n") catch e {
    "{e}"
  }

  [characters, phrases, terms]
}

fn random_fields(edit rng: random.Rng, fields: [Text]) -> Text {
  List.filled_by(rng.below(4), _ => copy fields[rng.below(fields.size)]).join(" ")
}

test "any table, good or bad, reads as it would without its comments" (seed: u64) {
  var rng = random.new(seed), bare = "", commented = ""
  gap = each(" ", "\t", "\u{3000}")
  for _ in 0..1 + rng.below(3) {
    row = random_fields(edit rng, ["发", "發", "髮", "6", "發#"])
    comment = random_fields(edit rng, ["", "#", "髮", "7", "to do"])
    bare.add("{row}\n")
    commented.add("{row}{gap}#{comment}\n")
  }

  expect readings(commented) == readings(bare)
}
