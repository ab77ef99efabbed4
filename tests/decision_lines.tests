// Reading decisions from lines, and writing them as lines.

import hanzi { BadEntry, Decision, Reason }

test "a line has a part in brackets, with any context, and then its choice" {
  expect hanzi.parse_decisions("头发[干]了 乾\n[干] 幹\n法律[程序]\t程序\n[干]部 幹") == [
    Decision("头发", "干", "了", "乾"),
    Decision("", "干", "", "幹"),
    Decision("法律", "程序", "", "程序"),
    Decision("", "干", "部", "幹"),
  ]
}

test "comments, blank lines and a byte order mark are skipped, as in the other tables" {
  table = each("[干] 乾 # dry", "\u{feff}[干] 乾\r\n", "# [只] 隻\n\n [干] 乾\n#[只] 隻")
  expect hanzi.parse_decisions(table) == [Decision("", "干", "", "乾")]
}

test "a # inside a field, or a bracket in the choice, is ordinary text" {
  expect hanzi.parse_decisions("C#[井号]# [#]") == [Decision("C#", "井号", "#", "[#]")]
}

// Why a line is refused, if it is, and with its own number.
fn refusal(line: Str) -> Reason? {
  _ = hanzi.parse_decisions("[只] 隻\n\n{line}") catch e {
    return if e.line_number == 3 { e.entry.reason } else { none }
  }

  none
}

test refusal {
  "干 乾"       => :bad_brackets
  "[]干 乾"     => :bad_brackets
  "]干[ 乾"     => :bad_brackets
  "[干][了] 乾" => :bad_brackets
  "[[干]] 乾"   => :bad_brackets
  "[干]] 乾"    => :bad_brackets
  "[干 乾"      => :bad_brackets
  "［干］ 乾"   => :bad_brackets
  "[干] 乾 幹"  => :several_choices
  "[干] # 乾"   => :empty
  "[干] 乾"     => none
}

test "a decision made in code needs only a part and a choice" {
  expect "{Decision("A ", "[", "\n#", "Coca Cola").passage}" == "A [[]\n#"
  expect Decision("头发", "", "了", "乾") fails BadEntry { reason: :empty, .. }
  expect Decision("头发", "干", "了", "") fails BadEntry { reason: :empty, .. }
}

test "a decision is written as a line, unless no line can hold it" {
  expect Decision("一", "只", "猫", "隻").line() == "一[只]猫 隻"
  expect Decision("A ", "干", "", "乾").line() fails BadEntry {
    source: "A [干]",
    reason: :unwritable,
  }

  expect Decision("", "可乐", "", "Coca Cola").line() fails BadEntry { reason: :unwritable, .. }
  expect Decision("", "干", "", "乾\n[只] 隻").line() fails BadEntry { reason: :unwritable, .. }
}

const awkward: List<Text> = ["", "干", "#", "a#", "[", "]", " ", "\u{3000}", "\n", "\u{feff}"]

test "a decision is refused just for white space, brackets or a leading #, or else reads back" {
  (before, after) = (each(awkward), each(awkward))
  for part in awkward[1..] {
    for choice in awkward[1..] {
      decision = Decision(before, part, after, choice)
      passage = "{before}{part}{after}"
      if "{passage}{choice}".chars.any(char => char.is_space())
          or passage.chars.any(char => char is '[' | ']')
          or before.starts_with("#")
          or choice.starts_with("#") {
        expect decision.line() fails BadEntry { reason: :unwritable, .. }
      } else {
        line = decision.line()
        expect hanzi.parse_decisions("{line}\n{line}") == [decision, decision]
      }
    }
  }
}
