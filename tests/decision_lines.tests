// Reading decisions from lines, and writing them as lines.

import hanzi { BadEntry, BadLine, Decision, Reason }

test "a line has a part in brackets, with any context, and then its choice" {
  expect hanzi.parse_decisions("头发[干]了 乾\n[干] 幹\n法律[程序]\t程序\n[干]部 幹") == [
    Decision("头发", "干", "了", "乾"),
    Decision("", "干", "", "幹"),
    Decision("法律", "程序", "", "程序"),
    Decision("", "干", "部", "幹"),
  ]
}

test "comments, blank lines and a byte order mark are skipped, as in the other tables" {
  table = each("[干] 乾 # dry", "\u{feff}[干] 乾\r\n", "# [只] 隻\n\n [干] 乾\n#[只] 隻")
  expect hanzi.parse_decisions(table) == [Decision("", "干", "", "乾")]
}

test "a # inside a field, or a bracket in the choice, is ordinary text" {
  expect hanzi.parse_decisions("C#[井号]# [#]") == [Decision("C#", "井号", "#", "[#]")]
}

// Why a line is refused, if it is, and with its own number.
fn refusal(line: Str) -> Reason? {
  _ = hanzi.parse_decisions("[只] 隻\n\n{line}") catch e {
    return if e.line_number == 3 { e.entry.reason } else { none }
  }

  none
}

test refusal {
  "干 乾"       => :bad_brackets
  "[]干 乾"     => :bad_brackets
  "]干[ 乾"     => :bad_brackets
  "[干][了] 乾" => :bad_brackets
  "[[干]] 乾"   => :bad_brackets
  "[干]] 乾"    => :bad_brackets
  "[干 乾"      => :bad_brackets
  "［干］ 乾"   => :bad_brackets
  "[干] 乾 幹"  => :several_choices
  "[干] # 乾"   => :empty
  "[干] 乾"     => none
}

test "a decision made in code needs only a part and a choice" {
  expect "{Decision("A ", "[", "\n#", "Coca Cola").passage}" == "A [[]\n#"
  expect Decision("头发", "", "了", "乾") fails BadEntry { reason: :empty, .. }
  expect Decision("头发", "干", "了", "") fails BadEntry { reason: :empty, .. }
}
