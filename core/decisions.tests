import ./reader

// What these lines make of the 干 in 头发干部, and by which of them.
fn verdict(lines: Str) -> (Text, List<Size>)? {
  decisions = Decisions(reader.decisions(lines) catch e { panic("{e}") })
  input = "头发干部".char_list()
  matches = decisions.matches(input)
  doubt = Doubt { start: 2, end: 3, choices: ['幹', '乾', '干'], term_choices: [] }
  (Text.from_chars(try matches.choice(doubt)), matches.counted(doubt))
}

test "a decision fits by its part, its context on both sides and its choice" {
  expect verdict(each("[干] 乾", "头发[干]部 乾")) == ("乾", [0])
  expect verdict(each("", "[发] 乾", "[发干] 乾", "[干部] 乾", "[幹] 乾")) is none
  expect verdict(each("头[干] 乾", "发[干]了 乾", "白头发[干] 乾", "[干]部们 乾")) is none
  expect verdict(each("[干] 髮", "[干] 乾乾")) is none
}

test "only those with the most context count, on either side" {
  expect verdict("[干] 幹\n头发[干] 乾\n[干]部 干") == ("乾", [1])
  expect verdict("头发[干] 髮\n[干] 乾") == ("乾", [1])
}

test "those that count have to agree, and a shorter one doesn't break the tie" {
  expect verdict("[干]部 乾\n发[干] 乾\n[干] 幹\n[干]部 乾") == ("乾", [0, 1, 3])
  expect verdict("发[干] 乾\n[干]部 幹\n[干] 乾") is none
  expect verdict("[干] 乾\n[干] 乾\n[干] 幹") is none
}
