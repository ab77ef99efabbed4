test is_han {
  '发'        => true
  '〇'        => true
  '\u{20bb7}' => true
  'a'         => false
  '，'        => false
  'の'        => false
  'ㄅ'        => false
  '한'        => false
}

// The claims about other scripts take is_han as given, so it's compared with Unicode's blocks.
test "every unified ideograph is Han, and nothing outside the Han blocks is" {
  always: List<(Int, Int)> = [(0x3400, 0x4dbf), (0x4e00, 0x9fff), (0x20000, 0x2a6df)]

  // Radicals, a few signs and numerals, compatibility forms, and the two ideographic planes.
  partly: List<(Int, Int)> = [
    (0x2e80, 0x2fdf),
    (0x3005, 0x3005),
    (0x3007, 0x3007),
    (0x3021, 0x3029),
    (0x3038, 0x303b),
    (0xf900, 0xfaff),
    (0x16fe0, 0x16fff),
    (0x20000, 0x3ffff),
  ]

  for code in 0..=0x10ffff {
    char = Char.of(u32(code)) else continue
    if always.any(((first, last)) => first <= code <= last) {
      expect is_han(char)
    } else if is_han(char) {
      expect partly.any(((first, last)) => first <= code <= last)
    }
  }
}

test "a character needs a counterpart, and both have to be Chinese" {
  expect Character('发', "發髮").counterparts == ['發', '髮']
  expect Character('发', "") fails BadEntry { reason: :empty, .. }
  expect Character('发', "發f") fails BadEntry { reason: :changes_other_script, .. }
  expect Character('“', "「") fails BadEntry { reason: :changes_other_script, .. }
  expect Character('a', "啊") fails BadEntry { reason: :changes_other_script, .. }
}

test "a phrase's sides have the same number of characters, whatever their bytes" {
  expect Phrase("㓆水", "𠗣水") succeeds
  expect Phrase("内存", "記憶體") fails BadEntry { reason: :different_length, .. }
  expect Phrase("", "") fails BadEntry { reason: :empty, .. }
}

test "a phrase may hold another script, but not change it" {
  expect Phrase("A型肝炎", "A型肝炎") succeeds
  expect Phrase("T恤", "t恤") fails BadEntry { reason: :changes_other_script, .. }
  expect Phrase("T恤", "體恤") fails BadEntry { reason: :changes_other_script, .. }
}

test "a weight is positive, and is the square of the length if it's left out" {
  expect Phrase("头发", "頭髮", 1).weight == 1
  expect Phrase("白头发", "白頭髮").weight == 9
  expect Phrase("头发", "頭髮", each(0, -1)) fails BadEntry { reason: :bad_weight, .. }
}

test "a term may change the length, and bring in another script, but not change one" {
  expect Term("內存", "記憶體") succeeds
  expect Term("文化衫", "T恤") succeeds
  expect Term("SQL注入", "SQL隱碼攻擊") succeeds
  expect Term("U盤", "隨身碟") fails BadEntry { reason: :changes_other_script, .. }
  expect Term("SQL注入", "S注QL") fails BadEntry { reason: :changes_other_script, .. }
  expect Term("“", "「") fails BadEntry { reason: :changes_other_script, .. }
  expect Term("內存", "") fails BadEntry { reason: :empty, .. }
}

test "a term can't part another script from what's beside it, as in OK歌手 or 卡拉OKAY" {
  expect Term("K歌", "唱K") fails BadEntry { reason: :changes_other_script, .. }
  expect Term("卡拉OK", "卡拉OK店") fails BadEntry { reason: :changes_other_script, .. }
  expect Term("唱K房", "K歌房") succeeds
}

fn runs(text: Str) -> List<Str> { text.split_text("国").filter(run => not run.is_empty()) }

test "a term is accepted just when it keeps the runs of another script, and its ends" {
  sides: List<Text> = [
    "国", "a", "b", "a国", "国a", "ab", "ba", "a国b", "a国国b", "ab国", "国ab", "国a国", "国a国b国",
  ]
  for source in sides {
    for target in sides {
      is_fair = runs(source).is_empty()
        or (runs(source) == runs(target)
          and (source.starts_with("国") or not target.starts_with("国"))
          and (source.ends_with("国") or not target.ends_with("国")))
      if is_fair {
        expect Term(source, target) succeeds
      } else {
        expect Term(source, target) fails BadEntry { reason: :changes_other_script, .. }
      }
    }
  }
}

test "a refusal names its entry" {
  refusal = BadEntry { source: "T恤", reason: :changes_other_script }
  expect "{refusal}" == "the entry \"T恤\" would change text that isn't Chinese"
}
