test "a character needs a counterpart, and both have to be Chinese" {
  expect Character('发', "發髮").counterparts == ['發', '髮']
  expect Character('发', "") fails BadEntry { reason: :empty, .. }
  expect Character('发', "發f") fails BadEntry { reason: :changes_other_script, .. }
  expect Character('“', "「") fails BadEntry { reason: :changes_other_script, .. }
  expect Character('a', "啊") fails BadEntry { reason: :changes_other_script, .. }
}

test "a phrase's sides have the same number of characters, whatever their bytes" {
  expect Phrase("㓆水", "𠗣水") succeeds
  expect Phrase("内存", "記憶體") fails BadEntry { reason: :different_length, .. }
  expect Phrase("", "") fails BadEntry { reason: :empty, .. }
}

test "a phrase may hold another script, but not change it" {
  expect Phrase("A型肝炎", "A型肝炎") succeeds
  expect Phrase("T恤", "t恤") fails BadEntry { reason: :changes_other_script, .. }
  expect Phrase("T恤", "體恤") fails BadEntry { reason: :changes_other_script, .. }
}

test "a weight is positive, and is the square of the length if it's left out" {
  expect Phrase("头发", "頭髮", 1).weight == 1
  expect Phrase("白头发", "白頭髮").weight == 9
  expect Phrase("头发", "頭髮", each(0, -1)) fails BadEntry { reason: :bad_weight, .. }
}

test "a term may change the length, and bring in another script, but not change one" {
  expect Term("內存", "記憶體") succeeds
  expect Term("文化衫", "T恤") succeeds
  expect Term("SQL注入", "SQL隱碼攻擊") succeeds
  expect Term("U盤", "隨身碟") fails BadEntry { reason: :changes_other_script, .. }
  expect Term("SQL注入", "S注QL") fails BadEntry { reason: :changes_other_script, .. }
  expect Term("“", "「") fails BadEntry { reason: :changes_other_script, .. }
  expect Term("內存", "") fails BadEntry { reason: :empty, .. }
}

test "a term can't part another script from what's beside it, as in OK歌手 or 卡拉OKAY" {
  expect Term("K歌", "唱K") fails BadEntry { reason: :changes_other_script, .. }
  expect Term("卡拉OK", "卡拉OK店") fails BadEntry { reason: :changes_other_script, .. }
  expect Term("唱K房", "K歌房") succeeds
}

fn runs(text: Str) -> List<Str> { text.split_text("国").filter(run => not run.is_empty()) }

test "a term is accepted just when it keeps the runs of another script, and its ends" {
  sides: List<Text> = [
    "国", "a", "b", "a国", "国a", "ab", "ba", "a国b", "a国国b", "ab国", "国ab", "国a国", "国a国b国",
  ]
  for source in sides {
    for target in sides {
      is_fair = runs(source).is_empty()
        or (runs(source) == runs(target)
          and (source.starts_with("国") or not target.starts_with("国"))
          and (source.ends_with("国") or not target.ends_with("国")))
      if is_fair {
        expect Term(source, target) succeeds
      } else {
        expect Term(source, target) fails BadEntry { reason: :changes_other_script, .. }
      }
    }
  }
}

test "a refusal names its entry" {
  refusal = BadEntry { source: "T恤", reason: :changes_other_script }
  expect "{refusal}" == "the entry \"T恤\" would change text that isn't Chinese"
}
