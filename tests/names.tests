import hanzi { Converter, Phrase, Tables }
import ./samples

fn convert(text: Str, protected_names: List<Text>, phrases: List<Phrase> = []) -> Text {
  tables = Tables { characters: samples.characters(), phrases, protected_names }
  Converter(tables).convert(text).marked()
}

test "a protected name is neither changed nor marked, wherever it appears" {
  expect convert("余光中其余余光中", ["余光中"]) == "余光中其[餘]余光中"
}

test "part of a name isn't protected" { expect convert("余光", ["余光中"]) == "[餘]光" }

test "names that overlap are all protected" {
  expect convert("余国发现", ["余国", "国发"]) == "余国发現"
  expect convert("国国国", ["国国"]) == "国国国"
}

test "no phrase reaches into a name, however heavy it is" {
  heaviest = Int.max_value()
  expect convert("王发现", ["王发"], [Phrase("发现", "發現", heaviest)]) == "王发現"
  expect convert("王发", ["王发"], [Phrase("王发", "王發", heaviest)]) == "王发"
  expect convert("国王发现", ["王发"], [Phrase("国王发现", "國王發現", heaviest)]) == "國王发現"
}

test "a phrase that a name rules out leaves room for another" {
  phrases = [Phrase("头发", "頭髮", 9), Phrase("发现", "發現", 1)]
  expect convert("王大头发现", ["王大头"], phrases) == "王大头發現"
}

test "a name may hold other scripts, and an empty one protects nothing" {
  expect convert("A·国 国", ["A·国", ""]) == "A·国 國"
}
