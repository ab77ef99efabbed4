// Protected names, which never change.

import random
import ./samples { sample, shown }
import ./worlds { World, random_text }

test "a protected name is neither changed nor marked, wherever it appears" {
  expect shown("余光中其余余光中", sample(names: ["余光中"])) == "余光中其[餘]余光中"
}

test "part of a name isn't protected" {
  expect shown("余光", sample(names: ["余光中"])) == "[餘]光"
}

test "names that overlap are all protected" {
  expect shown("余国发现", sample(names: ["余国", "国发"])) == "余国发現"
  expect shown("国国国", sample(names: ["国国"])) == "国国国"
}

test "no phrase reaches into a name, however heavy it is" {
  heaviest = Int.max_value()
  expect shown("王发现", sample(phrases: "发现 發現 {heaviest}", names: ["王发"])) == "王发現"
  expect shown("王发", sample(phrases: "王发 王發 {heaviest}", names: ["王发"])) == "王发"
  expect shown("国王发现", sample(phrases: "国王发现 國王發現 {heaviest}", names: ["王发"]))
    == "國王发現"
}

test "a phrase that a name rules out leaves room for another" {
  phrases = "头发 頭髮 9\n发现 發現 1"
  expect shown("王大头发现", sample(phrases, names: ["王大头"])) == "王大头發現"
}

test "a name may hold other scripts, and an empty one protects nothing" {
  expect shown("A·国 国", sample(names: ["A·国", ""])) == "A·国 國"
}

test "no protected name and no Latin letter is lost" (seed: u64) {
  var rng = random.new(seed)
  world = World.random(edit rng)
  converter = world.converter()
  for _ in 0..20 {
    var text = random_text(edit rng, rng.below(5))
    if rng.choice(world.names) is some(name) { text.extend(name) }
    input = Text.from_chars(text + random_text(edit rng, rng.below(5)))
    output = converter.convert(input).text
    expect output.count("a") == input.count("a")
    for name in world.names.map(each => Text.from_chars(each)) {
      expect output.count(name) >= input.count(name)
    }
  }
}
