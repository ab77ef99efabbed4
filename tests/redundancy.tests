// Which phrases are listed as adding nothing, and that deleting them is safe.

import hanzi { Converter, Redundancy }
import random
import ./samples { convert, sample, shown }
import ./worlds { Row, World, random_target, random_text }

fn redundant(phrases: Str, vocabulary: Str = "", decisions: Str = "") -> List<(Int, Redundancy)> {
  Converter(sample(phrases, vocabulary, decisions))
    .redundant_phrases()
    .map(found => (found.index, found.reason))
}

test "a phrase that changes a character, or only takes its mark away, is needed" {
  expect redundant("头发 頭髮\n发现 發現").is_empty()
}

test "a phrase that its parts outweigh adds nothing" {
  expect redundant("头发 頭髮 5\n干面 乾麵 5\n头发干面 頭髮幹面 9") == [(2, :outweighed)]
  expect redundant("头发 頭髮 5\n干面 乾麵 5\n头发干面 頭髮幹面 10").is_empty()
  expect redundant("下面 下麵 1\n下面 下面 2") == [(0, :outweighed)]
}

test "of two copies of a phrase, only the second adds nothing" {
  expect redundant("头发 頭髮\n头发 頭髮") == [(1, :repeated)]
  expect redundant("下面 下面 下麵").is_empty()
}

test "a phrase that holds a protected name adds nothing" {
  found = Converter(sample(phrases: "余光中学 餘光中學", names: ["余光中"])).redundant_phrases()
  expect found.map(each => "{each}")
    == ["\"余光中学 餘光中學 16\" holds a protected name, so it never applies"]
}

test "phrases that only restate the character table add nothing, even where they overlap" {
  expect redundant("中国 中國\n国家 國家\n头发 頭髮") == [(0, :no_effect), (1, :no_effect)]
}

test "a phrase that its parts convert just as well adds nothing" {
  expect redundant("头发 頭髮\n白头发 白頭髮") == [(1, :no_effect)]
}

test "a phrase that keeps a wrong one out is needed, even through a chain" {
  expect redundant("头发 頭髮 4\n回头 回頭 5").is_empty()
  expect shown("回头发", sample(phrases: "头发 頭髮 4\n回头 回頭 5")) == "回頭[發]"
  expect shown("回头发", sample(phrases: "头发 頭髮 4")) == "回頭髮"

  expect redundant("头发 頭髮 4\n回头 回頭 5\n来回 来回 5").is_empty()
  expect shown("来回头发", sample(phrases: "头发 頭髮 4\n回头 回頭 5\n来回 来回 5")) == "来回頭髮"
  expect shown("来回头发", sample(phrases: "头发 頭髮 4\n回头 回頭 5")) == "来回頭[發]"
}

test "a phrase that keeps a regional term out is needed" {
  expect redundant("海内 海內", "軟件 軟體") == [(0, :no_effect)]
  expect redundant("海内 海內", "海內 國內") == [(0, :no_effect)]
  expect redundant(each("海内 海內", "存款 存款", "海内存知己 海內存知己"), "內存 記憶體")
    .is_empty()
}

test "a phrase that only puts a mark on a regional term is needed" {
  phrases = "内存 內存\n存款 存款"
  expect shown("内存款", sample(phrases, vocabulary: "內存 記憶體")) == "[記憶體]款"
  expect shown("内存款", sample(phrases: "内存 內存", vocabulary: "內存 記憶體")) == "記憶體款"
  expect redundant(phrases, "內存 記憶體").is_empty()
}

// The first phrase only ties with its parts, so its 发 is a guess with its entry or without.
const tied_hair = "头发 頭發 2\n头 頭 2"

test "a phrase that keeps out a term which a decision would bring in is needed" {
  (vocabulary, decisions) = each(("髮 毛", "白头[发] 髮"), ("髮型 造型", "[发] 髮"))
  expect convert("白头发型", sample(tied_hair, vocabulary, decisions)).text == "白頭髮型"
  expect convert("白头发型", sample("头 頭 2", vocabulary, decisions)).text != "白頭髮型"
  expect redundant(tied_hair, vocabulary) == [(0, :no_effect)]
  expect redundant(tied_hair, vocabulary, decisions).is_empty()
}

test "a decision that can't bring a term in makes no phrase needed" {
  expect redundant(tied_hair, each("", "內存 記憶體"), "[发] 髮") == [(0, :no_effect)]
  expect redundant(tied_hair, "髮型 造型", each("[发] 發", "[干] 髮")) == [(0, :no_effect)]
  expect redundant("头发 頭髮\n白头发 白頭髮", "發現 找到", "[发] 發") == [(1, :no_effect)]
}

test "a phrase isn't listed apart if on its own it keeps out a term that a decision brings in" {
  for (decisions, is_listed) in [("白头[发] 髮", true), ("[发] 髮", false)] {
    found = Converter(sample(phrases: tied_hair, vocabulary: "髮 毛", decisions: decisions))
      .boundary_phrases()
    expect found.has(hanzi.Phrase("头发", "頭發", 2)) == is_listed
  }
}

test "a phrase that holds back a lighter one is needed" {
  expect redundant("中国 中國 2\n中国 中囯 1") == [(1, :outweighed)]
}

test "phrases that can only matter by where they divide a text are listed apart" {
  phrases = "头发 頭髮\n回头 回頭\n中国 中國\n海内 海內"
  found = Converter(sample(phrases, vocabulary: "內存 記憶體")).boundary_phrases()
  expect found.map(phrase => "{phrase}") == ["回头 回頭 4", "海内 海內 4"]
}

test "a phrase that keeps a regional term out of its own middle isn't listed apart" {
  poem = Converter(sample(phrases: "海内存知己 海內存知己", vocabulary: "內存 記憶體"))
  expect poem.convert("海内存知己").text == "海內存知己"
  expect convert("海内存知己", sample(vocabulary: "內存 記憶體")).text == "海記憶體知己"
  expect poem.boundary_phrases().is_empty()
}

test "a phrase that only keeps a term's mark out of its own middle isn't listed apart" {
  expect shown("文件夹", sample(vocabulary: "文件 文件 檔案")) == "[文件]夹"
  expect Converter(sample(phrases: "文件夹 文件夹", vocabulary: "文件 文件 檔案"))
    .boundary_phrases()
    .is_empty()
}

test "a needed phrase isn't listed apart because a redundant entry stands in for it" {
  twice = Converter(sample(phrases: each("头发 頭髮\n头发 頭髮", "头发 頭髮 6\n头发 頭髮 4")))
  expect twice.redundant_phrases().map(found => found.index) == [1]
  expect twice.boundary_phrases().is_empty()
}

test "a repeated phrase that holds back a lighter one isn't listed apart" {
  expect Converter(sample(phrases: "中国 中國 2\n中国 中囯 1\n中国 中國 2"))
    .boundary_phrases()
    .is_empty()
}

// Whether a text converts the same by both, before the vocabulary and after it.
fn agree_on(text: Str, one: World, other: World) -> Bool {
  one.converter().convert(text) == other.converter().convert(text)
    and World { ..one, terms: [] }.converter().convert(text)
      == World { ..other, terms: [] }.converter().convert(text)
}

fn without(world: World, indexes: [Size]) -> World {
  var pruned = copy world
  for index in reverse indexes.sorted() { pruned.phrases.remove(index) }
  pruned
}

fn subsets(indexes: [Size]) -> List<List<Size>> {
  var all: List<List<Size>> = [[]]
  for index in indexes { all.append(all.map(subset => subset + [index])) }
  all
}

// It has to convert the same whichever of the redundant phrases are deleted too.
test "a phrase is listed apart just when it isn't redundant, but alone converts the same without its entry" (
  seed: u64,
) {
  var rng = random.new(seed)
  for _ in 0..10 {
    var world = World.random(edit rng)

    // Gives some words further entries, with the same conversion or another.
    for _ in 0..rng.below(4) {
      row = rng.choice(world.phrases) else break
      target = random_target(edit rng, row.source)
      world.phrases.push(Row { source: row.source, target, weight: 1 + rng.below(3) })
    }

    if rng.below(2) == 0 {
      world = world.deciding(edit rng, world.phrases.flat_map(row => row.source))
    }

    full = world.converter()
    listed = full.redundant_phrases().map(found => found.index)
    var expected = List<Text>()
    for index, row in world.phrases {
      if listed.has(index) { continue }
      source = Text.from_chars(row.source)
      is_same =
        subsets(listed).all(others => agree_on(source, world, without(world, others + [index])))
      if is_same {
        expected.push("{source} {Text.from_chars(row.target)} {row.weight}")
      }
    }

    expect full.boundary_phrases().map(phrase => "{phrase}") == expected
  }
}

test "giving the phrase table twice makes no needed phrase look needless" (seed: u64) {
  var rng = random.new(seed)
  world = World.random(edit rng)
  once = world.converter()
  twice = World { ..world, phrases: world.phrases + world.phrases }.converter()
  redundant_once = once.redundant_phrases().map(found => found.phrase)
  expect twice.boundary_phrases()
    .all(phrase => once.boundary_phrases().has(phrase) or redundant_once.has(phrase))
}

// Strings the tables' entries together, with each one cut short or not, so that they overlap.
fn tricky_text(edit rng: random.Rng, world: World) -> Text {
  var text = List<Char>()
  for _ in 0..1 + rng.below(3) {
    text.extend(random_text(edit rng, rng.below(3)))
    if rng.choice(world.phrases) is some(phrase) {
      text.extend(phrase.source[rng.below(2) * rng.below(phrase.source.size)..])
    }
  }

  Text.from_chars(text + random_text(edit rng, rng.below(3)))
}

fn expect_safe_deletions(edit rng: random.Rng, world: World) {
  full = world.converter()
  listed = full.redundant_phrases().map(found => found.index)
  if listed.is_empty() { return }
  for round in 0..3 {
    smaller = without(world, listed.filter(_ => round == 0 or rng.below(2) == 0)).converter()
    for _ in 0..20 {
      text = tricky_text(edit rng, world)
      expect smaller.convert(text) == full.convert(text)
    }
  }
}

test "deleting any of the redundant phrases changes no conversion" (seed: u64) {
  var rng = random.new(seed)
  for _ in 0..10 { expect_safe_deletions(edit rng, World.random(edit rng)) }
}

// Random tables seldom have a redundant phrase with a guess in it, so these begin with one.
test "deleting any of the redundant phrases changes nothing that's settled" (seed: u64) {
  var rng = random.new(seed)
  for _ in 0..10 {
    var world = World.random(edit rng)
    world.phrases.truncate(rng.below(3))
    world.phrases.push(Row { source: ['头', '发'], target: ['頭', '發'], weight: 2 })
    world.phrases.push(Row { source: ['头'], target: ['頭'], weight: 2 })
    sample = tricky_text(edit rng, world).char_list()
    expect_safe_deletions(edit rng, world.deciding(edit rng, sample))
  }
}

test "deleting the redundant phrases changes no text in a quotation style" (seed: u64) {
  var rng = random.new(seed)
  for _ in 0..30 {
    plain = World.random(edit rng)
    (world, chars) = plain.quoting(edit rng, tricky_text(edit rng, plain).char_list())
    full = world.converter()
    pruned = without(world, full.redundant_phrases().map(found => found.index)).converter()
    expect pruned.convert(Text.from_chars(chars)) == full.convert(Text.from_chars(chars))
  }
}
