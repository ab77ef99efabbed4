// Lists a word for each character, and one for each (start, end, weight).
fn words_of(size: Size, phrases: [(Size, Size, Int)]) -> List<Word> {
  var words =
    List.filled_by(size, at => Word { start: at, end: at + 1, weight: 0, kind: :character })
  for index, (start, end, weight) in phrases {
    words.push(Word { start, end, weight, kind: :phrase(index) })
  }

  words.sorted_by(word => word.start)
}

fn chosen_ends(size: Size, phrases: [(Size, Size, Int)]) -> List<Int> {
  divide(size, words_of(size, phrases)).chosen.map(word => word.end)
}

test "the greatest total wins, and not the longest or the heaviest word" {
  expect chosen_ends(4, [(0, 3, 5), (0, 2, 3), (2, 4, 3)]) == [2, 4]
  expect chosen_ends(4, [(0, 3, 7), (0, 2, 3), (2, 4, 3)]) == [3, 4]
}

test "a tie goes to the longer word where the divisions first differ" {
  expect chosen_ends(3, [(1, 3, 4), (0, 2, 4)]) == [2, 3]
  expect chosen_ends(4, [(0, 4, 6), (0, 2, 3), (2, 4, 3)]) == [4]
}

test "a tie between words in the same place goes to the one that's listed first" {
  division = divide(2, words_of(2, [(0, 2, 4), (0, 2, 4)]))
  expect division.chosen.map(word => word.kind) == [:phrase(0)]
  expect division.contenders.map(word => word.kind) == [:phrase(0), :phrase(1)]
}

test "an empty text has no words" { expect chosen_ends(0, []).is_empty() }

test "the largest weights add up exactly" {
  most = Int.max_value()
  expect chosen_ends(6, [(0, 3, most), (3, 6, most - 1), (0, 2, most), (2, 6, most)]) == [2, 6]
}

fn all_divisions(from: Size, size: Size, words: [Word]) -> List<List<Word>> {
  if from == size { return [[]] }
  var divisions = List<List<Word>>()
  for word in words.filter(each => each.start == from) {
    for rest in all_divisions(word.end, size, words) { divisions.push([word] + rest) }
  }

  divisions
}

type Place = Int where 0 <= it < 6
type Small = Int where 1 <= it <= 3
type Spans = List<(Place, Small, Small)> where it.size <= 10

test "it agrees with trying every division" (spans: Spans) {
  words = words_of(
    8,
    spans.map(((start, size, weight)) => (Size(start), Size(start + size), Int(weight))),
  )
  divisions = all_divisions(0, 8, words)
  most = divisions.map(each => each.sum(word => word.weight)).max()
  best = divisions.filter(each => each.sum(word => word.weight) == most)

  division = divide(8, words)
  expect best.has(division.chosen)
  expect best.all(each => each.map(word => word.end) <= division.chosen.map(word => word.end))
  expect division.contenders == words.filter(word => best.any(each => each.has(word)))
}
