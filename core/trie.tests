fn find(keys: [Str], text: Str) -> List<(Int, Int, Int)> {
  trie = Trie(keys.map(key => key.char_list()))
  trie.occurrences(text.char_list()).map(found => (found.start, found.end, found.key))
}

test "keys are found where they overlap, nest and repeat" {
  expect find(["发展", "头发", "头", "头发"], "头发展")
    == [(0, 1, 2), (0, 2, 1), (0, 2, 3), (1, 3, 0)]
  expect find(["哈哈"], "哈哈哈") == [(0, 2, 0), (1, 3, 0)]
}

test "an empty key, or one that the text cuts short, isn't found" {
  expect find(["", "头发"], "头").is_empty()
}

type Letter = Int where 0 <= it < 3

fn spell(letters: [Letter]) -> List<Char> { letters.map(letter => ['一', '二', '三'][letter]) }

test "it finds what trying each key at each place does" (words: [List<Letter>], line: [Letter]) {
  keys = words.map(word => spell(word.first_items(3)))
  text = spell(line)
  var expected = List<Occurrence>()
  for start in 0..text.size {
    for end in start + 1..=text.size {
      for key, chars in keys {
        if text[start..end] == chars { expected.push(Occurrence { start, end, key }) }
      }
    }
  }

  expect Trie(keys).occurrences(text) == expected
}
