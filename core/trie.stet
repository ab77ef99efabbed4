// Finds all the places where any of a list of keys occurs in a text.

// The key with this index is `text[start..end]`.
pub data Occurrence { start: Size, end: Size, key: Size }

// A node stands for the characters on the way to it from the root. `keys_at` has an item for each
// node, which lists the keys that end there. There are several if a key is repeated.
pub type Trie { children: Map<(Size, Char), Size>, keys_at: List<List<Size>> }

const root = 0

pub fn Trie.new(keys: [List<Char>]) -> Trie {
  var trie = Trie { children: Map(), keys_at: [[]] }
  for index, key in keys { trie.add(key, index) }
  trie
}

fn Trie.add(edit self, key: [Char], index: Size) {
  var node: Size = root
  for char in key {
    node = @children.get_or_insert((node, char), @keys_at.size)
    if node == @keys_at.size { @keys_at.push([]) }
  }

  @keys_at[node].push(index)
}

// Returns every occurrence, even those that overlap, in order of start, then end, and then key. An
// empty key occurs nowhere.
pub fn Trie.occurrences(self, text: [Char]) -> List<Occurrence> {
  var found = List<Occurrence>()
  for start in 0..text.size { found.append(@occurrences_at(text, start)) }
  found
}

// Returns the occurrences that begin at `start`, shortest first.
pub fn Trie.occurrences_at(self, text: [Char], start: Size) -> List<Occurrence> {
  var found = List<Occurrence>(), node: Size = root
  for at in start..text.size {
    node = @children.get((node, text[at])) else break
    for key in @keys_at[node] { found.push(Occurrence { start, end: at + 1, key }) }
  }

  found
}
