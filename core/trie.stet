// Finds all the places where any of a list of keys occurs in a text.

// The key with this index is `text[start..end]`.
pub data Occurrence { start: Size, end: Size, key: Size }

// A node stands for the characters on the way to it from the root. `keys_at` has an item for each
// node, which lists the keys that end there. There are several if a key is repeated.
//
// Proofs also know the keys, each node's characters, and the nodes on the way to each key.
pub type Trie {
  children: Map<(Size, Char), Size>,
  keys_at: List<List<Size>>,
  pub readonly keys: ProofOnly<List<List<Char>>>,
  paths: ProofOnly<List<List<Char>>>,
  trails: ProofOnly<List<List<Size>>>,
}
  claim @paths.size == @keys_at.size > 0 and @paths[root].size == 0
  claim every edge, child in @children {
    edge.0 < @paths.size and child < @paths.size and @paths[child] == @paths[edge.0] + [edge.1]
  }

  claim every node, ending in @keys_at {
    every key in ending { key < @keys.size and @keys[key] == @paths[node] }
  }

  claim every ending in @keys_at {
    every later, key in ending {
      every earlier in ending[..later] { earlier < key }
    }
  }

  claim @trails.size == @keys.size
  claim every key, trail in @trails {
    leads_to(@children, trail, @keys[key])
      and trail[trail.size - 1] < @keys_at.size
      and any listed in @keys_at[trail[trail.size - 1]] { listed == key }
  }

// Whether these are the nodes on the way from the root along `chars`.
spec fn leads_to(children: Map<(Size, Char), Size>, trail: [Size], chars: [Char]) -> Bool {
  trail.size == chars.size + 1
    and trail[0] == root
    and every at in 0..chars.size { children.get((trail[at], chars[at])) == trail[at + 1] }
}

pub spec fn occurs_at(text: [Char], start: Int, key: [Char]) -> Bool {
  key.size > 0 and 0 <= start <= text.size - key.size and text[start..start + key.size] == key
}

// Whether `left` ends as `right` begins, by this many characters, and each has some more.
pub spec fn runs_into(left: [Char], right: [Char], shared: Int) -> Bool {
  0 < shared < left.size and shared < right.size and left[left.size - shared..] == right[..shared]
}

pub spec fn Occurrence.is_real(self, text: [Char], keys: [List<Char>]) -> Bool {
  @key < keys.size and occurs_at(text, @start, keys[@key]) and @end == @start + keys[@key].size
}

const root = 0

pub fn Trie.new(keys: [List<Char>]) -> Trie {
  claim result.keys == keys

  var trie = Trie {
    children: Map(),
    keys_at: [[]],
    keys: proof_only([]),
    paths: proof_only([[]]),
    trails: proof_only([]),
  }

  for index, key in keys { trie.add(key, index) }

  trie
}

fn Trie.add(edit self, key: [Char], index: Size) {
  proved require index == @keys.size
  claim @keys == old @keys + [key]

  var node: Size = root
  var trail: ProofOnly<List<Size>> = proof_only([root])
  for at, char in key {
    invariant leads_to(@children, trail, key[..at]) and trail[at] == node

    node = @child(node, char)
    trail = proof_only(trail + [node])
  }

  @keys_at[node].push(index)
  @keys = proof_only(@keys + [key])
  @trails = proof_only(@trails + [trail])
}

// Returns the node that `char` leads to, and adds it if it's new.
fn Trie.child(edit self, node: Size, char: Char) -> Size {
  proved require node < @keys_at.size
  claim @children.get((node, char)) == result and @keys == old @keys
  claim every edge, child in old @children { @children.get(edge) == child }
  claim result < @paths.size and @paths[result] == (old @paths)[node] + [char]

  if @children.get((node, char)) is some(child) { return child }
  child = @keys_at.size
  @children[(node, char)] = child
  @keys_at.push([])
  @paths = proof_only(@paths + [@paths[node] + [char]])
  child
}

// Returns every occurrence, even those that overlap, in order of start, then end, and then key. An
// empty key occurs nowhere.
pub fn Trie.occurrences(self, text: [Char]) -> List<Occurrence> {
  claim every each in result { each.is_real(text, @keys) }
  claim every start in 0..text.size { @are_all_found(text, start, result) }

  var found = List<Occurrence>()
  for start in 0..text.size { found.append(@occurrences_at(text, start)) }

  found
}

pub spec fn Trie.are_all_found(self, text: [Char], start: Int, found: [Occurrence]) -> Bool {
  every key, chars in @keys {
    if occurs_at(text, start, chars) {
      any each in found { each.start == start and each.key == key }
    }
  }
}

pub spec fn are_in_order(found: [Occurrence]) -> Bool {
  every later, each in found {
    every earlier in found[..later] {
      earlier.end < each.end or (earlier.end == each.end and earlier.key < each.key)
    }
  }
}

// Returns the occurrences that begin at `start`, shortest first, and then in order of key.
pub fn Trie.occurrences_at(self, text: [Char], start: Size) -> List<Occurrence> {
  claim every each in result { each.start == start and each.is_real(text, @keys) }
  claim @are_all_found(text, start, result) and are_in_order(result)

  var found = List<Occurrence>(), node: Size = root
  for at in start..text.size {
    invariant node < @paths.size and (start > text.size or @paths[node] == text[start..at])
    invariant are_in_order(found) and every each in found { each.end <= at }
    invariant every key, chars in @keys {
      if occurs_at(text, start, chars) {
        if start + chars.size <= at {
          any each in found { each.key == key }
        } else {
          @trails[key][at - start] == node
        }
      }
    }

    node = @children.get((node, text[at])) else break
    for key in @keys_at[node] {
      invariant are_in_order(found)

      found.push(Occurrence { start, end: at + 1, key })
    }
  }

  found
}
