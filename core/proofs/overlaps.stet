// The terms that show that no overlap is missed.

part of overlaps

spec fn Links.crosses(self, one: Int, other: Int) -> Bool {
  @groups.smallest_in_set(one) == @groups.smallest_in_set(other) and @is_crossed.get(other) == true
}

spec fn Links.extends(self, before: Links) -> Bool {
  @is_crossed.size == before.is_crossed.size
    and (every index, was in before.is_crossed {
      if was { @is_crossed[index] }
    })
    and every one in 0..@is_crossed.size {
      every other in 0..@is_crossed.size {
        if before.groups.smallest_in_set(one) == before.groups.smallest_in_set(other) {
          @groups.smallest_in_set(one) == @groups.smallest_in_set(other)
        }
      }
    }
}

// Whether each of the first `count` phrases is linked to the others that it holds.
spec fn Links.has_inner(self, phrases: [Phrase], count: Int) -> Bool {
  every one, outer in phrases {
    every other, inner in phrases {
      every at in 0..outer.source.size {
        if one < count and one != other and occurs_at(outer.source, at, inner.source) {
          @crosses(one, other)
        }
      }
    }
  }
}

spec fn Links.joins(self, endings: [Size], beginnings: [Size]) -> Bool {
  every one in endings {
    every other in beginnings { @crosses(one, other) and @crosses(other, one) }
  }
}

// Whether a phrase is listed under its head and its tail, for each cut before `end`.
spec fn Parts.has_cuts(self, source: [Char], index: Int, end: Int) -> Bool {
  every cut in 1..min(end, source.size) {
    (@by_head.get(source[..cut]) is some(beginnings) and any each in beginnings { each == index })
      and (@by_tail.get(source[cut..]) is some(endings) and any each in endings { each == index })
  }
}

spec fn lists_phrases(by_part: Map<List<Char>, List<Size>>, count: Int) -> Bool {
  every _, indexes in by_part {
    indexes.size > 0 and every index in indexes { index < count }
  }
}
