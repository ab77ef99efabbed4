// The terms that say what the index of decisions holds, and the lemmas about settling a guess.

part of decisions

spec fn are_positions(
  positions: Map<List<Char>, List<Size>>,
  all: [Decision],
  passage: Passage,
) -> Bool {
  every choice, listed in positions {
    listed.size > 0 and every index in listed {
      index < all.size and all[index].passage == passage and all[index].choice == choice
    }
  }
}

spec fn has_position(positions: Map<List<Char>, List<Size>>, choice: [Char], index: Int) -> Bool {
  positions.get(choice) is some(listed) and any each in listed { each == index }
}

spec fn are_matches(
  groups_at: Map<(Int, Int), List<Size>>,
  groups: [Group],
  input: [Char],
) -> Bool {
  every place, listed in groups_at {
    every index in listed {
      index < groups.size and is_at(groups[index].passage, input, place.0, place.1)
    }
  }
}

// Whether the group is listed at its part, when its passage begins at `from`.
spec fn has_match(
  groups_at: Map<(Int, Int), List<Size>>,
  passage: Passage,
  index: Int,
  from: Int,
) -> Bool {
  start = from + passage.before.size
  0 <= from <= Size.largest()
    and groups_at.get((start, start + passage.part.size)) is some(listed)
    and any each in listed { each == index }
}

// Whether every passage that begins before `end` is listed.
spec fn has_matches(
  groups_at: Map<(Int, Int), List<Size>>,
  groups: [Group],
  input: [Char],
  end: Int,
) -> Bool {
  every index, group in groups {
    passage = group.passage
    every from in 0..end {
      if occurs_at(input, from, passage.before + passage.part + passage.after) {
        has_match(groups_at, passage, index, from)
      }
    }
  }
}

spec fn Matches.is_answer(self, answer: Answer, doubt: Doubt) -> Bool {
  answer.positions.size > 0 and every index in answer.positions {
    @fits(index, doubt) and @table.all.get(index) == answer.decision
  }
}

spec fn has_answers(answers: [Answer], group: Group, spellings: [List<Char>]) -> Bool {
  every spelling in spellings {
    if group.positions.get(spelling) is some(listed) {
      any answer in answers { answer.positions == listed }
    }
  }
}

// A guess is settled to at most one spelling, which is among its choices.
pub proof fn settles_once(matches: Matches, doubt: Doubt, choice: [Char]) {
  require matches.settles(doubt, choice)
  claim doubt.offers(choice) and choice.size > 0 and not matches.leaves_open(doubt)
  claim every other: List<Char> {
    if matches.settles(doubt, other) { other == choice }
  }

  claim any decision in matches.table.all {
    decision.choice == choice and is_at(decision.passage, matches.input, doubt.start, doubt.end)
  }
}

// The order of a guess's choices makes no difference to how it's settled.
pub proof fn settled_alike(matches: Matches, one: Doubt, other: Doubt) {
  require one.start == other.start, one.end == other.end
  require every decision in matches.table.all {
    one.offers(decision.choice) == other.offers(decision.choice)
  }

  claim every index in 0..matches.table.all.size {
    matches.counts(index, one) == matches.counts(index, other)
  }

  claim every choice: List<Char> {
    matches.settles(one, choice) == matches.settles(other, choice)
  }

  claim matches.leaves_open(one) == matches.leaves_open(other)
}
