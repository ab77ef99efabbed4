// Finds the decisions that fit a guess, and the choice that they agree on.

part proofs/decisions

import ./entries { Decision, Passage }
import ./trie { Trie, occurs_at }

// A guess about `input[start..end]`, with its choices as a mark has them.
pub data Doubt { start: Int, end: Int, choices: [Char], term_choices: [Text] }

pub spec fn Doubt.offers(self, spelling: [Char]) -> Bool {
  (spelling.size == 1 and @choices.has(spelling[0]))
    or any choice in @term_choices { choice.char_list() == spelling }
}

fn Doubt.spellings(self) -> List<List<Char>> {
  claim every spelling in result { @offers(spelling) }
  claim every spelling: List<Char> {
    if @offers(spelling) { result.has(spelling) }
  }

  @choices.map(char => List.filled(1, char)) + @term_choices.map(choice => choice.char_list())
}

// The decisions about one passage: for each choice, the positions in the table that make it. So a
// guess costs the same to look up however often its passage has been answered.
data Group { passage: Passage, positions: Map<List<Char>, List<Size>> }

pub type Decisions { pub readonly all: List<Decision>, groups: List<Group>, finder: Trie }
  claim @finder.keys.size == @groups.size
  claim every index, group in @groups {
    @finder.keys[index] == group.passage.before + group.passage.part + group.passage.after
  }

  claim every group in @groups { are_positions(group.positions, @all, group.passage) }
  claim every index, decision in @all {
    any group in @groups {
      group.passage == decision.passage and has_position(group.positions, decision.choice, index)
    }
  }

pub fn Decisions.new(take all: List<Decision>) -> Decisions {
  claim result.all == old all

  var by_passage = Map<Passage, Map<List<Char>, List<Size>>>()
  for index, decision in all {
    by_passage.get_or_insert(decision.passage, Map()).get_or_insert(decision.choice, []).push(index)
  }

  groups = by_passage.map((passage, positions) => Group { passage, positions })
  finder =
    Trie(groups.map(group => group.passage.before + group.passage.part + group.passage.after))
  Decisions { all, groups, finder }
}

// Whether the input has the passage's part from `start` to `end`, and its context on both sides.
pub spec fn is_at(passage: Passage, input: [Char], start: Int, end: Int) -> Bool {
  end == start + passage.part.size
    and occurs_at(input, start - passage.before.size, passage.before + passage.part + passage.after)
}

// The decisions as they bear on one input. `groups_at` is keyed by the start and end of a part.
pub type Matches {
  pub readonly table: read Decisions,
  pub readonly input: [Char],
  groups_at: Map<(Int, Int), List<Size>>,
}
  claim are_matches(@groups_at, @table.groups, @input)
  claim has_matches(@groups_at, @table.groups, @input, @input.size)

pub fn Decisions.matches(self, input: [Char]) -> Matches {
  claim identical(result.table, self) and result.input == input

  var groups_at = Map<(Int, Int), List<Size>>()
  if @groups.is_empty() { return Matches { table: self, input, groups_at } }
  for from in 0..input.size {
    invariant are_matches(groups_at, @groups, input)
      and has_matches(groups_at, @groups, input, from)

    occurrences = @finder.occurrences_at(input, from)
    for count, found in occurrences {
      invariant are_matches(groups_at, @groups, input)
        and has_matches(groups_at, @groups, input, from)
      invariant every each in occurrences[..count] {
        has_match(groups_at, @groups[each.key].passage, each.key, from)
      }

      passage = @groups[found.key].passage
      start = from + passage.before.size
      groups_at.get_or_insert((start, start + passage.part.size), []).push(found.key)
    }
  }

  Matches { table: self, input, groups_at }
}

// Whether the decision at this position is about the guessed part, and makes one of its choices.
pub spec fn Matches.fits(self, index: Int, doubt: Doubt) -> Bool {
  decision = @table.all.get(index) else return false
  is_at(decision.passage, @input, doubt.start, doubt.end) and doubt.offers(decision.choice)
}

// Whether it fits, and no other that fits has more characters of context.
pub spec fn Matches.counts(self, index: Int, doubt: Doubt) -> Bool {
  decision = @table.all.get(index) else return false
  @fits(index, doubt) and every position, other in @table.all {
    if @fits(position, doubt) {
      other.passage.before.size + other.passage.after.size
        <= decision.passage.before.size + decision.passage.after.size
    }
  }
}

// Whether some decisions count, and they all make this choice.
pub spec fn Matches.settles(self, doubt: Doubt, choice: [Char]) -> Bool {
  (any index in 0..@table.all.size { @counts(index, doubt) })
    and every index, decision in @table.all {
      if @counts(index, doubt) { decision.choice == choice }
    }
}

// Whether no decision counts, or those that do disagree.
pub spec fn Matches.leaves_open(self, doubt: Doubt) -> Bool {
  every decision in @table.all { not @settles(doubt, decision.choice) }
}

// Whether these are the positions of just the decisions that count, in the table's order.
pub spec fn Matches.are_counted(self, doubt: Doubt, positions: [Size]) -> Bool {
  (every index in 0..@table.all.size { positions.has(index) == @counts(index, doubt) })
    and every later, index in positions {
      index < @table.all.size and every earlier in positions[..later] { earlier < index }
    }
}

// A decision that fits, and all of its positions in the table.
data Answer { decision: read Decision, positions: [Size] }

// Returns the choice that the guess is settled to, if it is.
pub fn Matches.choice(self, doubt: Doubt) -> [Char]? {
  claim if result is some(choice) { @settles(doubt, choice) } else { @leaves_open(doubt) }

  answers = @counting(doubt)
  choice = (try answers.first()).decision.choice[..]
  prove every answer in answers {
    @counts(answer.positions[0], doubt) and @table.all.get(answer.positions[0]) == answer.decision
  }

  if answers.all(answer => answer.decision.choice == choice) { choice } else { none }
}

// Returns the positions of the decisions that count, once each even if the guess repeats a choice.
pub fn Matches.counted(self, doubt: Doubt) -> List<Size> {
  claim @are_counted(doubt, result)

  var positions = @counting(doubt).flat_map(answer => copy answer.positions).sorted()
  positions.dedup()
  positions
}

// Returns those that fit with the most context.
fn Matches.counting(self, doubt: Doubt) -> List<Answer> {
  claim every answer in result { @is_answer(answer, doubt) }
  claim every index in 0..@table.all.size {
    @counts(index, doubt) == any answer in result { answer.positions.has(index) }
  }

  answers = @fitting(doubt)
  closest = answers.max_by(answer => answer.context_size()) else return []
  prove @fits(closest.positions[0], doubt)
    and @table.all.get(closest.positions[0]) == closest.decision
  answers.filter(answer => answer.context_size() == closest.context_size())
}

fn Answer.context_size(self) -> Int { @decision.passage.before.size + @decision.passage.after.size }

fn Matches.fitting(self, doubt: Doubt) -> List<Answer> {
  claim every answer in result { @is_answer(answer, doubt) }
  claim every index in 0..@table.all.size {
    if @fits(index, doubt) {
      any answer in result { answer.positions.has(index) }
    }
  }

  groups = @groups_at.get((doubt.start, doubt.end)) else return []
  spellings = doubt.spellings()
  var answers = List<Answer>()
  for done, index in groups {
    invariant every answer in answers { @is_answer(answer, doubt) }
    invariant every each in groups[..done] { has_answers(answers, @table.groups[each], spellings) }

    for count, spelling in spellings {
      invariant every answer in answers { @is_answer(answer, doubt) }
      invariant every each in groups[..done] {
        has_answers(answers, @table.groups[each], spellings)
      }

      invariant has_answers(answers, @table.groups[index], spellings[..count])

      positions = @table.groups[index].positions.get(spelling) else continue
      answers.push(Answer { decision: @table.all[positions[0]], positions })
    }
  }

  answers
}
