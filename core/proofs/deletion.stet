// Shows that deleting redundant phrases changes no character of a draft, and no doubt about one.
//
// A character is in one of three places:
// - Under an idle phrase, where every word gives it the same form.
// - Under an aloof phrase that was deleted, where the text converts as that phrase does on its own.
// - In a stretch between those, where each contender was kept, or repeats one that was.

import ../decisions { Decisions }
import ../division { Division, Word, is_covered }
import ../draft { Draft, offers }
import ../entries { Phrase }
import ../lexicon { Lexicon }
import ../overlaps { Overlaps }
import ../reasons {
  Redundancy, feeds_no_term, feeds_term, holds_name, is_aloof, is_idle, is_outweighed, is_reason,
}
import ../trie { occurs_at }
import ../vocabulary { Vocabulary }
import ./inside {
  contender_is_unbeaten, has_words_inside, is_phrase, overlap_is_known, same_inside, shifted,
}
import ./twins {
  Setting, agree, converts_alike, cut_is_break, has_twins, is_twin, lists, lists_what_is_offered,
  mirrors,
}

// One text, divided before and after the deletion. The origins of `pruned` are the indexes of the
// phrases that were kept.
pub spec data Deletion {
  full: Setting,
  pruned: Setting,
  vocabulary: Vocabulary,
  decisions: Decisions,
  overlaps: Overlaps,
}

// A setting with all of its lexicon's phrases.
pub spec fn unpruned(lexicon: Lexicon, text: [Char], best: Division) -> Setting {
  Setting { lexicon, text, best, origins: range_list(0, lexicon.phrases.size) }
}

// Whether the tables are the same, except that only the phrases with these indexes are left.
pub spec fn is_pruned(full: Lexicon, pruned: Lexicon, kept: [Int]) -> Bool {
  pruned.names() == full.names()
    and (every char: Char { pruned.lone_forms(char) == full.lone_forms(char) })
    and pruned.phrases.size == kept.size
    and every index, origin in kept {
      full.phrases.get(origin) == pruned.phrases[index]
        and every earlier in kept[..index] { earlier < origin }
    }
}

// Whether only redundant phrases were deleted.
pub spec fn Deletion.is_fair(self) -> Bool {
  lexicon = @full.lexicon
  @full.origins == range_list(0, lexicon.phrases.size)
    and @pruned.text == @full.text
    and lexicon.explains(@full.text, @full.best, none)
    and @pruned.lexicon.explains(@full.text, @pruned.best, none)
    and is_pruned(lexicon, @pruned.lexicon, @pruned.origins)
    and @overlaps.is_complete(lexicon.phrases)
    and every index in 0..lexicon.phrases.size {
      @pruned.origins.has(index) or any reason: Redundancy {
        is_reason(reason, lexicon, @vocabulary, @decisions, @overlaps, index)
      }
    }
}

pub spec fn Deletion.is_idle(self, index: Int) -> Bool {
  index >= 0 and is_idle(@full.lexicon, @vocabulary, @overlaps, index)
}

pub spec fn Deletion.lost_aloof(self, index: Int) -> Bool {
  not @pruned.origins.has(index)
    and is_aloof(@full.lexicon, @vocabulary, @decisions, @overlaps, index)
}

// Whether this is a word that the division may have used, and may now have to do without.
pub spec fn Deletion.is_spare(self, word: Word) -> Bool {
  @full.best.words.has(word)
    and (@is_idle(word.rank()) or (@full.best.contenders.has(word) and @lost_aloof(word.rank())))
}

pub spec fn Deletion.is_under_spare(self, at: Int) -> Bool {
  any word in @full.best.words { @is_spare(word) and word.start <= at < word.end }
}

// The same word, with its phrase's index in another table.
spec fn renumbered(word: Word, index: Int) -> Word {
  if word.kind is :phrase(_) and 0 <= index <= Size.largest() {
    Word { ..word, kind: :phrase(index) }
  } else {
    word
  }
}

pub spec fn Deletion.restored(self, word: Word) -> Word { renumbered(word, @pruned.origin(word)) }

// Each word of the pruned tables is a word of the full ones.
pub proof fn restores(deletion: Deletion, word: Word) {
  require deletion.is_fair(), deletion.pruned.best.words.has(word)
  claim deletion.full.best.words.has(deletion.restored(word))
  claim is_twin(deletion.pruned, word, deletion.full, deletion.restored(word), 0)
  claim deletion.restored(word).rank() == deletion.pruned.origin(word)
}

// Any other phrase that was deleted repeats an earlier one, and the first of those was kept.
proof fn has_kept_copy(deletion: Deletion, index: Int, phrase: Phrase) {
  lexicon = deletion.full.lexicon

  require deletion.is_fair(), lexicon.phrases.get(index) == phrase
  require not holds_name(lexicon, phrase), not is_outweighed(lexicon, phrase)
  require not deletion.is_idle(index), not deletion.lost_aloof(index)
  decreases index

  claim any origin in deletion.pruned.origins {
    origin <= index and lexicon.phrases.get(origin) == phrase
  }

  if not deletion.pruned.origins.has(index)
      and lexicon.phrases[..index].find(phrase) is some(earlier) {
    prove occurs_at(phrase.source, 0, lexicon.phrases[earlier].source)
    has_kept_copy(deletion, earlier, phrase)
  }
}

proof fn has_kept_twin(deletion: Deletion, word: Word) {
  lexicon = deletion.full.lexicon

  require deletion.is_fair(), deletion.full.best.words.has(word)
  require if lexicon.phrases.get(word.rank()) is some(phrase) {
    not holds_name(lexicon, phrase) and not is_outweighed(lexicon, phrase)
  }

  require not deletion.is_idle(word.rank()), not deletion.lost_aloof(word.rank())

  claim any twin in deletion.pruned.best.words {
    is_twin(deletion.full, word, deletion.pruned, twin, 0)
  }

  if lexicon.phrases.get(word.rank()) is some(phrase) {
    has_kept_copy(deletion, word.rank(), phrase)
    if deletion.pruned.origins.find_where(
      origin => origin <= word.rank() and lexicon.phrases.get(origin) == phrase
    ) is some(index) {
      prove deletion.pruned.lexicon.allows(deletion.full.text, renumbered(word, index))
      prove is_twin(deletion.full, word, deletion.pruned, renumbered(word, index), 0)
    }
  } else {
    prove is_twin(deletion.full, word, deletion.pruned, word, 0)
  }
}

// A word that overlaps a spare one is spare too, or else is inside it.
pub proof fn spare_spreads(deletion: Deletion, spare: Word, word: Word) {
  require deletion.is_fair(), deletion.is_spare(spare), deletion.full.best.words.has(word)
  require spare.start < word.end, word.start < spare.end
  claim deletion.is_spare(word) or (spare.start <= word.start and word.end <= spare.end)

  if word.rank() >= 0 and word != spare {
    overlap_is_known(deletion.full.lexicon, deletion.overlaps, deletion.full.text, spare, word)
  }
}

proof fn edge_is_cut(deletion: Deletion, at: Int) {
  require deletion.is_fair(), 0 <= at <= deletion.full.text.size
  require at == 0
    or at == deletion.full.text.size
    or deletion.is_under_spare(at - 1) != deletion.is_under_spare(at)
  claim deletion.full.is_cut(at)

  prove every word in deletion.full.best.words {
    if word.start < at < word.end {
      deletion.is_under_spare(at - 1) == deletion.is_under_spare(at)
    }
  } by {
    if deletion.full.best.words.first_where(
      each => deletion.is_spare(each) and each.start <= at <= each.end
    ) is some(spare) {
      spare_spreads(deletion, spare, word)
    }
  }
}

pub proof fn cut_remains(deletion: Deletion, at: Int) {
  require deletion.is_fair(), deletion.full.is_cut(at)
  claim deletion.pruned.is_cut(at)

  prove every word in deletion.pruned.best.words { word.end <= at or at <= word.start } by {
    restores(deletion, word)
  }
}

// The two ends of the longest stretch around a place that's under no spare word.
pub spec fn Deletion.stretch_start(self, at: Int) -> Int {
  require at >= 0
  claim 0 <= result <= at and (result == 0 or @is_under_spare(result - 1))
  claim every each in result..at { not @is_under_spare(each) }

  if at == 0 or @is_under_spare(at - 1) { at } else { @stretch_start(at - 1) }
}

pub spec fn Deletion.stretch_end(self, at: Int) -> Int {
  require at <= @full.text.size
  decreases @full.text.size - at
  claim at <= result <= @full.text.size and (result == @full.text.size or @is_under_spare(result))
  claim every each in at..result { not @is_under_spare(each) }

  if at == @full.text.size or @is_under_spare(at) { at } else { @stretch_end(at + 1) }
}

pub proof fn stretch_is_mirrored(deletion: Deletion, at: Int) {
  require deletion.is_fair(), 0 <= at < deletion.full.text.size, not deletion.is_under_spare(at)
  claim mirrors(
    deletion.full,
    deletion.pruned,
    deletion.stretch_start(at),
    deletion.stretch_end(at),
    0,
  )

  from = deletion.stretch_start(at)
  to = deletion.stretch_end(at)

  // No word crosses the stretch's start, before the deletion or after it.
  edge_is_cut(deletion, from)
  cut_remains(deletion, from)

  // Nor does any cross its end.
  edge_is_cut(deletion, to)
  cut_remains(deletion, to)  // The pruned words are among the full ones.
  prove every word in deletion.full.best.contenders {
    if from <= word.start < to {
      any twin in deletion.pruned.best.words {
        is_twin(deletion.full, word, deletion.pruned, twin, 0)
      }
    }
  } by {
    prove not deletion.is_under_spare(word.start)
    if deletion.full.lexicon.phrases.get(word.rank()) is some(phrase) {
      contender_is_unbeaten(deletion.full, word, phrase)
    }

    has_kept_twin(deletion, word)
  }

  prove every word in deletion.pruned.best.contenders {
    any twin in deletion.full.best.words { is_twin(deletion.pruned, word, deletion.full, twin, 0) }
  } by {
    restores(deletion, word)
  }
}

// Under an idle phrase, every word gives a character the phrase's own form.
proof fn idle_form(deletion: Deletion, idle: Word, phrase: Phrase, word: Word, at: Int) {
  full = deletion.full

  require deletion.is_fair(),
    is_phrase(full.lexicon, full.text, idle, phrase),
    deletion.is_idle(idle.rank())
  require full.best.words.has(word), idle.start <= at < idle.end, word.start <= at < word.end

  claim every form in full.lexicon.forms(full.text, word, at) {
    form == phrase.target[at - idle.start]
  }

  prove full.lexicon.lone_forms(full.text[at]).first() == phrase.target[at - idle.start]
  if full.lexicon.phrases.get(word.rank()) is some(other) and word != idle {
    overlap_is_known(full.lexicon, deletion.overlaps, full.text, idle, word)
  }
}

pub proof fn idle_agrees(
  deletion: Deletion,
  before: Draft,
  after: Draft,
  idle: Word,
  phrase: Phrase,
  at: Int,
) {
  full = deletion.full
  pruned = deletion.pruned

  require deletion.is_fair(), full.gives(before), pruned.gives(after)
  require is_phrase(full.lexicon, full.text, idle, phrase),
    deletion.is_idle(idle.rank()),
    idle.start <= at < idle.end

  claim agree(before, at, after, at) and before.chars[at] == phrase.target[at - idle.start]
  claim every form: Char {
    if lists(before, at, form) { form == before.chars[at] }
  }

  only = phrase.target[at - idle.start]
  prove every word in full.best.words {
    if word.start <= at < word.end {
      every form in full.lexicon.forms(full.text, word, at) { form == only }
    }
  } by {
    idle_form(deletion, idle, phrase, word, at)
  }

  prove every word in pruned.best.words {
    if word.start <= at < word.end {
      every form in pruned.lexicon.forms(full.text, word, at) { form == only }
    }
  } by {
    restores(deletion, word)
  }

  lists_what_is_offered(full, before, at)
  lists_what_is_offered(pruned, after, at)
  prove lists(before, at, before.chars[at]) and lists(after, at, after.chars[at])
  prove before.chars[at] == only and after.chars[at] == only
}

// Whether this contender is an aloof phrase that was deleted, and isn't idle as well.
pub spec fn Deletion.is_lost(self, whole: Word, phrase: Phrase) -> Bool {
  @is_fair()
    and @full.best.contenders.has(whole)
    and is_phrase(@full.lexicon, @full.text, whole, phrase)
    and @lost_aloof(whole.rank())
    and not @is_idle(whole.rank())
}

// Any other phrase that overlaps it is shorter and inside it, and is neither idle nor aloof.
proof fn lost_holds(deletion: Deletion, whole: Word, phrase: Phrase, word: Word) {
  require deletion.is_lost(whole, phrase), deletion.full.best.words.has(word)
  require whole.start < word.end, word.start < whole.end, word != whole
  claim whole.start <= word.start and word.end <= whole.end
  claim word.rank() < 0 or word.end - word.start < whole.end - whole.start
  claim not deletion.is_idle(word.rank()) and not deletion.lost_aloof(word.rank())

  if word.rank() >= 0 {
    overlap_is_known(deletion.full.lexicon, deletion.overlaps, deletion.full.text, whole, word)
  }
}

proof fn lost_has_cuts(deletion: Deletion, whole: Word, phrase: Phrase) {
  require deletion.is_lost(whole, phrase)
  claim deletion.full.is_cut(whole.start) and deletion.full.is_cut(whole.end)

  prove every word in deletion.full.best.words {
    if whole.start < word.end and word.start < whole.end and word != whole {
      whole.start <= word.start and word.end <= whole.end
    }
  } by {
    lost_holds(deletion, whole, phrase, word)
  }
}

pub proof fn lost_was_chosen(deletion: Deletion, whole: Word, phrase: Phrase) {
  require deletion.is_lost(whole, phrase)
  claim deletion.full.best.chosen.has(whole)

  lost_has_cuts(deletion, whole, phrase)
  cut_is_break(deletion.full, whole.start)
  if deletion.full.best.chosen.first_where(each => each.start == whole.start) is some(word)
      and word != whole {
    lost_holds(deletion, whole, phrase, word)
  }
}

// Before the deletion, the text converts there as the phrase does on its own.
proof fn mirrors_with_entry(deletion: Deletion, whole: Word, phrase: Phrase, best: Division) {
  full = deletion.full
  alone = unpruned(full.lexicon, phrase.source, best)

  require deletion.is_lost(whole, phrase), full.lexicon.explains(phrase.source, best, none)

  claim mirrors(alone, full, 0, phrase.source.size, whole.start)

  lost_has_cuts(deletion, whole, phrase)
  prove every word in best.contenders {
    any twin in full.best.words { is_twin(alone, word, full, twin, whole.start) }
  } by {
    same_inside(full.lexicon, full.text, whole, phrase, word)
    prove is_twin(alone, word, full, shifted(word, whole.start), whole.start)
  }

  prove every word in full.best.contenders {
    if whole.start <= word.start < whole.end {
      any twin in best.words { is_twin(full, word, alone, twin, -whole.start) }
    }
  } by {
    inner = shifted(word, -whole.start)
    same_inside(full.lexicon, full.text, whole, phrase, inner)
    prove best.words.has(inner) and is_twin(full, word, alone, inner, -whole.start)
  }
}

// Afterward, it converts as the phrase does on its own without its entry.
proof fn mirrors_without_entry(deletion: Deletion, whole: Word, phrase: Phrase, best: Division) {
  full = deletion.full
  pruned = deletion.pruned
  alone = unpruned(full.lexicon, phrase.source, best)

  require deletion.is_lost(whole, phrase), full.lexicon.explains(phrase.source, best, whole.rank())

  claim mirrors(alone, pruned, 0, phrase.source.size, whole.start)

  lost_has_cuts(deletion, whole, phrase)
  cut_remains(deletion, whole.start)
  cut_remains(deletion, whole.end)  // Both of the phrase's ends are still cuts.
  prove every word in best.contenders {
    any twin in pruned.best.words { is_twin(alone, word, pruned, twin, whole.start) }
  } by {
    placed = shifted(word, whole.start)
    same_inside(full.lexicon, full.text, whole, phrase, word)
    lost_holds(deletion, whole, phrase, placed)
    if full.lexicon.phrases.get(word.rank()) is some(inner) {
      contender_is_unbeaten(alone, word, inner)
    }

    has_kept_twin(deletion, placed)
  }

  prove every word in pruned.best.contenders {
    if whole.start <= word.start < whole.end {
      any twin in best.words { is_twin(pruned, word, alone, twin, -whole.start) }
    }
  } by {
    restores(deletion, word)
    inner = shifted(deletion.restored(word), -whole.start)
    same_inside(full.lexicon, full.text, whole, phrase, inner)
    prove best.words.has(inner) and is_twin(pruned, word, alone, inner, -whole.start)
  }
}

proof fn lost_is_as_alone(
  deletion: Deletion,
  before: Draft,
  whole: Word,
  phrase: Phrase,
  best: Division,
  alone: Draft,
  at: Int,
) {
  lexicon = deletion.full.lexicon

  require deletion.is_lost(whole, phrase),
    deletion.full.gives(before),
    whole.start <= at < whole.end
  require lexicon.explains(phrase.source, best, none), alone.converts(lexicon, phrase.source, best)

  claim agree(alone, at - whole.start, before, at)

  mirrors_with_entry(deletion, whole, phrase, best)
  converts_alike(
    unpruned(lexicon, phrase.source, best),
    alone,
    deletion.full,
    before,
    0,
    phrase.source.size,
    whole.start,
    at - whole.start,
  )
}

// So its guesses are those that it has on its own, which no decision can turn into part of a term.
pub proof fn lost_feeds_no_term(
  deletion: Deletion,
  before: Draft,
  whole: Word,
  phrase: Phrase,
  at: Int,
  form: Char,
) {
  lexicon = deletion.full.lexicon

  require deletion.is_lost(whole, phrase),
    deletion.full.gives(before),
    whole.start <= at < whole.end
  require lists(before, at, form), form != before.chars[at], form != phrase.target[at - whole.start]

  claim not feeds_term(deletion.vocabulary, deletion.decisions, deletion.full.text[at], form)

  prove every alone: Draft {
    every best: Division {
      if lexicon.explains(phrase.source, best, none)
          and alone.converts(lexicon, phrase.source, best)
          and feeds_no_term(deletion.vocabulary, deletion.decisions, phrase, alone) {
        not feeds_term(deletion.vocabulary, deletion.decisions, deletion.full.text[at], form)
      }
    }
  } by {
    lost_is_as_alone(deletion, before, whole, phrase, best, alone, at)
    prove lists(alone, at - whole.start, form)
  }
}

proof fn lost_agrees(
  deletion: Deletion,
  before: Draft,
  after: Draft,
  whole: Word,
  phrase: Phrase,
  at: Int,
) {
  lexicon = deletion.full.lexicon

  require deletion.is_lost(whole, phrase),
    deletion.full.gives(before),
    deletion.pruned.gives(after),
    whole.start <= at < whole.end

  claim agree(before, at, after, at)

  prove every same: Draft {
    every best: Division {
      if lexicon.explains(phrase.source, best, none)
          and same.converts(lexicon, phrase.source, best) {
        agree(same, at - whole.start, before, at)
      }
    }
  } by {
    lost_is_as_alone(deletion, before, whole, phrase, best, same, at)
  }

  prove every same: Draft {
    every best: Division {
      if lexicon.explains(phrase.source, best, whole.rank())
          and same.converts(lexicon, phrase.source, best) {
        agree(same, at - whole.start, after, at)
      }
    }
  } by {
    mirrors_without_entry(deletion, whole, phrase, best)
    converts_alike(
      unpruned(lexicon, phrase.source, best),
      same,
      deletion.pruned,
      after,
      0,
      phrase.source.size,
      whole.start,
      at - whole.start,
    )
  }
}

pub proof fn drafts_agree(deletion: Deletion, before: Draft, after: Draft, at: Int) {
  full = deletion.full

  require deletion.is_fair(),
    full.gives(before),
    deletion.pruned.gives(after),
    0 <= at < full.text.size

  claim agree(before, at, after, at)

  if full.best.words.first_where(word => deletion.is_spare(word) and word.start <= at < word.end)
      is some(spare) {
    phrase = full.lexicon.phrases[spare.rank()]
    if deletion.is_idle(spare.rank()) {
      idle_agrees(deletion, before, after, spare, phrase, at)
    } else {
      lost_agrees(deletion, before, after, spare, phrase, at)
    }
  } else {
    stretch_is_mirrored(deletion, at)
    converts_alike(
      full,
      before,
      deletion.pruned,
      after,
      deletion.stretch_start(at),
      deletion.stretch_end(at),
      0,
      at,
    )
  }
}
