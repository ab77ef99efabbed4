// Finds phrases that can be deleted without changing how any text is converted, marked or settled.
//
// It isn't enough that a phrase converts as it would without its entry. 回头 does, but it also
// keeps 头发 out of 回头发现, and it may keep a regional term out of its middle.

part proofs/redundancy

import ./conversion
import ./decisions { Decisions }
import ./division { Word }
import ./draft { Draft }
import ./entries { Phrase }
import ./lexicon { Lexicon, names_are_words }
import ./overlaps { Overlaps }
import ./quotation { Style }
import ./reasons {
  Redundancy, comes_from, feeds_no_term, is_steady, feeds_term, holds_name, is_needless,
  is_never_chosen, is_outweighed, is_reason, lets_terms_in, restates,
}
import ./trie { runs_into }
import ./vocabulary { Vocabulary }

// `index` is the phrase's position in the table, from 0.
pub data RedundantPhrase { index: Size, phrase: Phrase, reason: Redundancy }

pub RedundantPhrase is Shown {
  fn text(self) -> Text { "\"{@phrase}\" {@reason.explanation}" }
}

// Whether these overlaps miss nothing, and bear out the reason for each phrase that was found.
pub spec fn justifies(
  overlaps: Overlaps,
  lexicon: Lexicon,
  vocabulary: Vocabulary,
  decisions: Decisions,
  found: [RedundantPhrase],
) -> Bool {
  overlaps.is_complete(lexicon.phrases) and every each in found {
    is_reason(each.reason, lexicon, vocabulary, decisions, overlaps, each.index)
  }
}

pub spec fn are_in_order(found: [RedundantPhrase]) -> Bool {
  every later, each in found {
    every earlier in found[..later] { earlier.index < each.index }
  }
}

pub fn redundant_phrases(
  lexicon: Lexicon,
  vocabulary: Vocabulary,
  decisions: Decisions,
) -> List<RedundantPhrase> {
  claim are_in_order(result)
  claim every found in result { lexicon.phrases.get(found.index) == found.phrase }
  claim every index in 0..lexicon.phrases.size {
    if is_never_chosen(lexicon, index) {
      any found in result { found.index == index }
    }
  }

  claim any overlaps: Overlaps { justifies(overlaps, lexicon, vocabulary, decisions, result) }

  overlaps = Overlaps(lexicon)
  has_no_effect = without_effect(lexicon, vocabulary, decisions, overlaps)
  var found = List<RedundantPhrase>()
  for index, phrase in lexicon.phrases {
    invariant are_in_order(found) and every each in found { each.index < index }
    invariant every each in found {
      lexicon.phrases.get(each.index) == each.phrase
        and is_reason(each.reason, lexicon, vocabulary, decisions, overlaps, each.index)
    }

    if why_never_chosen(lexicon, index) is some(reason) {
      found.push(RedundantPhrase { index, phrase, reason })
    } else if has_no_effect[index] {
      found.push(RedundantPhrase { index, phrase, reason: :no_effect })
    }
  }

  found
}

pub fn boundary_phrases(
  lexicon: Lexicon,
  vocabulary: Vocabulary,
  decisions: Decisions,
  style: Style?,
) -> List<Phrase> {
  redundant = Set.of(redundant_phrases(lexicon, vocabulary, decisions).map(each => each.index))
  var found = List<Phrase>()
  for index, phrase in lexicon.phrases {
    if redundant.has(index) { continue }

    // The user may delete any of the redundant entries too. Those with this conversion could stand
    // in for the phrase, and the others could take its place, so it's tried with them and without.
    text = phrase.source
    inside = lexicon.phrase_finder.occurrences(text).map(each => each.key)
    deleted = inside.filter(other => other == index or redundant.has(other))
    alike = deleted.filter(other => lexicon.phrases[other].target == phrase.target)
    if is_same_without(lexicon, vocabulary, decisions, text, deleted, style)
        and (alike == deleted
          or is_same_without(lexicon, vocabulary, decisions, text, alike, style)) {
      found.push(phrase)
    }
  }

  found
}

// Whatever beats a phrase in its own characters is also there in any text that has those, so this
// only has to divide the phrase itself.
fn why_never_chosen(lexicon: Lexicon, index: Size) -> Redundancy? {
  proved require index < lexicon.phrases.size
  claim result != :no_effect and (result is not none) == is_never_chosen(lexicon, index)
  claim if result == :holds_name { holds_name(lexicon, lexicon.phrases[index]) }
  claim if result == :outweighed { is_outweighed(lexicon, lexicon.phrases[index]) }
  claim if result == :repeated { lexicon.phrases[..index].has(lexicon.phrases[index]) }

  phrase = lexicon.phrases[index]
  best = lexicon.divide(phrase.source)
  if best.chosen.any(word => word.kind is :protected) { return :holds_name }

  proof names_are_words(lexicon, phrase.source, best.chosen)
  spec whole = Word {
    start: 0,
    end: phrase.source.size,
    weight: phrase.weight,
    kind: :phrase(index),
  }

  prove lexicon.is_division(phrase.source, [whole])
  contenders = best.contenders
  if not contenders.any(word => word.kind == :phrase(index)) { return :outweighed }

  prove every other, earlier in lexicon.phrases[..index] {
    if earlier == phrase { contenders.has(Word { ..whole, kind: :phrase(other) }) }
  }

  is_repeat = contenders.any(word => {
    word.kind is :phrase(other) and other < index and lexicon.phrases[other] == phrase
  })

  if is_repeat { :repeated } else { none }
}

// Says of each phrase whether it's known to have no effect, for one of two reasons:
// - It's idle: all of its group only restate the character table, so how they divide a text can't
//   matter.
// - It's aloof: nothing crosses it, so it's always divided as it is on its own, and there it isn't
//   needed.
//
// Phrases that are never chosen still count as neighbors here. The user may keep one of those, and
// it could be chosen once another has gone.
fn without_effect(
  lexicon: Lexicon,
  vocabulary: Vocabulary,
  decisions: Decisions,
  overlaps: Overlaps,
) -> List<Bool> {
  proved require overlaps.is_complete(lexicon.phrases)
  claim result.size == lexicon.phrases.size
  claim every index, has_no_effect in result {
    if has_no_effect {
      is_reason(:no_effect, lexicon, vocabulary, decisions, overlaps, index)
    }
  }

  blocks_term = may_block_term(lexicon.phrases, vocabulary)
  feeding = feeding_pairs(vocabulary, decisions)
  var group_matters = List.filled(lexicon.phrases.size, false)
  for index, phrase in lexicon.phrases {
    invariant every done, each in lexicon.phrases[..index] {
      group_matters[overlaps.groups[done]] or (restates(lexicon, each) and not blocks_term[done])
    }

    if blocks_term[index] or not restates_characters(lexicon, phrase) {
      group_matters[overlaps.groups[index]] = true
    }
  }

  List.filled_by(lexicon.phrases.size, index => {
    if not group_matters[overlaps.groups[index]] { return true }
    phrase = lexicon.phrases[index]
    is_apart = not overlaps.is_crossed[index]
      and not blocks_term[index]
      and not may_feed_term(lexicon, phrase, feeding)
    is_aloof = is_apart and is_same_without(lexicon, vocabulary, decisions, phrase.source, [index])
    prove if is_aloof { is_steady(lexicon, vocabulary, decisions, phrase) } by {
      stays_steady(lexicon, vocabulary, decisions, phrase, index, feeding)
    }

    is_aloof
  })
}

// Whether each character of the phrase has just one choice on its own, which is the phrase's.
fn restates_characters(lexicon: Lexicon, phrase: Phrase) -> Bool {
  claim result == restates(lexicon, phrase)

  for at, char in phrase.target {
    alone = Word { start: at, end: at + 1, weight: 0, kind: :character }
    if lexicon.choices(phrase.source, alone, at).any(choice => choice != char) { return false }
  }

  true
}

// Whether a text gets the same characters and guesses without the phrases that have these indexes,
// both before the decisions and the vocabulary and after them. A style matters only to a phrase
// that keeps a term out, since even a term that's replaced with itself keeps its quotation marks.
fn is_same_without(
  lexicon: Lexicon,
  vocabulary: Vocabulary,
  decisions: Decisions,
  text: [Char],
  deleted: [Size],
  style: Style? = none,
) -> Bool {
  claim if result and deleted is [index] { is_needless(lexicon, text, index) }

  full = lexicon.divide(text)
  pruned = lexicon.divide_without(text, deleted)
  draft = Draft(lexicon, text, full)
  if draft != Draft(lexicon, text, pruned) { return false }

  matches = decisions.matches(text)
  one = conversion.complete(draft, full, lexicon, vocabulary, matches, style)
  other = conversion.complete(draft, pruned, lexicon, vocabulary, matches, style)
  one.looks_like(other)
}

// Returns the pairs of an input character and a form that a decision gives it and a term holds.
fn feeding_pairs(vocabulary: Vocabulary, decisions: Decisions) -> Set<(Char, Char)> {
  claim has_feeding_pairs(result, vocabulary, decisions)

  in_terms = Set.of(vocabulary.terms.flat_map(term => term.source))
  var pairs = Set<(Char, Char)>()
  for index, decision in decisions.all {
    invariant every each in decisions.all[..index] {
      if each.passage.part is [char] and each.choice is [form] and in_terms.has(form) {
        pairs.has((char, form))
      }
    }

    if decision.passage.part is [char] and decision.choice is [form] and in_terms.has(form) {
      pairs.add((char, form))
    }
  }

  pairs
}

// Whether one of these pairs could change a guess in the phrase. A term might then begin or end
// inside it, though none does in its own conversion.
fn may_feed_term(lexicon: Lexicon, phrase: Phrase, feeding: Set<(Char, Char)>) -> Bool {
  claim result or feeding.is_empty() or any alone: Draft {
    comes_from(alone, lexicon, phrase.source, none) and avoids(alone, phrase, feeding)
  }

  if feeding.is_empty() { return false }
  alone = Draft(lexicon, phrase.source, lexicon.divide(phrase.source))
  alone.marks.any(mark => mark.choices.any(form => {
    form != phrase.target[mark.source_at] and feeding.has((phrase.source[mark.source_at], form))
  }))
}

// Says of each phrase whether a term could begin or end inside its conversion. A term has to be
// whole words, so the phrase would keep it out.
fn may_block_term(phrases: [Phrase], vocabulary: Vocabulary) -> List<Bool> {
  claim result.size == phrases.size
  claim every index, phrase in phrases { result[index] or lets_terms_in(vocabulary, phrase.target) }

  var heads = Set<List<Char>>(), tails = Set<List<Char>>()
  for index, term in vocabulary.terms {
    invariant every each in vocabulary.terms[..index] {
      has_cuts(heads, tails, each.source, each.source.size)
    }

    for cut in 1..term.source.size {
      invariant every each in vocabulary.terms[..index] {
        has_cuts(heads, tails, each.source, each.source.size)
      }

      invariant has_cuts(heads, tails, term.source, cut)

      heads.add(term.source[..cut])
      tails.add(term.source[cut..])
    }
  }

  phrases.map(phrase => cuts_term(phrase.target, vocabulary, heads, tails))
}

fn cuts_term(
  target: [Char],
  vocabulary: Vocabulary,
  heads: Set<List<Char>>,
  tails: Set<List<Char>>,
) -> Bool {
  proved require every term in vocabulary.terms {
    has_cuts(heads, tails, term.source, term.source.size)
  }

  claim result or lets_terms_in(vocabulary, target)

  for cut in 1..target.size {
    invariant every done in 1..cut {
      not heads.has(target[done..]) and not tails.has(target[..done])
    }

    if heads.has(target[cut..]) or tails.has(target[..cut]) { return true }
  }

  prove every term in vocabulary.terms {
    every count in 0..target.size {
      not runs_into(target, term.source, count) and not runs_into(term.source, target, count)
    }
  }

  vocabulary.finder.occurrences(target).any(term => term.end - term.start < target.size)
}

spec fn has_cuts(heads: Set<List<Char>>, tails: Set<List<Char>>, source: [Char], end: Int) -> Bool {
  every cut in 1..min(end, source.size) { heads.has(source[..cut]) and tails.has(source[cut..]) }
}
