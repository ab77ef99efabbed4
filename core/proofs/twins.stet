// Shows that a stretch of text is divided and converted alike in two settings, if the words that
// contend for it in each are also there in the other. The settings may have different tables, and
// different text around the stretch.

import ../division { Division, Word, is_covered, leads_to, words_ascend }
import ../draft { Draft, offers }
import ../lexicon { Lexicon }

// A divided text. `origins` numbers the phrases in a way that both settings share.
pub spec data Setting { lexicon: Lexicon, text: List<Char>, best: Division, origins: List<Int> }

pub spec fn Setting.is_sound(self) -> Bool {
  @best.is_explained(@text.size)
    and @best.breaks_ties()
    and (every word in @best.words { @lexicon.allows(@text, word) })
    and @origins.size == @lexicon.phrases.size
    and every later, origin in @origins {
      origin >= 0 and every earlier in @origins[..later] { earlier < origin }
    }
}

pub spec fn Setting.origin(self, word: Word) -> Int { @origins.get(word.rank()) else -1 }

// Whether no word reaches across this place.
pub spec fn Setting.is_cut(self, at: Int) -> Bool {
  0 <= at <= @text.size and every word in @best.words { word.end <= at or at <= word.start }
}

// Whether the chosen division has a break here.
pub spec fn Setting.breaks_at(self, at: Int) -> Bool {
  (at == 0 or any word in @best.chosen { word.end == at })
    and (at == @text.size or any word in @best.chosen { word.start == at })
}

// Whether `twin` weighs and converts as `word` does, `shift` places on, and is listed no later.
pub spec fn is_twin(one: Setting, word: Word, other: Setting, twin: Word, shift: Int) -> Bool {
  twin.start == word.start + shift
    and twin.end == word.end + shift
    and twin.weight == word.weight
    and other.origin(twin) <= one.origin(word)
    and every at in word.start..word.end {
      other.lexicon.forms(other.text, twin, at + shift) == one.lexicon.forms(one.text, word, at)
    }
}

// Whether the stretch lies between two cuts, and each of its contenders has a twin.
pub spec fn has_twins(one: Setting, other: Setting, from: Int, to: Int, shift: Int) -> Bool {
  one.is_sound()
    and from <= to
    and one.is_cut(from)
    and one.is_cut(to)
    and every word in one.best.contenders {
      if from <= word.start < to {
        any twin in other.best.words { is_twin(one, word, other, twin, shift) }
      }
    }
}

pub spec fn mirrors(one: Setting, other: Setting, from: Int, to: Int, shift: Int) -> Bool {
  has_twins(one, other, from, to, shift) and has_twins(other, one, from + shift, to + shift, -shift)
}

pub proof fn cut_is_break(setting: Setting, at: Int) {
  require setting.is_sound(), setting.is_cut(at)
  claim setting.breaks_at(at)

  if at > 0 { is_covered(setting.best.chosen, setting.text.size, at - 1) }
  if at < setting.text.size { is_covered(setting.best.chosen, setting.text.size, at) }
}

// The most that the words from `from` to the cut at `to` can weigh.
spec fn Setting.gain(self, from: Int, to: Int) -> Int {
  (@best.totals.get(from) else 0) - (@best.totals.get(to) else 0)
}

// By following the twins of the contenders, the other setting gains at least as much.
proof fn gains_as_much(one: Setting, other: Setting, from: Int, to: Int, shift: Int, at: Int) {
  require has_twins(one, other, from, to, shift), other.is_sound(), from <= at <= to
  require at == to or any word in one.best.contenders { word.start == at }
  decreases to - at
  claim one.gain(at, to) <= other.gain(at + shift, to + shift)

  if at < to and one.best.contenders.first_where(each => each.start == at) is some(word) {
    gains_as_much(one, other, from, to, shift, word.end)
  }
}

// So the gains are equal, and a contender's twin is a contender too.
proof fn twin_contends(
  one: Setting,
  other: Setting,
  from: Int,
  to: Int,
  shift: Int,
  word: Word,
  twin: Word,
) {
  require mirrors(one, other, from, to, shift),
    one.best.contenders.has(word),
    from <= word.start < to
  require other.best.words.has(twin), is_twin(one, word, other, twin, shift)
  decreases word.start
  claim other.best.contenders.has(twin)
  claim one.gain(word.end, to) == other.gain(twin.end, to + shift)

  prove leads_to(other.best.contenders, twin.start)
      and other.gain(twin.start, to + shift) <= one.gain(word.start, to) by {
    if word.start == from {
      cut_is_break(other, from + shift)
      gains_as_much(other, one, from + shift, to + shift, -shift, from + shift)
    } else {
      if one.best.contenders.first_where(each => each.end == word.start) is some(before) {
        if other.best.words.first_where(each => is_twin(one, before, other, each, shift))
            is some(its_twin) {
          twin_contends(one, other, from, to, shift, before, its_twin)
        }
      }
    }
  }

  gains_as_much(one, other, from, to, shift, word.end)
}

pub proof fn has_contending_twin(
  one: Setting,
  other: Setting,
  from: Int,
  to: Int,
  shift: Int,
  word: Word,
) {
  require mirrors(one, other, from, to, shift),
    one.best.contenders.has(word),
    from <= word.start < to
  claim any twin in other.best.contenders { is_twin(one, word, other, twin, shift) }

  if other.best.words.first_where(each => is_twin(one, word, other, each, shift)) is some(twin) {
    twin_contends(one, other, from, to, shift, word, twin)
  }
}

// Both break ties the same way, so two chosen words that start together are twins.
proof fn chosen_alike(
  one: Setting,
  other: Setting,
  from: Int,
  to: Int,
  shift: Int,
  word: Word,
  rival: Word,
) {
  require mirrors(one, other, from, to, shift), from <= word.start < to
  require one.best.chosen.has(word), other.best.chosen.has(rival), rival.start == word.start + shift
  claim is_twin(one, word, other, rival, shift)

  has_contending_twin(one, other, from, to, shift, word)
  has_contending_twin(other, one, from + shift, to + shift, -shift, rival)
  if other.best.contenders.first_where(each => is_twin(one, word, other, each, shift))
      is some(twin) {
    if one.best.contenders.first_where(each => is_twin(other, rival, one, each, -shift))
        is some(back) {
      prove twin.end == rival.end and back.end == word.end
      prove other.origin(rival) <= other.origin(twin) and one.origin(word) <= one.origin(back)
      prove twin.rank() == rival.rank()
      prove twin == rival
    }
  }
}

pub proof fn has_chosen_twin(
  one: Setting,
  other: Setting,
  from: Int,
  to: Int,
  shift: Int,
  index: Int,
) {
  require mirrors(one, other, from, to, shift)
  require 0 <= index < one.best.chosen.size, from <= one.best.chosen[index].start < to
  decreases index
  claim any twin in other.best.chosen { is_twin(one, one.best.chosen[index], other, twin, shift) }

  word = one.best.chosen[index]
  if word.start == from {
    cut_is_break(other, from + shift)
  } else {
    has_chosen_twin(one, other, from, to, shift, index - 1)
  }

  if other.best.chosen.first_where(each => each.start == word.start + shift) is some(rival) {
    chosen_alike(one, other, from, to, shift, word, rival)
  }
}

// Whether the draft has this form of the character, either as its conversion or in its mark.
pub spec fn lists(draft: Draft, at: Int, form: Char) -> Bool {
  draft.chars.get(at) == form
    or any mark in draft.marks { mark.source_at == at and mark.choices.has(form) }
}

// Whether two drafts convert a character alike, and have the same doubts about it.
pub spec fn agree(one: Draft, at: Int, other: Draft, other_at: Int) -> Bool {
  one.chars.get(at) == other.chars.get(other_at)
    and every form: Char { lists(one, at, form) == lists(other, other_at, form) }
}

pub spec fn Setting.gives(self, draft: Draft) -> Bool { draft.converts(@lexicon, @text, @best) }

pub proof fn lists_what_is_offered(setting: Setting, draft: Draft, at: Int) {
  require setting.is_sound(), setting.gives(draft), 0 <= at < setting.text.size
  claim every form: Char {
    lists(draft, at, form)
      == offers(setting.lexicon, setting.text, setting.best.contenders, at, form)
  }

  is_covered(setting.best.chosen, setting.text.size, at)
}

proof fn offers_as_much(one: Setting, other: Setting, from: Int, to: Int, shift: Int, at: Int) {
  require mirrors(one, other, from, to, shift), from <= at < to
  claim every form: Char {
    if offers(one.lexicon, one.text, one.best.contenders, at, form) {
      offers(other.lexicon, other.text, other.best.contenders, at + shift, form)
    }
  } by {
    if one.best.contenders.first_where(
      each => each.start <= at < each.end and one.lexicon.forms(one.text, each, at).has(form)
    ) is some(word) {
      has_contending_twin(one, other, from, to, shift, word)
    }
  }
}

pub proof fn converts_alike(
  one: Setting,
  draft: Draft,
  other: Setting,
  other_draft: Draft,
  from: Int,
  to: Int,
  shift: Int,
  at: Int,
) {
  require mirrors(one, other, from, to, shift),
    from <= at < to,
    one.gives(draft),
    other.gives(other_draft)
  claim agree(draft, at, other_draft, at + shift)

  is_covered(one.best.chosen, one.text.size, at)
  prove draft.chars.get(at) == other_draft.chars.get(at + shift) by {
    if one.best.chosen.find_where(word => word.start <= at < word.end) is some(index) {
      has_chosen_twin(one, other, from, to, shift, index)
    }
  }

  offers_as_much(one, other, from, to, shift, at)
  offers_as_much(other, one, from + shift, to + shift, -shift, at + shift)
  lists_what_is_offered(one, draft, at)
  lists_what_is_offered(other, other_draft, at + shift)
}
