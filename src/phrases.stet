// Finds each place where one list of terms is in another. This is Knuth, Morris and Pratt's search,
// which takes linear time even if the places overlap.

import ./terms { Term }

pub type Phrase {
  pub readonly terms: List<Term>,

  // How much of the phrase is still matched, once a match of `terms[..=at]` is given up.
  fallbacks: List<Size>,
}
  claim 0 < @terms.size == @fallbacks.size and are_fallbacks(@terms, @fallbacks)

// Whether `text` has the phrase's terms, one after another, from `first` on.
pub spec fn is_at(phrase: [Term], text: [Term], first: Int) -> Bool {
  0 <= first <= text.size - phrase.size
    and every at in 0..phrase.size { text[first + at].key == phrase[at].key }
}

// Whether the first `size` terms of the phrase are directly in front of `end`.
spec fn ends_at(phrase: [Term], size: Int, text: [Term], end: Int) -> Bool {
  0 <= size <= phrase.size
    and size <= end <= text.size
    and every at in 0..size { text[end - size + at].key == phrase[at].key }
}

spec fn are_fallbacks(phrase: [Term], fallbacks: [Size]) -> Bool {
  every at, size in fallbacks {
    size <= at
      and ends_at(phrase, size, phrase, at + 1)
      and every longer in size + 1..=at { not ends_at(phrase, longer, phrase, at + 1) }
  }
}

// A phrase with no terms is nowhere, so there's nothing to look for.
pub fn Phrase.of(take terms: List<Term>) -> Phrase? {
  claim if result is some(phrase) { phrase.terms == terms } else { terms.is_empty() }

  if terms.is_empty() { return none }

  var fallbacks: List<Size> = [0]
  for at in 1..terms.size {
    fallbacks.push(advance(terms, fallbacks, fallbacks[at - 1], terms, at))
  }

  Phrase { terms, fallbacks }
}

// Returns each position in `text` where the phrase begins, in order.
pub fn Phrase.find_in(self, text: [Term]) -> List<Size> {
  claim every first in result { is_at(@terms, text, first) }
  claim every first in 0..text.size {
    if is_at(@terms, text, first) { result.has(first) }
  }

  claim every a in 0..result.size {
    every b in a + 1..result.size { result[a] < result[b] }
  }

  var found = List<Size>(), matched: Size = 0
  for at in 0..text.size {
    invariant every longer in matched + 1..=at { not ends_at(@terms, longer, text, at) }
    invariant every first in found { first + @terms.size <= at and is_at(@terms, text, first) }
    invariant every first in 0..=at - @terms.size {
      if is_at(@terms, text, first) { found.has(first) }
    }

    matched = advance(@terms, @fallbacks, matched, text, at)
    if matched == @terms.size { found.push(at + 1 - matched) }
  }

  found
}

// Given how much of the phrase ends in front of `text[at]`, returns how much ends with it.
fn advance(phrase: [Term], fallbacks: [Size], matched: Size, text: [Term], at: Size) -> Size {
  proved require 0 < phrase.size and matched <= fallbacks.size and at < text.size
  proved require are_fallbacks(phrase, fallbacks) and ends_at(phrase, matched, text, at)

  claim result <= matched + 1 and ends_at(phrase, result, text, at + 1)
  claim every longer in result + 1..=phrase.size {
    if ends_at(phrase, longer, text, at + 1) {
      longer > matched + 1 and ends_at(phrase, longer - 1, text, at)
    }
  }

  prove every size in 1..=phrase.size {
    ends_at(phrase, size, text, at + 1)
      == (ends_at(phrase, size - 1, text, at) and text[at].key == phrase[size - 1].key)
  }

  // Each fallback is shorter than the last, so the size is down to 0 by the last pass. Counting the
  // passes shows that the loop ends even to `stet add`, which doesn't use the claims.
  var size = matched
  for passes in 0..matched + 1 {
    // This much of the phrase is still matched.
    invariant size <= matched - passes and ends_at(phrase, size, text, at)

    // The fallbacks pass over no longer match that `text[at]` would continue.
    invariant every longer in size + 2..=matched + 1 { not ends_at(phrase, longer, text, at + 1) }

    if size < phrase.size and phrase[size].key == text[at].key { break }
    if size == 0 { return 0 }
    prove every shorter in 0..size {
      ends_at(phrase, shorter, text, at) == ends_at(phrase, shorter, phrase, size)
    }

    size = fallbacks[size - 1]
  }

  size + 1
}
