// Finds each place where one list of terms is in another. This is Knuth, Morris and Pratt's search,
// which takes linear time even if the places overlap.

import ./terms { Term }

pub type Phrase {
  pub readonly terms: List<Term>,

  // How much of the phrase is still matched, once a match of `terms[..=at]` is given up.
  fallbacks: List<Size>,
}

// A phrase with no terms is nowhere, so there's nothing to look for.
pub fn Phrase.of(take terms: List<Term>) -> Phrase? {
  if terms.is_empty() { return none }

  var fallbacks: List<Size> = [0]
  for at in 1..terms.size {
    fallbacks.push(advance(terms, fallbacks, fallbacks[at - 1], terms, at))
  }

  Phrase { terms, fallbacks }
}

// Returns each position in `text` where the phrase begins, in order.
pub fn Phrase.find_in(self, text: [Term]) -> List<Size> {
  var found = List<Size>(), matched: Size = 0
  for at in 0..text.size {
    matched = advance(@terms, @fallbacks, matched, text, at)
    if matched == @terms.size { found.push(at + 1 - matched) }
  }

  found
}

// Given how much of the phrase ends in front of `text[at]`, returns how much ends with it.
fn advance(phrase: [Term], fallbacks: [Size], matched: Size, text: [Term], at: Size) -> Size {
  var size = matched
  while size == phrase.size or phrase[size].key != text[at].key {
    if size == 0 { return 0 }
    size = fallbacks[size - 1]
  }

  size + 1
}
