// What was said in a track, and where a phrase is in that.

import ./cue_lines { PassageWord }
import ./extents { Extents, is_extent }
import ./passages { Passage }
import ./phrases { Phrase, is_at }
import ./terms { Term, find_terms }
import ./times { Millis }

pub type Transcript {
  pub readonly passages: List<Passage>,
  terms: List<List<Term>>,  // Those of each passage's text.
}
  claim @terms.size == @passages.size
  claim every at, passage in @passages { @terms[at] == find_terms(passage.text) }

// A place where a phrase was said. It borrows its speaker and words from the transcript.
pub type Hit {
  pub readonly passage: Size,  // Which of the transcript's passages it's in, counting from 0.
  pub readonly speaker: Str?,
  pub readonly first_word: Size,      // Where its words begin among the passage's.
  pub readonly words: [PassageWord],  // Those that it touches.
  pub readonly start: Millis,         // Their earliest start.
  pub readonly end: Millis,           // Their latest end.
  first_term: Size,                   // Where it begins among the passage's terms.
}

// Whether a hit has the speaker, the words and the times of `count` terms of a passage.
spec fn Hit.is_made_from(self, passage: Passage, terms: [Term], count: Int) -> Bool {
  last_word = @first_word + @words.size - 1
  0 < count <= terms.size - @first_term
    and @speaker == passage.speaker()
    and passage.has_byte_in(@first_word, terms[@first_term].start)
    and passage.has_byte_in(last_word, terms[@first_term + count - 1].end - 1)
    and is_extent(@start, @end, passage.words, @first_word, last_word)
    and @words == passage.words[@first_word..=last_word]
}

spec fn Transcript.is_hit(self, hit: Hit, sought: [Term]) -> Bool {
  hit.passage < @passages.size
    and is_at(sought, @terms[hit.passage], hit.first_term)
    and hit.is_made_from(@passages[hit.passage], @terms[hit.passage], sought.size)
}

spec fn are_in_order(hits: [Hit]) -> Bool {
  every a in 0..hits.size {
    every b in a + 1..hits.size {
      (hits[a].passage, hits[a].first_term) < (hits[b].passage, hits[b].first_term)
    }
  }
}

pub fn Transcript.new(take passages: List<Passage>) -> Transcript {
  claim identical(result.passages, passages)

  terms = passages.map(passage => find_terms(passage.text))
  Transcript { passages, terms }
}

// Returns each place where a passage has the phrase's terms, in order, even if they overlap. Case
// is ignored, and so is all that's between the terms.
pub fn Transcript.search(self, phrase: Str) -> List<Hit> {
  from self

  spec sought = find_terms(phrase)

  // Each hit is a place where the phrase is, so a phrase with no terms has none.
  claim every hit in result { @is_hit(hit, sought) }

  // Each such place has a hit.
  claim every position, terms in @terms {
    every at in 0..terms.size {
      if not sought.is_empty() and is_at(sought, terms, at) {
        any hit in result { hit.passage == position and hit.first_term == at }
      }
    }
  }

  // Hits are in the transcript's order, and none comes twice.
  claim are_in_order(result)

  claim terminates

  wanted = Phrase.of(find_terms(phrase)) else return []
  var hits = List<Hit>()
  for position, passage in @passages {
    invariant are_in_order(hits) and every hit in hits { hit.passage < position }

    terms = @terms[position]
    var extents = Extents(passage.words)
    for at in wanted.find_in(terms) {
      first = passage.word_at(terms[at].start)
      last = passage.word_at(terms[at + wanted.terms.size - 1].end - 1)
      extent = extents.measure(first, last)
      hits.push(Hit {
        passage: position,
        speaker: passage.speaker(),
        first_word: first,
        words: passage.words[first..=last],
        start: extent.start,
        end: extent.end,
        first_term: at,
      })
    }
  }

  hits
}
