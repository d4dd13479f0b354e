// What was said in a track, and where a phrase is in that.

import ./cue_lines { PassageWord }
import ./extents { Extents }
import ./passages { Passage }
import ./phrases { Phrase }
import ./terms { Term, find_terms }
import ./times { Millis }

pub type Transcript {
  pub readonly passages: List<Passage>,
  terms: List<List<Term>>,  // Those of each passage's text.
}

// A place where a phrase was said. It borrows its speaker and words from the transcript.
pub type Hit {
  pub readonly passage: Size,  // Which of the transcript's passages it's in, counting from 0.
  pub readonly speaker: Str?,
  pub readonly first_word: Size,      // Where its words begin among the passage's.
  pub readonly words: [PassageWord],  // Those that it touches.
  pub readonly start: Millis,         // Their earliest start.
  pub readonly end: Millis,           // Their latest end.
}

pub fn Transcript.new(take passages: List<Passage>) -> Transcript {
  terms = passages.map(passage => find_terms(passage.text))
  Transcript { passages, terms }
}

// Returns each place where a passage has the phrase's terms, in order, even if they overlap. Case
// is ignored, and so is all that's between the terms.
pub fn Transcript.search(self, phrase: Str) -> List<Hit> {
  from self

  wanted = Phrase.of(find_terms(phrase)) else return []
  var hits = List<Hit>()
  for position, passage in @passages {
    terms = @terms[position]
    var extents = Extents(passage.words)
    for at in wanted.find_in(terms) {
      first = passage.word_at(terms[at].start)
      last = passage.word_at(terms[at + wanted.terms.size - 1].end - 1)
      extent = extents.measure(first, last)
      hits.push(Hit {
        passage: position,
        speaker: passage.speaker(),
        first_word: first,
        words: passage.words[first..=last],
        start: extent.start,
        end: extent.end,
      })
    }
  }

  hits
}
