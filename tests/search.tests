// Finding phrases in a transcript.

import timedtext { Millis, Transcript, format_time }
import ./helpers { cue, rolling_track, track_of }

// Each hit's words, with a bar between them, and its times.
fn found(transcript: Transcript, phrase: Str) -> List<(Text, Int, Int)> {
  transcript.search(phrase).map(hit => {
    (hit.words.map(word => word.text).join("|"), Int(hit.start), Int(hit.end))
  })
}

test "in rolling captions, a phrase is found once, across cues and at the time when it's said" {
  track = rolling_track()
  transcript = track.transcript()
  expect found(transcript, "second law") == [("second|law", 1000, 4000)]
  expect transcript.search("second law")[0].words.map(word => word.line)
    == [track.cues[0].line, track.cues[2].line]
  expect found(transcript, "heat") == [("heat", 5000, 5990)]
  expect track.transcript(:kept).search("heat").size == 3
}

test "a hit stays within one passage, and says which that is and who speaks it" {
  transcript = track_of([
    cue(1000, 2000, "ANN: We begin"),
    cue(4999, 6000, "with heat."),
    cue(9000, 10_000, "Next, work."),
    cue(10_000, 11_000, "- Why? / ANN: Wait."),
  ]).transcript()

  expect found(transcript, "begin with") == [("begin|with", 1000, 6000)]
  expect found(transcript, "heat next") == []
  hits = ["begin with", "why", "wait"].flat_map(phrase => transcript.search(phrase))
  expect hits.map(hit => "{hit.passage} {hit.speaker else "?"} {hit.first_word}")
    == ["0 ANN 1", "2 ? 1", "3 ANN 0"]
}

test "no phrase is found across a skipped cue" {
  skipped = "\n{each("00:0?.000", "-00:02.000")} --> 00:03.000\nBO: no, the third\n"
  track = track_of([cue(1000, 2000, "ANN: the second"), skipped, cue(3000, 4000, "law")])
  expect found(track.transcript(), "second law") == []
}

test "whole terms are compared, whatever their case and whatever is between them" {
  said = each("é", "e\u{301}")
  transcript =
    track_of([cue(1000, 4000, "It’s a well-known <i>Ca</i>f{said}: no, no, NO!")]).transcript()

  expect found(transcript, "it's a WELL KNOWN caf{each("é", "e\u{301}")}")
    == [("It’s|a|well-known|Caf{said}:", 1000, 4000)]
  expect found(transcript, "no no") == [("no,|no,", 1000, 4000), ("no,|NO!", 1000, 4000)]
  for phrase in ["cafe", "know", "?!", ""] { expect found(transcript, phrase) == [] }
}

test "a term may have several words, and a word several terms" {
  transcript = track_of([
    cue(1000, 4000, "en<00:02.000>tro<00:03.000>py"),
    cue(4000, 6000, "<ruby>漢<rt>かん</rt></ruby>字です"),
  ]).transcript()

  expect found(transcript, "entropy") == [("en|tro|py", 1000, 4000)]
  expect found(transcript, "漢字") == [("漢字です", 4000, 6000)]
  expect found(transcript, "tro") == [] and found(transcript, "かん") == []
}

test "a soft hyphen doesn't part a term, and stays in the word" {
  transcript = track_of([cue(1000, 2000, "Die Wärme&shy;lehre ist well-known")]).transcript()
  for phrase in ["Wärmelehre", "Wärme\u{ad}lehre", "\u{ad}Wär\u{ad}melehre\u{ad}"] {
    expect found(transcript, phrase) == [("Wärme\u{ad}lehre", 1000, 2000)]
  }

  expect found(transcript, "lehre") == []
  expect found(transcript, "well known") == [("well-known", 1000, 2000)]
}

test "a hit runs from its earliest start to its latest end" {
  track = track_of([cue(1000, 9000, "big <00:08.000>red"), cue(2000, 3000, "bus")])
  expect found(track.transcript(), "red bus") == [("red|bus", 2000, 9000)]
}

test "a file with no cues has no passages and no hits" {
  transcript = track_of([]).transcript()
  expect transcript.passages.is_empty() and found(transcript, "a") == []
}

// A word, and its terms.
table Token | written: Str | terms: Str {
  plain     | "a"          | "a"
  capital   | "A,"         | "a"
  other     | "b"          | "b"
  longer    | "ab"         | "ab"
  hyphened  | "a-b"        | "a b"
  han       | "字a字"      | "字 a 字"
  bare      | "…"          | ""
}

// Each word has a cue of its own, which may end before the one above, and a timestamp in front.
type Said { token: Token, delay: u8, length: u8, is_after_pause: (Bool, Bool, Bool) }

test "a search gives what a look at each place gives" (said: List<Said>, drawn: List<Token>) {
  var cues = List<Text>(), start = 0
  for next in said {
    start += if next.is_after_pause == (true, true, true) { 9000 } else { 1 }
    stamp = start + next.delay
    cues.push(cue(start, stamp + next.length, "<{format_time(stamp)}>{next.token.written}"))
  }

  // Short phrases are found more often, and those from the text itself always are.
  transcript = track_of(cues).transcript(:kept)
  for tokens in [drawn, drawn.first_items(2).list(), said.last_items(4).map(next => next.token)] {
    phrase = tokens.flat_map(token => token.terms.words().list())
    var expected = List<(Size, Size, Int, Millis, Millis)>(), done = 0
    for position, passage in transcript.passages {
      // Each term, and the word that it's in.
      var terms = List<(Str, Int)>()
      for at in 0..passage.words.size {
        for term in said[done + at].token.terms.words() { terms.push((term, at)) }
      }

      done += passage.words.size
      for at in 0..terms.size {
        here = terms[at..].first_items(phrase.size)
        if phrase.is_empty() or here.map(term => term.0) != phrase { continue }

        words = passage.words[here[0].1..=here[here.size - 1].1]
        earliest = try words.map(word => word.start).min()
        latest = try words.map(word => word.end).max()
        expected.push((position, here[0].1, words.size, earliest, latest))
      }
    }

    hits = transcript.search(tokens.map(token => token.written).join(" "))
    expect hits.map(hit => (hit.passage, hit.first_word, hit.words.size, hit.start, hit.end))
      == expected
  }
}

test "no file or phrase stops a search" (file: Text, phrase: Text) {
  transcript = track_of([cue(0, 1000, file)]).transcript()
  expect transcript.search(phrase).all(hit => not hit.words.is_empty())

  // A passage with any terms is found by its own text.
  for position, passage in transcript.passages {
    hits = transcript.search(passage.text)
    expect hits.is_empty() or hits.count(hit => hit.passage == position) == 1
  }
}
