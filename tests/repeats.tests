// The lines that a cue repeats from the one before, which a transcript leaves out.

import ./helpers { cue, rolling_track, said, said_in, times, track_by_seconds, track_of }

test "rolling captions give each word once, with no warning" {
  track = rolling_track()
  expect said(track.transcript()) == ["?|the second law of heat says"]
  expect times(track.transcript()) == [(0, 8000)] and track.warnings.is_empty()
}

test "repeats can be kept" {
  expect said(rolling_track().transcript(:kept))
    == ["?|the second the second the second law of heat law of heat law of heat says"]
}

fn after_go(start: Int, end: Int, lines: Str) -> List<Text> {
  said(track_of([cue(1000, 2000, "Go"), cue(start, end, lines)]).transcript())
}

test after_go {
  2100, 3000, "Go / on"               => ["?|Go on"]
  2101, 3000, "Go / on"               => ["?|Go Go on"]
  2000, 3000, "Go"                    => ["?|Go Go"]
  2000, 2100, "Go"                    => ["?|Go Go"]
  2000, 2099, "Go"                    => ["?|Go"]
  1000, 2000, "Go"                    => ["?|Go"]
  1999, 3000, "Go"                    => ["?|Go"]
  2000, 3000, "Go / &nbsp; / <v Ann>" => ["?|Go Go"]
}

test said_in {
  ["ANN: Go", "BO: Go / on"]                         => ["ANN|Go", "BO|Go on"]
  ["ANN: Go", "Go / on"]                             => ["ANN|Go on"]
  ["Go", "ANN: Go / on"]                             => ["?|Go", "ANN|on"]
  ["a / b / a / b", "a / b / a / b / c"]             => ["?|a b a b c"]
  ["a / b / a / b", "a / b / a / b"]                 => ["?|a b a b a b"]
  ["a / b", "a / c"]                                 => ["?|a b a c"]
  ["a b", "b / c"]                                   => ["?|a b b c"]
  ["a", "", "a / b"]                                 => ["?|a a b"]
  ["a<br><br>b", "<i>b</i><br>c"]                    => ["?|a b c"]
  ["a \t b<00:01.500>c", "&nbsp;a bc<rt>d</rt> / e"] => ["?|a bc e"]
  ["now here", "nowhere / a"]                        => ["?|now here nowhere a"]
  ["Go", "go / on"]                                  => ["?|Go go on"]
  ["ANN: / BO: a", "ANN: / BO: a / b"]               => ["BO|a b"]
}

test "a repeat begins no passage, though it has a name or a change mark" {
  transcript = track_by_seconds([
    ">> ANN: one",
    ">> ANN: one / two",
    ">> ANN: one / two / >> three",
    "two / >> three / four",
    ">> three / four / five",
  ]).transcript()

  expect said(transcript) == ["ANN|one two", "?|>> three four five"]
  expect times(transcript) == [(1000, 3000), (3000, 6000)]
}

test "a cue is compared with the one before it in the track, and not in the file" {
  expect said(track_of([cue(2000, 3000, "a / b"), cue(1000, 2000, "a")]).transcript()) == ["?|a b"]

  skipping = track_of([cue(1000, 2000, "ANN: a"), cue(9000, 0, "x"), cue(2000, 3000, "a / b")])
  expect said(skipping.transcript()) == ["ANN|a", "?|b"]
}

test "a phrase is found across a repeat with a direction mark, but not across a change of speaker" {
  track = track_by_seconds(["&lrm;ANN: one", "&lrm;ANN: one / two", "two / >>3 more"])
  transcript = track.transcript()
  expect said(transcript) == ["ANN|one two", "?|>>3 more"] and track.warnings.is_empty()
  expect times(transcript) == [(1000, 3000), (3000, 4000)]

  hits = transcript.search("one two")
  expect hits.size == 1 and hits[0].words.map(word => word.line) == [3, 6]
  expect transcript.search("two 3").is_empty()
}
