// Shifting a track to later or earlier times.

import timedtext { Problem, TimeTooLarge, Track, parse }
import ./helpers { cue, problems, raw_cues, rolling_track, said, times, track_of }

const largest = 9223372036854775807

fn lecture() -> Track {
  track_of([cue(1000, 4000, "ANN: the <00:02.500><i>second</i>"), cue(4000, 6000, "law")])
}

fn cue_times(track: Track) -> List<(Int, Int)> {
  track.cues.map(cue => (Int(cue.start), Int(cue.end)))
}

fn words(track: Track) -> List<(Text, Int, Int)> {
  track.cues.flat_map(cue => cue.words()).map(word => (word.text, Int(word.start), Int(word.end)))
}

fn lines_showing(track: Track, time: Int) -> List<Int> {
  track.showing_at(time).map(cue => cue.line)
}

test "a later track has its cues and spans moved, and its raw text as written" {
  later = lecture().shifted(15000)
  expect cue_times(later) == [(16000, 19000), (19000, 21000)]
  expect later.cues.map(cue => cue.line) == [3, 6] and later.warnings.is_empty()
  expect later.cues[0].raw == "ANN: the <00:02.500><i>second</i>"

  span = later.cues[0].turns[0].spans[1]
  expect span.text == "second" and span.style.italic and span.start == 17500 and span.end == 19000
}

test "the lookup and the search go by the new times, and the old track by its own" {
  track = lecture()
  later = track.shifted(15000)
  expect lines_showing(later, 15999) == [] and lines_showing(later, 16000) == [3]
  expect lines_showing(later, 19000) == [6] and lines_showing(later, 21000) == []

  transcript = later.transcript()
  hits = transcript.search("second law")
  expect hits.size == 1 and hits[0].speaker == "ANN"
  expect hits[0].start == 17500 and hits[0].end == 21000
  expect lines_showing(track, 1000) == [3]
}

test "a negative amount makes a track earlier, and shifts that cancel change nothing" {
  track = lecture()
  expect cue_times(track.shifted(-1000)) == [(0, 3000), (3000, 5000)]
  expect track.shifted(0).cues == track.cues
  expect track.shifted(15000).shifted(-15000).cues == track.cues
}

test "a time before zero becomes zero, and a later shift starts from there" {
  earlier = lecture().shifted(-3000)
  expect cue_times(earlier) == [(0, 1000), (1000, 3000)]
  expect words(earlier) == [("the", 0, 0), ("second", 0, 1000), ("law", 1000, 3000)]
  expect said(earlier.transcript()) == ["ANN|the second law"]
  expect times(earlier.transcript()) == [(0, 3000)]
  expect cue_times(earlier.shifted(3000)) == [(3000, 4000), (4000, 6000)]
}

test "a cue is left out if it would start before zero and be over by then" {
  track = track_of([cue(1000, 2000, ""), cue(2000, 2000, "Oh"), cue(2000, 3000, "Hello")])
  expect raw_cues(track.shifted(-2000)) == [(0, 0, "Oh"), (0, 1000, "Hello")]
  expect raw_cues(track.shifted(-1999)) == [(0, 1, ""), (1, 1, "Oh"), (1, 1001, "Hello")]
  expect raw_cues(track.shifted(-2001)) == [(0, 999, "Hello")]
  expect track.shifted(each(-3000, Int.min_value())).cues.is_empty()
}

test "the warnings stay, and a skipped cue still parts the passages" {
  damaged = "00:0?.000 --> 00:05.000\nBO: three"
  track = track_of([
    cue(1000, 3000, "ANN: one"),
    cue(2000, 4000, "two"),
    "\n{damaged}\n",
    cue(5000, 6000, "four"),
  ])

  later = track.shifted(500)
  expect problems(later) == [(6, :overlap(3)), (9, :unreadable_timing(damaged))]
  expect later.warnings == track.warnings
  expect said(later.transcript()) == ["ANN|one two", "?|four"]
  expect times(later.transcript()) == [(1500, 4500), (5500, 6500)]
}

test "a shift is refused if a time would pass the largest" {
  latest = lecture().shifted(9223372036854769807)
  expect latest.cues[1].end == largest and lines_showing(latest, largest - 1) == [6]
  expect times(latest.transcript()) == [(largest - 5000, largest)]
  expect lecture().shifted(each(9223372036854769808, largest)) fails TimeTooLarge {}
  expect latest.shifted(1) fails TimeTooLarge {}
}

test "the time that's too large may be in any cue" {
  track = track_of([cue(0, largest, "Title"), cue(1000, 2000, "a")])
  expect track.shifted(1) fails TimeTooLarge {}
  expect cue_times(track.shifted(-largest + 1)) == [(0, 1)]
}

test "a file with no cues can be shifted by any amount" {
  expect track_of([]).shifted(each(largest, Int.min_value())).cues.is_empty()
}

test "the format, the header, labels and settings are kept" {
  headed = parse("WEBVTT - Talk\nKind: captions\n\nintro\n00:01.000 --> 00:02.000 align:start\na")
    .shifted(-1500)
  expect headed.format == :headed and headed.header == ["WEBVTT - Talk", "Kind: captions"]
  expect headed.cues[0].label == "intro" and headed.cues[0].settings.get("align") == "start"

  numbered = parse("7\n00:00:01,000 --> 00:00:02,000\na").shifted(1)
  expect numbered.format == :numbered and numbered.cues[0].label == "7"
}

test "cues that are brought to zero keep their order, though the file has another" {
  earlier = track_of([cue(2000, 5000, "b"), cue(1000, 4000, "a")]).shifted(-3000)
  expect raw_cues(earlier) == [(0, 1000, "a"), (0, 2000, "b")]
}

test "a line isn't a repeat of a cue that was left out" {
  expect said(rolling_track().shifted(-3000).transcript()) == ["?|the second law of heat says"]
  expect said(rolling_track().shifted(-6000).transcript()) == ["?|law of heat says"]
}

test "words that only a timestamp parts stay apart when they're brought to zero" {
  earlier = track_of([cue(1000, 5000, "<b>s</b>ing<00:02.000>ing <00:03.000>on")]).shifted(-4000)
  expect words(earlier) == [("sing", 0, 0), ("ing", 0, 0), ("on", 0, 1000)]
  expect words(earlier.shifted(10)) == [("sing", 10, 10), ("ing", 10, 10), ("on", 10, 1010)]
  expect earlier.shifted(0).cues == earlier.cues

  transcript = earlier.transcript()
  expect said(transcript) == ["?|singing on"] and transcript.search("on")[0].first_word == 2
}

test "a word whose parts have the same times in the file stays whole" {
  track = track_of([cue(1000, 5000, "<00:02.000>sing<00:02.000>ing<00:02.000> on")])
  expect words(track) == [("singing", 2000, 2000), ("on", 2000, 5000)]
  expect words(track.shifted(-4000)) == [("singing", 0, 0), ("on", 0, 1000)]
}

test "an overlap is warned of only while both of its cues are in the track" {
  track = track_of([cue(0, 9000, "Title"), cue(1000, 3000, "a"), cue(2000, 4000, "b")])
  expect problems(track.shifted(-2999)) == [(6, :overlap(3)), (9, :overlap(6))]
  expect problems(track.shifted(-3000)) == [(6, :left_out_by_shift("a")), (9, :overlap(3))]
  expect problems(track.shifted(-4000))
    == [(6, :left_out_by_shift("a")), (9, :left_out_by_shift("b"))]
  expect problems(track_of([cue(1000, 3000, "a"), cue(2000, 4000, "b")]).shifted(-3000))
    == [(3, :left_out_by_shift("a"))]
}

test "damage is still warned of when its cue is left out" {
  track = track_of([cue(1000, 2000, "<00:09.000>a"), cue(3000, 5000, "b"), cue(4000, 6000, "c")])
  first: List<(Int, Problem)> = [(3, :left_out_by_shift("<00:09.000>a")), (4, :bad_word_time)]
  expect problems(track.shifted(-2000)) == first + [(9, :overlap(6))]
  expect problems(track.shifted(-6000))
    == first + [(6, :left_out_by_shift("b")), (9, :left_out_by_shift("c"))]
}

test "a shift by zero keeps the order of warnings that share a line" {
  track = track_of([cue(1000, 5000, "a"), "\nb00:02.000 --> 00:03.000 c00:06.000 --> 00:07.000\nd"])
  expect problems(track).last_items(2) == [(6, :overlap(3)), (6, :missing_blank_line)]
  expect track.shifted(0).warnings == track.warnings
}

test "a cue that's left out is quoted in a warning, which lasts through later shifts" {
  track = track_of([cue(1000, 4000, "ANN: the second"), cue(4000, 6000, "law")])
  expect track.shifted(-3999).cues.size == 2 and track.shifted(-3999).warnings.is_empty()

  earlier = track.shifted(-4000)
  expect raw_cues(earlier) == [(0, 2000, "law")]
  expect problems(earlier) == [(3, :left_out_by_shift("ANN: the second"))]
  expect "{earlier.warnings[0]}" == "line 3: a shift put the cue before zero, so it was left out"
  expect earlier.shifted(500).warnings == earlier.warnings

  emptied = earlier.shifted(-2000)
  expect emptied.cues.is_empty()
  expect problems(emptied) == problems(earlier) + [(6, :left_out_by_shift("law"))]
}

test "that warning begins no passage, and a cue with no words gets none" {
  earlier = track_of([
    cue(0, 9000, "ANN: one"),
    cue(1000, 2000, "two"),
    cue(2000, 2400, each("<i></i>", "<v Bo>", "&nbsp;", "<rt>かん</rt>")),
    cue(3000, 4000, "three"),
  ]).shifted(-2500)

  expect said(earlier.transcript()) == ["ANN|one three"]
  expect problems(earlier) == [(6, :left_out_by_shift("two")), (12, :overlap(3))]
}

test "it comes after the others on its line, even when a later shift renews an overlap there" {
  shared = "\nx00:01.000 --> 00:02.000 b00:03.000 --> 00:08.000\nc\n"
  once = track_of([cue(0, 9000, "a"), shared, cue(4000, 5000, "d")]).shifted(-2000)
  for track in [once, once.shifted(-3000)] {
    own = problems(track).filter(((line, _)) => line == 6)
    expect own.last_items(2) == [(6, :overlap(3)), (6, :left_out_by_shift("b"))]
  }
}
