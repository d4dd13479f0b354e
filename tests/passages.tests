// Where a transcript's passages begin, and what they hold.

import timedtext { PassageWord }
import ./helpers { cue, problems, said, said_in, times, track_of }

test "a passage goes on across cues, up to a pause of 3 seconds or another speaker" {
  transcript = track_of([
    cue(1000, 2000, "ANN: We begin"),
    cue(4999, 6000, "with heat."),
    cue(9000, 10_000, "Next, work."),
    cue(10_000, 11_000, "- Why? / ANN: Wait."),
  ]).transcript()

  expect said(transcript) == ["ANN|We begin with heat.", "ANN|Next, work.", "?|- Why?", "ANN|Wait."]
  expect times(transcript) == [(1000, 6000), (9000, 10_000), (10_000, 11_000), (10_000, 11_000)]
}

test said_in {
  []                                       => []
  ["", "&nbsp;", "<v Ann>"]                => []
  ["ANN: a", "<v ANN>b</v> c", "d"]        => ["ANN|a b c d"]
  ["a", "ANN: b", "Ann: c"]                => ["?|a", "ANN|b", "Ann|c"]
  ["- a", "- b / c", "&gt;&gt; d"]         => ["?|- a", "?|- b c", "?|>> d"]
  ["ANN: a", "-5 / --b", "ANN: / - c"]     => ["ANN|a -5 --b - c"]
  ["ANN: a", "<v Bo>", "b"]                => ["ANN|a", "Bo|b"]
  ["ANN: a", "BO: / ANN: b"]               => ["ANN|a", "ANN|b"]
  ["a \t b&nbsp;<br> c<i>d</i>", "e"]      => ["?|a b cd e"]
  ["a<00:01.100>b<00:01.200> c", "d"]      => ["?|ab c d"]
  ["<v Bo>a<00:01.100><v Bo>b"]            => ["Bo|a b"]
  ["a<00:01.100><rt>b c</rt><00:01.200>d"] => ["?|ad"]
}

test "each word keeps its times, and has its cue's line" {
  transcript = track_of([
    cue(1000, 4000, "en<00:02.000>tro<00:03.000>py"),
    cue(4000, 6000, "<ruby>漢<rt>かん</rt></ruby>字です"),
  ]).transcript()

  expect said(transcript) == ["?|entropy 漢字です"]
  expect transcript.passages[0].words == [
    PassageWord { text: "en", start: 1000, end: 2000, line: 3 },
    PassageWord { text: "tro", start: 2000, end: 3000, line: 3 },
    PassageWord { text: "py", start: 3000, end: 4000, line: 3 },
    PassageWord { text: "漢字です", start: 4000, end: 6000, line: 6 },
  ]
}

test "a passage runs from its earliest start to its latest end, and a pause counts from that" {
  cues: List<Text> = [cue(1000, 9000, "big <00:08.000>red"), cue(2000, 3000, "bus")]
  transcript = track_of(cues).transcript()
  expect said(transcript) == ["?|big red bus"] and times(transcript) == [(1000, 9000)]
  expect said(track_of(cues + [cue(11_999, 12_000, "stop")]).transcript()) == ["?|big red bus stop"]

  late = track_of([cue(1000, 9000, "<00:08.000>red"), cue(2000, 3000, "bus")]).transcript()
  expect times(late) == [(2000, 9000)]
}

test "a pause may fall inside a cue, or a word" {
  transcript = track_of([cue(0, 9000, "ANN: so<00:01.000><00:04.000>on")]).transcript()
  expect said(transcript) == ["ANN|so", "ANN|on"]
}

test "a skipped cue ends the passage, and its speaker" {
  timing = each("00:0?.000 --> 00:03.000", "-00:02.000 --> 00:03.000")
  skipped = "{timing}\nBO: no, the third"
  track = track_of([cue(1000, 2000, "ANN: the second"), "\n{skipped}\n", cue(3000, 4000, "law")])
  expect said(track.transcript()) == ["ANN|the second", "?|law"]
  expect problems(track) == [(6, :unreadable_timing(skipped))]
}

test "a skipped cue parts only the words that it stands between in the file" {
  skipped = cue(9000, 0, "x")
  first = cue(1000, 2000, "ANN: a")
  second = cue(2000, 3000, "b")
  expect said(track_of([second, skipped, first]).transcript()) == ["ANN|a", "?|b"]
  expect said(track_of([skipped, second, first, skipped]).transcript()) == ["ANN|a b"]
  expect said(track_of([first, second, skipped, cue(1500, 1600, "<v ANN>")]).transcript())
    == ["ANN|a b"]

  // The skipped cue is on the second one's line.
  expect said(track_of([first, "\n-00:01.000 --> 00:02.000" + second.trim_start()]).transcript())
    == ["ANN|a", "?|b"]
}

test "a speaker who is named after a skipped cue is known" {
  cues: List<Text> = [cue(1000, 2000, "ANN: a"), cue(9000, 0, "x")]
  expect said(track_of(cues + [cue(3000, 4000, "ANN: b")]).transcript()) == ["ANN|a", "ANN|b"]
  expect said(track_of(cues + [cue(3000, 4000, "<v Bo>"), cue(4000, 5000, "b")]).transcript())
    == ["ANN|a", "Bo|b"]
}
