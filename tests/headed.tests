import timedtext { parse }
import ./helpers { problems, raw_cues }

test "the header, comments, style sheets and regions aren't speech" {
  track = parse("""
    WEBVTT - Lecture 3
    Language: en

    STYLE
    ::cue \{ color: white }

    REGION
    id:top

    intro scene
    00:01.000 --> 00:02.000 region:top align:start
    One

    NOTE checked by Ann in
    2024

    NOTE 00:02.000 --> 00:03.000 was cut

    00:03.000 --> 00:04.000
    NOTE this is spoken
    """)

  expect track.format == :headed and track.header == ["WEBVTT - Lecture 3", "Language: en"]
  expect raw_cues(track) == [(1000, 2000, "One"), (3000, 4000, "NOTE this is spoken")]
  expect track.cues[0].label == "intro scene" and track.cues[1].label is none
  expect track.cues[0].settings == Map.of_pairs([("region", "top"), ("align", "start")])
  expect track.warnings.is_empty()
}

test "a header or a comment doesn't swallow a cue when the blank line is missing" {
  track = parse("""
    WEBVTT
    00:01.000 --> 00:02.000
    One

    NOTE unfinished
    2
    00:02.000 --> 00:03.000
    Two
    """)

  expect track.header == ["WEBVTT"]
  expect raw_cues(track) == [(1000, 2000, "One"), (2000, 3000, "Two")]
  expect track.cues[0].label is none and track.cues[1].label == "2"
  expect problems(track) == [(2, :missing_blank_line), (6, :missing_blank_line)]
}

test "speech that only begins like a comment or a header is kept" {
  said = each("NOTEBOOK", "NOTES are due", "Note this", "STYLE matters", "REGION 9", "WEBVTTs vary")
  track = parse("WEBVTT\n\n00:01.000 --> 00:02.000\nOne\n\n{said}\nTwo")
  expect raw_cues(track) == [(1000, 2000, "One\n{said}\nTwo")]
  expect problems(track) == [(6, :text_after_blank_line)]
}

test "a file isn't headed just because its first line speaks of WEBVTT" {
  first = each("About WEBVTT", "WEBVTTs vary")
  track = parse("{first}\n\n00:01.000 --> 00:02.000\nOne\n\nNOTE this")
  expect track.format == :numbered and raw_cues(track) == [(1000, 2000, "One\nNOTE this")]
}

test "a line of spaces ends a comment, even one that looks like a timing line" {
  comment = each("NOTE cut", "NOTE a --> b", "NOTE 00:02.000 --> 00:03.000")
  track = parse("WEBVTT\n\n00:01.000 --> 00:02.000\nOne\n\n{comment}\n \nTwo")
  expect raw_cues(track) == [(1000, 2000, "One\nTwo")]
  expect problems(track) == [(8, :text_after_blank_line)]
}

test "joined segments are read as one file" {
  first = "\u{feff}WEBVTT\n\n00:01.000 --> 00:02.000\nOne\n\n"
  second = "\u{feff}WEBVTT\nKind: captions\n\n00:02.000 --> 00:03.000\nTwo\n"
  track = parse(first + second)
  expect raw_cues(track) == [(1000, 2000, "One"), (2000, 3000, "Two")]
  expect track.header == ["WEBVTT"] and track.warnings.is_empty()
}

test "a segment's header isn't speech, though no blank line is above it" {
  first = "WEBVTT\n\n00:01.000 --> 00:02.000\nOne\n"
  second = "WEBVTT\nKind: captions\n\n00:02.000 --> 00:03.000\nTwo\n"
  track = parse(first + second)
  expect raw_cues(track) == [(1000, 2000, "One"), (2000, 3000, "Two")]
  expect track.cues[0].speakers().is_empty()
  expect problems(track) == [(5, :header_inside_cue("WEBVTT\nKind: captions"))]
  expect "{track.warnings[0]}" == "line 5: a header with no blank line above it was skipped"
}

test "an empty top row isn't damage" {
  track = parse("WEBVTT\n\n00:01.000 --> 00:02.000\n \nOne\n")
  expect raw_cues(track) == [(1000, 2000, "One")] and track.warnings.is_empty()
}

test "speech below an empty top row is neither a comment, a label nor a timing line" {
  said = each("NOTE this", "Hello", "a --> b")
  track = parse("WEBVTT\n\n00:01.000 --> 00:02.000\n \n{said}\n00:02.000 --> 00:03.000\nTwo")
  expect raw_cues(track) == [(1000, 2000, said), (2000, 3000, "Two")]
  expect problems(track) == [(6, :missing_blank_line)]
}

test "a numbered file has no comments" {
  track = parse("1\n00:00:01,000 --> 00:00:02,000 X1:10 Ann: hi\n\nNOTE this")
  expect track.format == :numbered and track.header.is_empty()
  expect raw_cues(track) == [(1000, 2000, "Ann: hi\nNOTE this")]
  expect track.cues[0].settings == Map.of_pairs([("X1", "10")])
}

table Header | written: Str {
  bare       | "WEBVTT"
  marked     | "\u{feff}WEBVTT"
  described  | "WEBVTT\nKind: captions\nLanguage: en"
  mapped     | "WEBVTT\nX-TIMESTAMP-MAP=LOCAL:00:00:00.000,MPEGTS:900000"
}

table Speech | written: Str {
  words      | "Hello\nthere"
  number     | "Count to\n42"
  title      | "WEBVTT"
  sentence   | "You see,\nWEBVTT is a format"
}

type Segment { header: Header, has_label: Bool, speech: Speech, ends_in_blank_line: Bool }

test "joined segments say just what each says alone" (segments: List<Segment>) {
  files = segments.map(segment => {
    label = if segment.has_label { "1\n" } else { "" }
    cue = "{label}00:01.000 --> 00:02.000\n{segment.speech.written}\n"
    "{segment.header.written}\n\n{cue}{if segment.ends_in_blank_line { "\n" } else { "" }}"
  })

  joined = parse(files.join("")).cues
  alone = files.flat_map(file => parse(file).cues)
  expect joined.map(cue => cue.raw) == segments.map(segment => "{segment.speech.written}")
  expect joined.map(cue => (cue.label, cue.turns)) == alone.map(cue => (cue.label, cue.turns))
}
