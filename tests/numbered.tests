import timedtext { parse }
import ./helpers { problems, raw_cues }

test "a tidy file is read with no warnings" {
  track = parse("""
    1
    00:00:01,000 --> 00:00:02,500
    Good morning,
    everyone.

    2
    00:00:03.000 --> 00:00:04.001
    Let's begin.

    """)

  expect raw_cues(track) == [(1000, 2500, "Good morning,\neveryone."), (3000, 4001, "Let's begin.")]
  expect track.cues[1].label == "2" and track.cues[1].line == 7
  expect track.warnings.is_empty()
}

test "an empty file has no cues and no warnings" {
  track = parse(each("", "\n\n", "\u{feff}"))
  expect track.cues.is_empty() and track.warnings.is_empty()
}

test "cues are found without blank lines" {
  track = parse("""
    1
    00:00:01,000 --> 00:00:02,000
    One
    2
    00:00:02,000 --> 00:00:03,000
    Two
    """)

  expect raw_cues(track) == [(1000, 2000, "One"), (2000, 3000, "Two")]
  expect problems(track) == [(4, :missing_blank_line)]
  expect "{track.warnings[0]}" == "line 4: there's no blank line above this cue"
}

test "a number stays in the spoken text unless a timing line follows it directly" {
  track = parse("""
    1
    00:00:01,000 --> 00:00:02,000
    The answer is
    42
    2
    00:00:02,000 --> 00:00:03,000
    1984

    3
    00:00:03,000 --> 00:00:04,000
    Count down from

    4
    """)

  expect track.cues.map(cue => cue.raw) == ["The answer is\n42", "1984", "Count down from\n4"]
  expect track.cues.filter_map(cue => cue.label) == ["1", "2", "3"]
  expect problems(track) == [(5, :missing_blank_line), (13, :text_after_blank_line)]
}

test "a damaged cue is skipped, and its warning holds its lines" {
  track = parse("""
    1
    00:00:01,000 --> 00:00:02,000
    One

    2
    00:00:0?,000 --> 00:00:03,000
    Two

    3
    00:00:04,000 --> 00:00:03,000
    Three

    4
    00:00:04,000 --> 00:00:05,000
    Four
    """)

  expect raw_cues(track) == [(1000, 2000, "One"), (4000, 5000, "Four")]
  expect problems(track) == [
    (6, :unreadable_timing("2\n00:00:0?,000 --> 00:00:03,000\nTwo")),
    (10, :ends_before_start("3\n00:00:04,000 --> 00:00:03,000\nThree")),
  ]
}

test "cues that start together aren't out of order" {
  track = parse("00:01.000 --> 00:03.000\nOne\n\n00:01.000 --> 00:02.000\nTwo")
  expect problems(track) == [(4, :overlap(other_line: 1))]
}

test "a cue may have no text, or no length" {
  track = parse("00:01.000 --> 00:02.000\n\n00:02.000 --> 00:02.000\nBlink")
  expect raw_cues(track) == [(1000, 2000, ""), (2000, 2000, "Blink")]
}

test "a sentence that starts with a time and names another is speech" {
  said = "The slots:\n10:15:00 and 10:45:00 are free,\nso come"
  track = parse("1\n00:00:01,000 --> 00:00:02,000\n{said}")
  expect raw_cues(track) == [(1000, 2000, said)] and track.warnings.is_empty()
}

test "text on the timing line is spoken text" {
  expect raw_cues(parse("00:01.000 --> 00:02.000 Hello\nthere")) == [(1000, 2000, "Hello\nthere")]
}

test "speech that may have run into the end time or a setting is in a warning" {
  line = "00:01.000 --> 00:02.000" + each(
    "42",
    " http://example.org",
    " align:startHello",
    " position:10%42",
    " line:0,endHello",
    " vertical:rlHello",
    " X1:10 Y2:20Hello",
    " align:Hello align:end",
  )

  track = parse("{line}\nthere")
  expect raw_cues(track) == [(1000, 2000, "there")]
  expect problems(track) == [(1, :odd_timing_line(line))]
}

test "the usual settings, and times that both have more digits, get no warning" {
  line = each(
    "00:01.000900 --> 00:02.000900",
    "00:01.0 --> 00:02.000",
    "00:01.000 --> 00:02.000 X1:10 X2:200 Y1:30 Y2:400",
    "00:01.000 --> 00:02.000 line:-1 position:12.5%,line-left size:80% align:middle",
    "00:01.000 --> 00:02.000 line:auto vertical:lr region:top",
  )

  track = parse("{line}\nthere")
  expect raw_cues(track) == [(1000, 2000, "there")] and track.warnings.is_empty()
}

test "text before the first cue is reported" {
  track = parse("\nLecture 3\nMonday\n\n00:01.000 --> 00:02.000\nHello")
  expect raw_cues(track) == [(1000, 2000, "Hello")]
  expect problems(track) == [(2, :text_before_first_cue("Lecture 3\nMonday"))]
  expect problems(parse("No times")) == [(1, :text_before_first_cue("No times"))]
}

// A file with a cue for each label. A cue whose label is "" has none.
fn labeled(labels: [Str]) -> Text {
  var file = ""
  for at, label in labels {
    file.add("{label}\n00:00:0{at},000 --> 00:00:0{at},500\nCue {at}\n\n")
  }

  file
}

test "damaged numbering costs no cue and no text" {
  track = parse(labeled(["1", "#2", "", "99", "5", "5", "6"]))
  expect track.cues.map(cue => cue.raw) == List.filled_by(7, at => "Cue {at}")
  expect track.cues[1].label == "#2" and track.cues[2].label is none
  expect problems(track) == [
    (5, :unreadable_number("#2")),
    (10, :missing_number),
    (13, :number_out_of_sequence(99)),
    (21, :number_out_of_sequence(5)),
  ]
}

test "a file may start at any number, or have none" {
  expect parse(labeled(["0", "1", "2"])).warnings.is_empty()
  expect parse(labeled(["017", "018"])).warnings.is_empty()
  expect parse(labeled(["", "", ""])).warnings.is_empty()
}

test "a title doesn't make a file one that has numbers" {
  expect problems(parse(labeled(["Lecture 3", "", ""]))) == [(1, :unreadable_number("Lecture 3"))]
}

test "a number is missed just where a cue has no label and another cue has a number" {
  labels: List<Str> = [each("", "1", "Intro"), each("", "2", "#2"), each("", "3", "End")]
  has_numbers = labels.any(label => label.to_int() is not none)
  track = parse(labeled(labels))
  for at, cue in track.cues {
    is_missed = problems(track).has((cue.line, :missing_number))
    expect is_missed == (has_numbers and labels[at].is_empty())
  }
}

test "a number too large to count with is still the label" {
  track = parse(labeled(["1", "9".repeat(30)]))
  expect track.cues[1].label == "9".repeat(30)
  expect problems(track) == [(5, :unreadable_number("9".repeat(30)))]
}
