test "blank lines, numbers and text are told apart" {
  lines: List<Str> = ["", " \t\u{a0}", " 42 ", "4 2", "-1", "3.14"]
  expect classify(lines) == [:blank, :blank, :number, :text, :text, :text]
}

test "a damaged timing line is still a timing line" {
  line = each(
    "00:00:0x,000 --> 00:00:04,000",
    "00:00:01,000 --> soon",
    "garbage --> 00:00:04,000",
    "00:00:01,000 -->",
    "00:00:01,000 00:00:04,000",
    "00:01.000 - 00:04.000 align:start",
    "00:01.000 - > 00:04.000 align:start",
    "00:00:01,000 --",
    "00:01.000 --",
    "00:00:01,0",
    "-00:00:01,000 --> 00:00:04,000",
    "00:99:01,000 --> 00:99:04,000",
  )

  expect read_timing(line) is none
  expect classify(["Hello", line]) == [:text, :timing]
}

test "speech with an arrow or a time is text" {
  line = each(
    "A --> B",
    "x -> x + 1",
    "10:30 --> 11:00",
    "New record --> 1:23.456",
    "01:23.456",
    "01:23.456 - a record",
    "12:30:45",
    "12:30:45 --",
    "12:30:45, he said",
    "00:00:01,000 is a time",
    "<!-- hidden -->",
    "<00:00:01.000>a --> b",
  )

  expect classify(["Hello", line]) == [:text, :text]
}

test "two times are speech if words stand both between them and after them" {
  time = each("10:15:00", "1:02:03.4", "00:00:01,000", "01:23.456")
  between = each("to", "and then", "à", "-", "–>", "--x")
  after = each("", " align:start", " is lunch", " était tôt")
  is_sentence = between is "to" | "and then" | "à" and after is " is lunch" | " était tôt"
  line = "{time} {between} {time}{after}"
  expect classify(["Hello", line]) == [:text, if is_sentence { :text } else { :timing }]
}

test "where a timing line belongs, an arrow is enough" {
  expect classify(["1", "NaN --> NaN"]) == [:number, :timing]
  expect classify(["", "1", "NaN --> NaN"]) == [:blank, :number, :timing]
  expect classify(["", "NaN --> NaN"]) == [:blank, :timing]
  expect classify(["Add", "1", "x --> y"]) == [:text, :number, :text]
}
