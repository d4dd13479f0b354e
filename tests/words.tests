import timedtext { format_time, parse }
import ./helpers { cue_with, file_with, problems }

// The cue lasts from 1000 to 9000.
fn words(text: Str) -> List<(Text, Int, Int)> {
  cue_with(text).words().map(word => (word.text, Int(word.start), Int(word.end)))
}

test "timestamps time the words between them" {
  text = "one<00:00:02.001><c> two</c>\n<00:03,5>three"
  expect words(text) == [("one", 1000, 2001), ("two", 2001, 3500), ("three", 3500, 9000)]
  expect cue_with(text).text() == "one two\nthree"
  expect parse(file_with(text)).warnings.is_empty()
}

test "a timestamp may end a word, or fall inside one" {
  expect words("<00:02.000>hi<00:03.000> <00:04.000>sing<00:05.000>ing<00:06.000>")
    == [("hi", 2000, 3000), ("sing", 4000, 5000), ("ing", 5000, 6000)]
}

test "without timestamps, each word has the cue's times" {
  expect words("un<b>real</b>, no?") == [("unreal,", 1000, 9000), ("no?", 1000, 9000)]
}

test "times carry from one speaker to the next" {
  expect words("<00:02.000>ANN: hi\nBO: <00:04.000>yo") == [("hi", 2000, 4000), ("yo", 4000, 9000)]
}

test "a bad timestamp is ignored, and costs no word" {
  stamp = each("00:00.500", "00:01.999", "00:09.001", "00:0?.000", "00:61.000")
  text = "a <00:02.000>b\n<{stamp}>c <00:03.000>d"
  expect words(text) == [("a", 1000, 2000), ("b", 2000, 3000), ("c", 2000, 3000), ("d", 3000, 9000)]
  expect problems(parse(file_with(text))) == [(3, :bad_word_time)]
}

type Second = Int where 0 <= it <= 10

test "whatever the timestamps, words stay in order and inside the cue" (stamps: List<Second>) {
  found = words(stamps.map(second => "<{format_time(second * 1000)}>w ").join(""))
  expect found.size == stamps.size

  var previous_start = 1000
  for at, (_, start, end) in found {
    expect previous_start <= start <= end <= 9000
    stamp = stamps[at] * 1000
    expect start == if previous_start <= stamp <= 9000 { stamp } else { previous_start }
    previous_start = start
  }
}
