// Makes and searches the transcripts of a very long file, and of files that are built to be slow.

import timedtext { Transcript, format_time, parse }
import ./harness { cue, timed }

const count = 200_000
const many = 1_000_000

fn main() {
  timed("rolling captions, searched 20 times", () => are_rolling_captions_searched())
  timed("a long phrase with a hit at each word", () => {
    hits = transcript_of(cue(0, 1000, "a ".repeat(many))).search("a ".repeat(many / 2))
    hits.size == many / 2 + 1 and hits.all(hit => hit.words.size == many / 2 and hit.end == 1000)
  })

  timed("a long phrase that's nearly everywhere", () => {
    transcript_of(cue(0, 1000, "字".repeat(many))).search("字".repeat(many / 2) + "b").is_empty()
  })

  timed("a long phrase and many passages", () => {
    transcript_of(cue(0, 1000, "- a\n".repeat(many))).search("a ".repeat(many)).is_empty()
  })

  timed("a letter with a great many marks", () => {
    word = "a" + "\u{301}\u{323}".repeat(many / 2)
    transcript_of(cue(0, 1000, word)).search(word).size == 1
  })

  timed("a long name and many passages", () => {
    name = "A".repeat(many)
    pauses = List.filled_by(count, at => cue(at * 4000 + 4000, at * 4000 + 5000, "a")).join("")
    hits = transcript_of(cue(0, 1000, "<v {name}>a") + pauses).search("a")
    hits.size == count + 1 and hits[count].passage == count and hits[count].speaker == name
  })

  timed("skipped cues between all the others", () => {
    file = List.filled_by(count, at => cue(at * 100, at * 100 + 100, "a") + cue(1, 0, "b")).join("")
    transcript_of(file).passages.size == count
  })

  lines = "a\n".repeat(many / 2)
  timed("two cues with a long name and the same lines", () => {
    voiced = "<v {"A".repeat(many)}>{lines}"
    count_repeats(voiced, voiced) == many / 2
  })

  timed("two cues that differ in one line", () => {
    count_repeats(lines + "b\n", lines) == 0
      and count_repeats(lines, lines + "b\n" + lines) == many / 2
  })

  timed("two cues that differ in one speaker", () => {
    count_repeats("A: {lines}B: a\nA: {lines}", "A: {lines}{lines}a") == many / 2
  })

  timed("two cues whose speakers differ at scattered lines", () => are_scattered_speakers_read())
}

fn transcript_of(file: Str) -> Transcript { parse(file).transcript() }

fn are_rolling_captions_searched() -> Bool {
  var file = "WEBVTT\n\n", above = " "
  for at in 0..count / 2 {
    start = at * 3000
    stamp = format_time(start + 900)
    line = "and this is the second law of café {at}"
    file.add(cue(start, start + 2990, "{above}\n{line.replace(" law", "<{stamp}><c> law</c>")}"))
    file.add(cue(start + 2990, start + 3000, line))
    above = line
  }

  transcript = transcript_of(file)
  for at in 0..19 {
    if transcript.search("CAFÉ {at} and").map(hit => hit.start) != [at * 3000 + 900] {
      return false
    }
  }

  transcript.passages.size == 1 and transcript.search("second law").size == count / 2
}

// Each line has to be one word.
fn count_repeats(above: Str, below: Str) -> Int {
  track = parse(cue(0, 1000, above) + cue(0, 1000, below))
  shown = track.cues.sum(each => each.words().size)
  shown - track.transcript().passages.sum(passage => passage.words.size)
}

// Any whole number is the sum of two that have no 2 in base 3. So wherever the cues are lined up,
// two speakers meet, but seldom at the same lines as before.
fn are_scattered_speakers_read() -> Bool {
  is_named = List.filled_by(count, at => not at.to_radix(3, 1).has('2'))
  above = is_named.reversed().map(named => if named { "<v A>a</v>" } else { "a" })
  below = is_named.map(named => if named { "<v B>a</v>" } else { "a" })
  count_repeats(above.join("\n"), below.join("\n")) == 0
}
