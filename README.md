# timedtext

This Stet package reads SubRip (.srt) and WebVTT (.vtt) captions, and lets you search what was said.
It's for lecture search, podcast tools and players. It gives you timed cues, with speakers, styles
and word timings, even if blank lines and numbers are missing or wrong. Reading never fails: a
damaged cue is skipped and quoted in a warning, so look at the warnings. The package itself uses no
files, network or clock.

## Read a file and search it
Make a project with `stet new finder tool empty`. In its folder, run
`stet add PATH_TO_THIS_FOLDER captions/timedtext`, and save this as lecture.srt:

```
1
00:00:01,000 --> 00:00:04,000
ANN: Today we meet the <00:00:02,500><i>second</i>
2
00:00:04,000 --> 00:00:06,000
law of heat.

3
00:00:06,000 --> 00:00:08,000
BO: What's the Second Law?
```

Put this in src/main.stet:

```stet
import io
import captions/timedtext

fn main() {
  track = timedtext.parse_bytes(io.read("lecture.srt"))
  for warning in track.warnings { Console.print("{warning}") }

  transcript = track.transcript()
  for hit in transcript.search("second law") {
    Console.print("{hit.speaker else "Someone"} said it at {timedtext.format_time(hit.start)}")
  }
}
```

Run `stet needs --fix` to let it read the file. Then `stet run` prints:

```
line 4: there's no blank line above this cue
ANN said it at 00:00:02.500
BO said it at 00:00:06.000
```

demo/main.stet is a larger example, which takes any file and phrase.

## The calls
| Call | What it does |
|-|-|
| `parse_bytes(bytes)` | It reads UTF-8, or UTF-16 with a byte order mark, into a Track. That has `cues`, `warnings`, a `header` and a `format`, which is `:numbered` for SubRip and `:headed` for WebVTT. |
| `parse(text)` | It does the same for text that you already have. |
| `track.transcript()` | It gathers the words into `passages`. Each has a `text`, a `speaker()`, a `start`, an `end` and `words`. |
| `transcript.search(phrase)` | It returns each Hit in order, with its `speaker`, `words`, `start` and `end`, and the positions of its `passage` and `first_word`. Hits borrow from the transcript, which you can search again. |
| `track.showing_at(ms)` | It returns the cues that have started and haven't ended. One that ends at 2000 isn't showing at 2000. |
| `track.shifted(ms)` | It returns a new Track whose times are that much later, or earlier if the amount is negative. |
| `cue.text()`, `cue.speakers()`, `cue.words()` | These give the spoken text, who speaks it, and each word with the times of the timestamps around it, or else the cue's. |
| `format_time(ms)` | It writes a time as `01:02:03.456`. |

Times are whole milliseconds. A cue also has its `start`, `end`, `label`, `settings`, `line` and
`raw` text, and `turns`, which hold each speaker's styled `spans`. A Warning has a `line` and a
`problem`, and src/warnings.stet lists those. Text is decoded, so escape it before you put it in HTML.

Speakers are named by `<v Ann>`, or by a label such as `ANN:`, `Ann Lee:` or `[Ann]:` at the start of
a line. A dash or `>>` there marks a new speaker without naming one. A passage ends at a new speaker,
a skipped cue or a pause of 3 seconds. A search ignores case and punctuation but not accents, so
`well known` finds `Well-known,` and `know` doesn't. A hit stays within one passage. NOTES.md has the
finer rules.

## Limits
### Words that stay out of the text
These are the ways that words can be missing from `text()` with no warning.

- A cue's label is left out. That's a number directly above a timing line, or in a headed file, a line that's alone between a blank line and a timing line.
- So is a speaker's name, or what looks like one, such as `Theorem:`. For lectures, try `parse_bytes(bytes, :capitals)`, which leaves names with lower-case letters as text unless they're in brackets, or `:tags_only`, which reads no labels.
- Whatever is inside a known tag is markup, as "and w" is in `u<v and w>0`.
- A ruby reading is left out if `</rt>` or `</ruby>` closes it in its cue.
- A headed file's header, comments, styles and regions are left out, and so is speech that starts with NOTE below a stray blank line.
- Speech is lost if it runs into a time or a setting and leaves that looking usual, as a word does that runs into a region's name.

The transcript also leaves out the lines that rolling captions show again, and real speech can look
like those. If one cue ends with the line "No." and the next begins with it, the second may be left
out with no warning. Use `track.transcript(:kept)` for captions that don't roll, or where every word
matters.

### Telling who speaks
A speaker's label needs a plain colon, with a space, a tab or the line's end after it, so `BO:Me.`
and `[田中]：はい` have none. It isn't read on a line where a voice tag begins or is still open, and a
dash or `>>` doesn't end that tag's turn. A change of speaker that isn't recognized, such as
`-20, I think.` or `bo smith: Me.`, leaves the words with the speaker before, with no warning.

### Damaged files
`Two00:00:05,000 --> 00:00:08,000` is read as if it had its line break, with a warning. For that, the
text before the line's last `-->` has to end in a time with its digits in the same places as the end
time's, and the cue mustn't end before it starts. A comment or a header isn't parted, and nor is a
line that can be read as it stands, such as `200:00:05,000 --> 00:00:08,000`. A cue with a negative
start time is skipped and quoted.

A file has one encoding, so don't join files that differ in it. A bad byte costs one character, or at
most its cue, with a warning. That includes a lost or extra byte in UTF-16, within these limits:

- Only one such byte is mended, after the byte order mark. If the file has a second, or is also cut off inside a character, many cues may be lost, and there may be no warning.
- If mending would gain no line break, as in the last line, the file is taken to be cut short.
- A Gurmukhi, Gujarati, Malayalam or Sinhala character can mislead it if it's directly beside one whose code ends in 00, as in `ਅ一`.
- A byte in a blank line may cost one of the two cues beside it.
- The cue above may gain the rest of a damaged comment. It may also gain the front of the damaged cue, if no blank line parts them or an extra byte falls inside a character.
- A file whose WEBVTT line is damaged is read as numbered.

### Shifting
A time that would fall before zero becomes zero, so shifting back won't restore it. A cue that would
start before zero and end at or before zero is left out, and if it has words, a `:left_out_by_shift`
warning quotes it. Timestamps in `raw` stay as they were written. A shift fails with TimeTooLarge if
a time would pass 9223372036854775807.

## What's proved
These hold for every text that's given to `parse`, and those from `showing_at` on hold of a shifted
track too. The proofs take the claims of Stet's `std`, `unicode` and `html` as given, and leave no
rule to a check at run time. They rest on some steps that are only tested, which the next section
lists.

- **A sound timing line gives one cue.** A line such as `01:02:03,456 --> 01:02:04,000` that doesn't end before it starts gives exactly those times, whatever the other lines hold. Each time may have either decimal mark, and two digits of hours or none, and a space and printable ASCII may follow. Any other readable timing line gives the times that were read, unless it's a comment or ends before it starts.
- **Cues are in order** of start time, and in the file's order if it gives them the same one. Warnings are in order of line.
- **A number is a cue's label** just when it's directly above that cue's timing line. Any other number in a cue stays in `raw`, unless it's in a comment.
- **A cue's `raw` text** is any speech on its timing line, and then each line down to the next timing line, once and in order, less blank lines, comments, headers and the next label. No line is taken for a timing line unless it has an arrow, or starts with a digit and has a colon.
- **No line is lost.** Each one that isn't blank is a cue's label or timing line, is in a cue's `raw` text, or is quoted in a warning. The exception is a headed file's paragraph that begins with WEBVTT, NOTE, STYLE or REGION, down to its first readable timing line.
- **Putting back a line break** loses none of the line, quotes it in a warning and keeps the file's line numbers. A readable timing line is never parted. In the rules above, each part counts as a line.
- **A timestamp in the text** passes its check just when it's inside its cue and doesn't go back.
- **`showing_at`** returns each cue that's showing, once and in order, and no other.
- **Each cue that overlaps an earlier one gets a warning,** and each such warning names two of the track's cues that do overlap.
- **The transcript** has each of the cues' `words()` once and in order, with its own times and its cue's line. Only repeats are left out, and none if they're kept. A cue's repeats are the longest run that the rule allows. No passage is empty, and its text is its words with at most one space between them.
- **A search** has one hit for each place where a passage has the phrase's terms in a row, in order, and no other. A phrase with no terms has none. A hit has its passage's speaker and the words that it touches. A hit or a passage has the earliest start and latest end of its words.
- **A shift** leaves out a cue, or fails, just when "Shifting" says that it does. A cue with words is kept, or is quoted in a warning at its line. Each time of a cue, span or word becomes the old one plus the amount, or zero if that's negative, so from zero on the same cues show at each moment of the recording. The cues that are left keep their order, words, styles, speakers, labels, settings, lines and `raw` text. The track keeps its format and header. Overlaps aside, it keeps every warning, and gains only those quotes.
- **No call panics,** short of running out of memory. But `format_time` takes only times from zero on, and your own code panics if it passes a negative one, as `cue.start - 5000` may be.
- **The main calls always end.** Those are `parse`, `parse_bytes`, `showing_at`, `words`, `transcript`, `search` and `shifted`.

## What's only tested
The tests use files that are written by hand or generated. They include no real rolling captions,
and haven't been compared with another reader's results.

- **Turning bytes into text** is only tested. Tests lose or add a byte at each place in UTF-16 files.
- **So is telling what a line is.** That covers whether the file is headed, what's a comment, a header, a setting or a damaged timing line, where a line break was lost, and how less usual timing lines are read. Tests damage files in many ways, and check that the cues around keep their text, and that each timing line gives a cue or a warning unless it ends up in a comment of one line.
- **So is decoding `raw` text** into `text()`, speakers, styles, readings and timed words. It's proved that a line reaches `raw`, and that a cue's words reach the transcript, but not that each word of `raw` is among those. A test follows every word of damaged files into a cue or a warning.
- **So are parts of a transcript and a search.** Those are how a cue is divided into the lines that are compared for repeats, who speaks a passage, where it begins and has spaces, and how text is split into terms and compared. Tests check them against slow, plain versions of the rules.
- **So are the other warnings,** that a cue gets just one for an overlap or a shift, which cue an overlap names, and their order on a line.
- **So is speed.** A file of 200,000 cues is read in under a second, and one that's built to be slow takes about as long. Reading that many rolling cues and making their transcript takes about a second, a search about 50 ms and a shift about 0.1 s. A search takes linear time, but finding repeats doesn't always: two cues of 200,000 lines, built to be slow, take a few seconds.
