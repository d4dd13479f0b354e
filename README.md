# timedtext

A Stet package that reads SubRip (.srt) and WebVTT (.vtt) captions and transcripts into timed cues,
with speakers, styles and word timings, and gives a running transcript that you can search. It finds
cues by their timing lines, so blank lines and numbers can be missing or wrong. Reading never fails:
a damaged cue is skipped, and its lines are in a warning, so look at the warnings. The package uses
no files, network or clock.

Add it to your project with `stet add PATH_TO_THIS_FOLDER captions/timedtext`.

```stet
import captions/timedtext

fn main() {
  track = timedtext.parse("""
    1
    00:00:01,000 --> 00:00:04,000
    ANN: The answer is <00:00:02.500><i>simple</i>:
    42
    2
    00:00:03.500 --> 00:00:05.000
    <v Bo>Is it?
    """)

  for warning in track.warnings { Console.print("{warning}") }
  for cue in track.showing_at(3750) {
    Console.print("{cue.speakers().join(", ")} says {cue.text().replace("\n", " ")}")
  }

  word = track.cues[0].words()[3]
  Console.print("{word.text} at {timedtext.format_time(word.start)}")

  transcript = track.transcript()
  for hit in transcript.search("simple 42") {
    Console.print("{hit.speaker else "?"} said it at {timedtext.format_time(hit.start)}")
  }
}
```
```
line 5: there's no blank line above this cue
line 6: the cue overlaps the one at line 2
ANN says The answer is simple: 42
Bo says Is it?
simple: at 00:00:02.500
ANN said it at 00:00:02.500
```

demo/main.stet is a small lecture search to start from. Build it with
`stet build demo/main.stet -o tmp/demo`, and run `tmp/demo demo/lecture.vtt "second law"`.

## Calls
| Call | What it gives |
|-|-|
| `parse(text)` | A Track: its `format`, `header`, `cues` in order of start time, and `warnings` in order of line. |
| `parse_bytes(bytes)` | The same from UTF-8, or from UTF-16 with a byte order mark. Use this for a file, since a bad byte then costs one character, or at most its cue. A file has one encoding, so don't join files that differ in it. |
| `track.showing_at(ms)` | The cues that have started and haven't ended. A cue that ends at 2000 isn't showing at 2000. |
| `cue.start`, `cue.end` | Whole milliseconds. A cue also has its `label`, `settings`, `line` and `raw` text. |
| `cue.text()`, `cue.speakers()` | The spoken text without tags, speaker labels or ruby readings, and who speaks it. |
| `cue.turns` | Each `speaker`, with `spans` that have `text`, a `style`, a `start` and an `end`. |
| `cue.words()` | Each word, with the times of the timestamps around it, or else the cue's. |
| `track.transcript()` | A Transcript of what was said, as `passages`. `track.transcript(:kept)` keeps the repeats. |
| `passage.text`, `passage.speaker()` | What was said, and by whom if that's known. A passage also has its `start`, `end` and `words`, each with its own times and its cue's `line`. |
| `transcript.search(phrase)` | Each Hit, in order: the position of its `passage`, its `speaker`, the `words` that it touches, the position of its `first_word` in the passage, and its `start` and `end`. Hits borrow from the transcript. |
| `track.shifted(ms)` | A new Track whose times are that much later, or earlier if it's negative. It fails with TimeTooLarge if a time would pass the largest that a file can give. |
| `format_time(ms)` | A time as `01:02:03.456`. |

Text is decoded, so escape it before you put it in HTML. A Warning has a `line` and a `problem` to
match on, and src/warnings.stet lists those.

## What it decodes
- **Times:** `01:02:03,456`, `01:02:03.456`, `02:03.456` and `01:02:03`, and timestamps such as `<00:02.500>` in the text.
- **Timing lines:** Spaces may follow a colon of a time, and that colon may be `：`. The arrow may be `→` or `--&gt;`, or have `–` or `—` for its dashes. None of these gets a warning.
- **Speakers:** `<v Ann>`, and `ANN:`, `Ann Lee:`, `ANN (at 10:30):` or `[Ann]:` at the start of a line or after a `<br>`. `Theorem: …` looks like a speaker too, so for lectures you may want `parse(text, :capitals)`, which leaves names with lower-case letters as text unless they're in brackets, or `parse(text, :tags_only)`. No-break spaces and direction marks in front of a label, a dash or `>>` are passed over. Those before a label go with it, and the others stay in the text.
- **Changes of speaker:** `>>`, `—`, `–` or `-` at the start of a line, but not `--` or `–-`, nor `-` or `–` directly before a digit.
- **Styles:** `<b>`, `<i>`, `<u>`, `<s>`, `<font color>`, `<c.yellow>`, `<ruby>`, `{\i1}` and the like, and references such as `&amp;`. Anything else, such as `<inaudible>`, stays in the text.
- **Ruby:** A reading that's closed in its cue, by `</rt>` or `</ruby>`, is left out of `text()`, `words()` and speakers' names. Its spans have `style.ruby_text`, and `is_spoken` is false, but one inside a label goes with that label. What follows an `<rt>` that's never closed stays in the text.

**Telling who speaks has limits.** A label needs a plain colon, with a space, a tab or the line's end
after it, so `BO:Me.` and `[田中]：はい` have none. It isn't read on a line where a voice tag begins or
is still open, and a dash or `>>` doesn't end that tag's turn. A change of speaker that isn't
recognized, such as `-20, I think.` or `bo smith: Me.`, leaves the words with the speaker before,
with no warning.

NOTES.md has the finer rules.

## The transcript
Its words are the cues' words, in the track's order, less repeats. A passage's text has one space
between words, but none where only a timestamp parts them. A new passage begins:

- at a turn that names another speaker.
- at a turn that names nobody and begins with a dash or `>>` that marks a change. It has no speaker. Other unnamed turns go on with the speaker before them, even across cues.
- where a skipped cue stands in the file between two words. The speaker doesn't carry over.
- at a word that starts 3 seconds or more after the passage's end. The speaker carries over.

**Repeats.** Automatic captions roll, and show each line again. So if a cue starts at most 100 ms
after the one before it ends, the longest run of its first lines that are also that cue's last lines
is left out. Only lines with words count. Two are the same if their spoken text is, spacing aside,
unless their turns name different speakers. The run may be the whole cue only if that lasts under
100 ms or overlaps the one before.

**That has a limit: real speech can look like a repeat.** If someone says "No." at the end of one
cue, and again as the first line of the next, the second is left out with no warning. Use
`track.transcript(:kept)` for captions that don't roll, or where every word matters.

**Search.** A phrase is compared with each passage's text term by term, so a hit stays within one
passage, and hits may overlap. A term is a run of letters and digits with their marks, but each Han,
Hiragana, Katakana or Thai letter is a term by itself. A soft hyphen neither parts a term nor counts
in it, though the words keep it. All else only separates terms, so `well known` finds `Well-known,`
and `know` doesn't. Case is ignored. Accents count, composed or not. Make the transcript once, and
search it as often as you like.

## Shifting a track
When a recording gets a new intro, or its start is trimmed, shift its track by as many milliseconds.
You get a new track to use like any other, and the old one stays as it is.

```stet
import captions/timedtext

fn main() {
  track = timedtext.parse("""
    00:01.000 --> 00:04.000
    ANN: the <00:02.500>second

    00:04.000 --> 00:06.000
    law
    """)

  for amount in [15_000, -3000, -4000, Int.max_value()] {
    moved = track.shifted(amount) catch e {
      Console.print("{e}")
      continue
    }

    for passage in moved.transcript().passages {
      Console.print("{passage.start} to {passage.end}: {passage.text}")
    }
  }
}
```
```
16000 to 21000: the second law
0 to 3000: the second law
0 to 2000: law
the shift would take a time past the largest that a file can give
```

- Every cue, span and word moves. A time that would fall before zero becomes zero, so shifting back won't restore it.
- A cue that would start before zero and end at or before zero is left out. One that's still showing at zero keeps all of its text.
- Each cue with words that's left out gives a `:left_out_by_shift` warning at its line, which holds its `raw` text. That comes after any others on the line, lasts through later shifts, and begins no passage.
- The other cues keep their order and all but their times. Timestamps in `raw` stay as they were written.
- The format, the header and the warnings of damage stay, with the file's line numbers. Overlap warnings are those of the cues that are left.
- The largest time is 9223372036854775807.

## A lost line break
`Two00:00:05,000 --> 00:00:08,000` is read as if a line break stood before the start time, with a
`:missing_line_break` warning that quotes it. What stands in front is speech or a label, by the usual
rules, and line numbers stay those of the file.

That has a limit. The text just before the line's last `-->` has to end in a time that has its digits
in the same places as the end time, and the cue mustn't end before it starts. Nor is a comment or a
header parted, or a line that can be read as it stands, such as `200:00:05,000 --> 00:00:08,000`.
And `-00:00:05,000 --> 00:00:08,000` has a negative time, so its cue is skipped and quoted.

## A lost or extra byte
In UTF-16, one lost or extra byte puts every later character out of step, and leaves the file with
an odd number of bytes. Such a file is put back in step at the place that gives it the most line
breaks, and among those, the most ASCII characters. U+FFFD stands there, with an
`:unreadable_character` warning. The cue that it's in may be garbled or skipped, and the others are
read as usual. A file with an even number of bytes is always read as it stands.

That has a limit.
- It mends one byte in a file, after the byte order mark. If the file has a second one, or is also cut off inside a character, many cues may be lost, and there may be no warning.
- If no place gains a line break, as in the last line, the file is taken to be cut short.
- Text can mislead it where a Gurmukhi, Gujarati, Malayalam or Sinhala character is directly beside one whose code ends in 00, as in `ਅ一`. Out of step, those can spell a line break.
- A byte in a blank line may cost one of the two cues beside it.
- The cue above may gain text: the front of the damaged cue, if no blank line parts them or an extra byte falls inside a character, or the rest of a damaged comment. And a file whose WEBVTT line is damaged is read as numbered.

## Words that stay out of the text
These are the ways that words can be missing from `text()` with no warning.

- **A cue's label:** a number directly above a timing line, or in a headed file, a line that's alone between a blank line and a timing line.
- **A speaker's name,** or what looks like one, such as `Theorem:`.
- **Markup:** whatever is inside a known tag, as "and w" is in `u<v and w>0`.
- **A ruby reading** that's closed.
- **A headed file's header, comments, styles and regions,** including speech that starts with NOTE below a stray blank line.
- **Speech that runs into a time or a setting** and leaves it looking usual, as a word does that runs into a region's name.

The transcript also leaves out repeats, and speech that looks like them, unless they're kept.

## What's proved
These hold for every text that's given to `parse`. Three steps that they rest on are only tested:

- **Turning bytes into that text.**
- **Telling what a line is:** whether the file is headed, which lines are comments or headers, which are damaged timing lines and not speech, and where a timing line's settings end.
- **Turning a cue's `raw` text into `text()`, speakers, styles and timed words.** So it's proved that a line reaches `raw`, and that a cue's words reach the transcript, but not that each word of `raw` is among those words.

**Reading a file**
- **Lost line breaks.** Putting one back loses none of the line, and a warning quotes that line. A timing line that can be read is never parted. Cues keep the file's line numbers. Which lines are parted, and where, is only tested. In the rules below, each part counts as a line.
- **Usual timing lines.** A line such as `01:02:03,456 --> 01:02:04,000` that doesn't end before it starts gives a cue with exactly those times, whatever the other lines hold. Each time may have either decimal mark, and has two digits of hours or none. A space and printable ASCII may follow.
- **Other timing lines.** Each one that can be read gives a cue with the times that were read, unless it's a comment or ends before it starts. Which ones can be read, and that their times are read rightly, is only tested.
- **Order.** No cue comes twice. Cues are in order of start time, and in the file's order if they start together. Warnings are in order of line.
- **Numbers.** A line with only a number is a cue's `label` just when it's directly above that cue's timing line. A number inside a cue that no timing line follows directly stays in `raw`, unless it's in a comment.
- **A cue's lines.** `raw` is any speech on the timing line, and then each line down to the next timing line, once and in order. It leaves out only blank lines, comments, headers and the next label. A line can't be taken for a timing line unless it has an arrow, or starts with a digit and has a colon.
- **No line is lost.** Each line that isn't blank is a cue's label or timing line, is in a cue's `raw` text, or is quoted in a warning. The one exception is a headed file's paragraph that begins with WEBVTT, NOTE, STYLE or REGION, down to the first readable timing line in it. Noticing a cue that ran into another line is only tested.
- **Timestamps.** The check on a timestamp in the text accepts it just when it's inside its cue and doesn't go back. Finding timestamps, and giving their times to words, is only tested.

**Using a track, shifted or not**
- **The lookup.** `showing_at` returns each cue that's showing, once and in the track's order, and no other.
- **Overlaps.** Each cue that overlaps an earlier one gets an overlap warning, and each such warning names two cues that do overlap.
- **The transcript's words.** It has each of the cues' `words()` once, in order, with its own times and its cue's line. Only repeats are left out, and none if they're kept. A cue's repeats are the longest run that the rule allows. Dividing a cue into the lines that are compared, each with its text and speaker, is only tested.
- **Passages.** None is empty. Each has the earliest start and latest end of its words, and its text is those words with at most one space between them. Who speaks a passage, where it begins and where that space is left out are only tested.
- **Search.** There's one hit for each place where a passage has the phrase's terms in a row, in order, and no other. A phrase with no terms has none. A hit has its passage's speaker, the words that it touches, and their earliest start and latest end. Splitting text into terms, and ignoring case, soft hyphens and how accents are composed, is only tested.

**Shifting**
- **Which cues are left.** A cue is left out just when it would start before zero and end at or before zero. The rest keep their order.
- **Times.** Each start and end of a cue, span or word is the old time plus the amount, or zero if that's negative. So from zero on, the same cues show at each moment of the recording as before.
- **What stays.** A cue keeps its words, styles, speakers, label, settings, line and `raw` text. The track keeps its format and header, and every warning but those of overlaps.
- **No words are lost.** A cue with words is kept, or its `raw` text is quoted in a warning at its line. Overlaps aside, every new warning is one of those, for a cue that was left out. That there's just one for each such cue, and that it comes last on its line, is only tested.
- **Refusal.** A shift fails just when a time would pass the largest.

**No crash or hang**
- No call can panic, short of running out of memory. But `format_time` takes only times from zero on, and your own code panics if it passes a negative one, as `cue.start - 5000` may be.
- `parse`, `parse_bytes`, `showing_at`, `words`, `transcript`, `search` and `shifted` always end. How long they take is only tested.

The main claims are in timedtext.stet. The others are in src/: run_ins.stet and timed_spans.stet for
reading, and cue_lines.stet, repeats.stet, passages.stet and transcript.stet for the transcript. Most
of their terms are defined in src/reader_rules.stet and src/shifts.stet. They take the claims of
Stet's `std`, `unicode` and `html` as given. No rule is left to a check at run time.

## What's only tested
- That damage leaves the text of the cues around it alone. Tests drop, add or change a character at each place in a timing line, drop or add a line break at each place in a cue, cut a file short at each byte, and replace whole cues with generated junk.
- That a lost or extra byte in UTF-16 costs no other cue, within its limit. Tests lose or add one at each place in generated files, in several scripts.
- That a file whose timing lines ran into the lines above gives the cues and warnings of the sound file, and that each spelling of a timing line, sound or damaged, is read as the usual one is.
- That each timing line gives a cue or a warning, whichever line breaks are lost, unless it ends up in a comment of one line.
- That each spoken word reaches one cue's `text()` and `words()`, or a warning. A test follows every word of generated files with tags and labels, as their line breaks are damaged, lines are lost and the end is cut off. It allows for a word that looks like a cue's label or a part of a speaker's name, as listed above.
- That direction marks before a label, and closed readings in a name, never change who speaks. Tests put them into generated lines, and compare the passages with those of the plain lines.
- The decoding of speakers, styles, ruby readings, word times, settings, headers and encodings. The samples are written by hand or generated, and haven't been compared with another reader's results.
- That a negative start time is damage, and not a lost line break.
- That whole transcripts of generated files, and searches of them, are what slow and plain versions of the rules give. No real rolling captions have been tried.
- The other warnings, and that a cue gets just one overlap warning, which names the nearest cue.
- Speed. A file of 200,000 cues is read, with a lookup at each one, in under a second. Shifting it takes about 0.1 s. Files built to be slow, with a million tags or with cues that all overlap, take about as long. Reading 200,000 rolling cues and making their transcript takes about a second, and a search of it about 50 ms. A search takes linear time, even if a long phrase has a hit at every word. Finding repeats doesn't always: two cues of 200,000 lines each, with speakers placed to make it slow, take a few seconds.
