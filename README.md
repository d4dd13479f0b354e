# timedtext

A Stet package that reads SubRip (.srt) and WebVTT (.vtt) captions and transcripts into timed cues,
with speakers, styles and word timings. It finds cues by their timing lines, so blank lines and
numbers can be missing or wrong. Reading never fails: a damaged cue is skipped, and its lines are in
a warning, so look at the warnings. The package uses no files, network or clock.

Add it to your project with `stet add PATH_TO_THIS_FOLDER captions/timedtext`.

```stet
import captions/timedtext

fn main() {
  track = timedtext.parse("""
    1
    00:00:01,000 --> 00:00:04,000
    ANN: The answer is <00:00:02.500><i>simple</i>:
    42
    2
    00:00:03.500 --> 00:00:05.000
    <v Bo>Is it?
    """)

  for warning in track.warnings { Console.print("{warning}") }
  for cue in track.showing_at(3750) {
    Console.print("{cue.speakers().join(", ")} says {cue.text().replace("\n", " ")}")
  }

  word = track.cues[0].words()[3]
  Console.print("{word.text} at {timedtext.format_time(word.start)}")
}
```
```
line 5: there's no blank line above this cue
line 6: the cue overlaps the one at line 2
ANN says The answer is simple: 42
Bo says Is it?
simple: at 00:00:02.500
```

demo/main.stet is a small lecture search to start from. Build it with
`stet build demo/main.stet -o tmp/demo`, and run `tmp/demo demo/lecture.vtt entropy`.

## Calls
| Call | What it gives |
|-|-|
| `parse(text)` | A Track: its `format`, `header`, `cues` in order of start time, and `warnings` in order of line. |
| `parse_bytes(bytes)` | The same from UTF-8, or from UTF-16 with a byte order mark. Use this for a file, since a bad byte then costs one character. |
| `track.showing_at(ms)` | The cues that have started and haven't ended. A cue that ends at 2000 isn't showing at 2000. |
| `cue.start`, `cue.end` | Whole milliseconds. A cue also has its `label`, `settings`, `line` and `raw` text. |
| `cue.text()`, `cue.speakers()` | The spoken text without tags or speaker labels, and who speaks it. |
| `cue.turns` | Each `speaker`, with `spans` that have `text`, a `style`, a `start` and an `end`. |
| `cue.words()` | Each word, with the times of the timestamps around it, or else the cue's. |
| `format_time(ms)` | A time as `01:02:03.456`. |

Text is decoded, so escape it before you put it in HTML. A Warning has a `line` and a `problem` to
match on, and src/warnings.stet lists those.

## What it decodes
- **Times:** `01:02:03,456`, `01:02:03.456`, `02:03.456` and `01:02:03`, and timestamps such as `<00:02.500>` in the text.
- **Speakers:** `<v Ann>`, and `ANN:`, `Ann Lee:` or `[Ann]:` at the start of a line. `Theorem: …` looks like a speaker too, so for lectures you may want `parse(text, :capitals)`, which leaves names with lower-case letters as text unless they're in brackets, or `parse(text, :tags_only)`.
- **Styles:** `<b>`, `<i>`, `<u>`, `<s>`, `<font color>`, `<c.yellow>`, `<ruby>`, `{\i1}` and the like, and references such as `&amp;`. Anything else, such as `<inaudible>`, stays in the text.

NOTES.md has the finer rules.

## What's proved
- Each timing line that can be read, isn't a comment and doesn't end before it starts gives a cue, whatever the other lines hold. Each cue has the times that were read from its timing line. Splitting the file into lines, and a timing line into its two times, is only tested.
- A time written as `01:02:03,456` or `01:02:03.456` is read as exactly that many milliseconds. The other forms are only tested.
- From the first cue on, each line belongs to just one cue, and a number there is a label exactly when a timing line follows it directly. Telling which lines are numbers or damaged timing lines, and turning a cue's lines into its text, are only tested.
- Cues are in order of start time, and `showing_at` returns every cue that's showing and no other.
- Each cue that overlaps an earlier one gets an overlap warning, and the overlap check names only cues that do overlap.
- A timestamp in the text is accepted exactly when it's inside its cue and doesn't go back. Putting the times on the words is only tested.
- `parse` always ends, and no index or sum in the package's own code can go out of range. Three assumptions about its own data are checked at run time, and would panic. No test has reached them.

## What's only tested
- That damage leaves the text of the cues around it alone. Tests drop, add or change a character at each place in a timing line, and replace whole cues with generated junk.
- That no spoken text is lost, and the decoding of speakers, styles, settings, headers and encodings. The samples are written by hand or generated, and haven't been compared with another reader's results.
- The other warnings.
- Speed. A file of 200,000 cues is read, with a lookup at each one, in under a second. Files built to be slow, with a million tags or with cues that all overlap, take about as long.
