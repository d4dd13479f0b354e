# Notes

## Open questions about the spec
- **Whose is text that follows a blank line, with no timing line above it?** It may be the rest of a cue, or a cue whose timing line is wholly gone. The spec takes boundaries from timing lines and keeps a lone number in the spoken text, so it stays in the cue above, with a warning. So does the front of a timing line that's broken too early to be known for one, such as `00:00:0`. A damaged cue then adds to its neighbor's text, though it takes nothing away.
- **Is a line between a blank line and a timing line a cue's name, or speech?** WebVTT says that it's a name, so in a headed file it becomes the `label`, with no warning. If the file has a stray blank line inside a cue and none below it, that takes the cue's last line. A spoken number that's directly above a timing line goes the same way, by the spec's rule.
- **Which styles are "numbered" and "headed"?** They're taken to be SubRip (.srt) and WebVTT (.vtt).
- **Is `Alice: hello` a speaker label?** Podcast and meeting tools write theirs that way, so it is by default. But `Theorem: …` looks the same, so a caller can turn it off. A capitalized word that runs into a label, when a line break is lost, likewise becomes part of the name. `O(n): …`, `Thanks. BOB: …` and `HERE'S THE THING: …` pass for labels too, and only `:tags_only` keeps them all as text. None of these gets a warning, and the words aren't in `text()`.
- **How much like a timing line may speech look?** `01:23:45.6` alone on a line counts as a damaged timing line, so a sound cue loses its lines from there on to a warning.
- **Is a NOTE in the wrong place a comment, or speech?** In a headed file, speech that starts with the word NOTE below a stray blank line is dropped, and a comment with no blank line above it is spoken. Neither gets a warning, since valid files look the same. A warning on every comment would be the alternative.
- **Is `00:00:01,1000` 1.1 seconds, or a writer's rounding of 2?** It's read as 1.1, with a warning only when it's the end time.
- **Do styles nest?** In `<i>a <i>b</i> c</i>`, "c" isn't italic, though WebVTT says it is. Counting the tags would mend that, but a SubRip cue that opens `<i>` on each line and closes it once would then stay italic.
- **Should `if u<v and w>0` be text?** It's also a valid voice tag, so "and w" becomes a speaker, with no warning.

## Rules that must always hold
1. Every time is the exact whole number of milliseconds that the file gives, with either decimal mark.
2. Every readable timing line gives me a cue, with or without blank lines and numbers. One damaged cue never costs me the cues around it.
3. When a timing line runs into the line above, within the limit that README.md gives, I get the cues that I'd have had without the damage, and a warning.
4. A line holding only a number is a label only when a timing line follows it directly. Otherwise it stays in the spoken text.
5. No spoken text disappears without a warning.
6. When I ask what's showing, I get every cue that has started and hasn't ended, and no other.
7. I'm warned of each cue that starts while another is showing, and never of cues that only touch.
8. No file crashes or hangs my program.

## Other rules
- The digits after the decimal mark are a fraction, so `,5` is 500 ms. Digits past the third are dropped, with a warning if the end time has more of them than the start, since they may be a spoken number that lost its line break.
- Minutes or seconds of 60 or more after a colon are damage. A bare `10:30` isn't a time.
- An arrow may have any number of dashes, and needs no spaces around it.
- A line is a damaged timing line if it has an arrow and a time at its start or after the arrow, starts with two times (unless words stand both between and after them), is a full time with no words, or is a time such as `01:02.345` with only dashes after it. So is any line with `-->` that's first in the file or below a blank line, with or without a number between. Other arrows and times are speech.
- Those rules hold however the colons and the arrow are spelled. But a line with no time and an arrow other than `-->`, such as `Intro → Part 1`, is still a label if it's alone between a blank line and a timing line.
- A timing line that ran into the line above is found by its arrow in any spelling, though one other than `-->` with no start time before it is passed over. What's left in front is a line like any other, so it may give another cue with the same `line`.
- A timing line that runs into the end of a readable one, after a space, is speech. The first cue is kept and takes the other's text, with a warning.
- A cue that ends before it starts is skipped. One with no length or no text is kept, and one with no length never shows or overlaps.
- Words such as `align:start` after the end time are settings. Anything after them is spoken text. A setting that neither format has, or one with an odd value, may be speech too, so it's kept with a warning. Speech that leaves a setting looking usual, such as a word that runs into a region's name, gets none.
- Text that's alone between a blank line and a timing line is a label: a name in a headed file, and a damaged number in a numbered one. Without that blank line, it's the speech of the cue above.
- A line of whitespace is a blank line, except directly below a timing line, where it's padding.
- Numbers are only checked in a numbered file, and may start anywhere. A cue with none gets a warning only if another cue has one.
- In a headed file, NOTE, STYLE, REGION and repeated WEBVTT blocks are left out with no warning. Each needs a blank line above it, and ends at the next blank line or cue. A first line with an arrow and then a time is a damaged timing line instead, unless it's a NOTE of just that line.
- In a headed file, a line that's just WEBVTT and is directly below speech begins a joined segment's header. It's left out with a warning, down to the next blank line, number or timing line.
- Cues that start together keep the file's order. A cue gets at most one overlap warning, which names the nearest earlier cue that's still showing.
- Whatever is inside a known tag, as in `<font …>` or `<lang …>`, is markup and not speech, even if damage put it there. It's still in the cue's `raw` text. A mail address in angle brackets isn't a tag.
- Styles and speakers end with their cue. Inside it, a speaker lasts until the next label or voice tag, or for a label, until a line starts with a dash or `>>`.
- A name in a label has up to four words, each capitalized, a number or a particle such as "van". It may follow a dash or `>>`, and have remarks in parentheses after it. If any of it is in a script without capitals, it needs brackets or a voice tag.
- Labels aren't looked for inside a voice tag, or where no word follows them in the cue.
- Where the speaker doesn't change, the spaces around a `<br>` are kept. A line break written as `&#10;` starts no line.
- A ruby reading may go over several lines of its cue. One that's ended by a new `<ruby>` isn't closed, so it stays in the text.
- A timestamp in the text that can't be read, goes back or is outside its cue is ignored, with a warning.
- Older encodings such as Windows-1252 aren't guessed. Their letters outside ASCII become U+FFFD, with a warning for each line.
