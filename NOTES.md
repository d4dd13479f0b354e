# Notes

## Rules that must always hold
1. Every time that's read is the exact whole number of milliseconds that the file gives, with either decimal mark.
2. Every readable timing line gives me a cue, with or without blank lines and numbers. One damaged cue never costs me the cues around it.
3. When a timing line runs into the line above, within the limit that README.md gives, I get the cues that I'd have had without the damage, and a warning.
4. A line holding only a number is a label only when a timing line follows it directly. Otherwise it stays in the spoken text.
5. No spoken text disappears without a warning, except in the ways that README.md lists under "Words that stay out of the text".
6. When I ask what's showing, I get every cue that has started and hasn't ended, and no other.
7. I'm warned of each cue that starts while another is showing, and never of cues that only touch.
8. The transcript has every word of every cue exactly once, in order and with its own times, except for the repeats.
9. A search gives every place where the phrase is in a passage, and no other.
10. No file, phrase or amount of shift crashes or hangs my program.
11. Each time in a shifted track is exactly the old time plus the amount, or zero if that's negative.
12. One lost or extra byte in UTF-16 never costs me the cues around it, within the limit that README.md gives.
13. Direction marks before a label, and closed readings in a name, never change who speaks.
14. A shift either keeps a cue that has words, or quotes it in a warning.

## Other rules
- Numbered means SubRip (.srt), and headed means WebVTT (.vtt).
- The digits after the decimal mark are a fraction, so `,5` is 500 ms and `,1000` is 100 ms. Digits past the third are dropped, with a warning if the end time has more of them than the start, since they may be a spoken number that lost its line break.
- Minutes or seconds of 60 or more after a colon are damage. A bare `10:30` isn't a time.
- An arrow may have any number of dashes, and needs no spaces around it.
- A line is a damaged timing line if it has an arrow and a time at its start or after the arrow, starts with two times (unless words stand both between and after them), is a full time with no words, or is a time such as `01:02.345` with only dashes after it. So is any line with `-->` that's first in the file or below a blank line, with or without a number between. Other arrows and times are speech. A full time alone on a line, such as `01:23:45.6`, is thus damage even inside a sound cue, whose lines from there on go to the warning.
- Those rules hold however the colons and the arrow are spelled. But a line with no time and an arrow other than `-->`, such as `Intro → Part 1`, is still a label if it's alone between a blank line and a timing line.
- A timing line that ran into the line above is found by its arrow in any spelling, though one other than `-->` with no start time before it is passed over. What's left in front is a line like any other, so it may give another cue with the same `line`.
- A timing line with only a minus sign in front, directly against its start time, is damaged. That sign is `-` or `−`, and may be indented. Other dashes are text that ran into the line, and so is a negative number, as in `-500:00:05,000 --> 00:00:08,000`.
- A timing line that runs into the end of a readable one, after a space, is speech. The first cue is kept and takes the other's text, with a warning.
- A cue that ends before it starts is skipped. One with no length or no text is kept, and one with no length never shows or overlaps.
- Words such as `align:start` after the end time are settings. Anything after them is spoken text. A setting that neither format has, or one with an odd value, may be speech too, so it's kept with a warning. Speech that leaves a setting looking usual, such as a word that runs into a region's name, gets none.
- Text that's alone between a blank line and a timing line is a label: a name in a headed file, and a damaged number in a numbered one. Without that blank line, it's the speech of the cue above.
- Text below a blank line stays in the cue above, with a warning, unless it's a label or a comment. So does the front of a timing line that's broken too early to be known for one, such as `00:00:0`.
- A line of whitespace is a blank line, except directly below a timing line, where it's padding.
- Numbers are only checked in a numbered file, and may start anywhere. A cue with none gets a warning only if another cue has one.
- In a headed file, NOTE, STYLE, REGION and repeated WEBVTT blocks are left out with no warning. Each needs a blank line above it, and ends at the next blank line or cue. So a NOTE is a comment below a blank line, even a stray one, and is speech elsewhere. A first line with an arrow and then a time is a damaged timing line instead, unless it's a NOTE of just that line.
- In a headed file, a line that's just WEBVTT and is directly below speech begins a joined segment's header. It's left out with a warning, down to the next blank line, number or timing line.
- Cues that start together keep the file's order, except that those which a shift brings to zero keep the order that they had. A cue gets at most one overlap warning, which names the nearest earlier cue that's still showing.
- Whatever is inside a known tag, as in `<font …>` or `<lang …>`, is markup and not speech, even if damage put it there. It's still in the cue's `raw` text. A mail address in angle brackets isn't a tag, but `u<v and w>0` has a voice tag.
- Styles such as italic don't nest, so in `<i>a <i>b</i> c</i>`, "c" is plain. Colors do.
- Styles and speakers end with their cue. Inside it, a speaker lasts until the next label or voice tag, or for a label, until a later line of speech starts with a dash or `>>` that marks a change.
- `Alice:` is a speaker by default, and so are its look-alikes, such as `Theorem:`, `O(n):`, `Thanks. BOB:` and `HERE'S THE THING:`. Only `:tags_only` keeps them all as text.
- A name in a label has up to four words, each capitalized, a number or a particle such as "van". It may follow a dash or `>>`, and have remarks in parentheses after it. If any of it is in a script without capitals, it needs brackets or a voice tag.
- A colon inside a label's closed parentheses or brackets doesn't end it. Brackets with a colon and no letter, as in `[00:01:23]:`, are text, but `[10:30 AM]:` is a name.
- The direction marks are U+061C, U+200E, U+200F, U+202A to U+202E and U+2066 to U+2069, and the no-break spaces are U+00A0, U+2007 and U+202F. They're also passed over between a dash or `>>` and a label. Anywhere else, a direction mark is a character like any other, even in a name.
- A line in an open voice tag is that voice's, and a name alone on a line speaks the line below it, even if that line starts with `>>` or `—`.
- Labels aren't looked for inside a voice tag, or where no word follows them in the cue.
- Where the speaker doesn't change, the spaces around a `<br>` are kept. A speaker doesn't change at a line break that's written as `&#10;`.
- A ruby reading may go over several lines of its cue. One that's ended by a new `<ruby>` isn't closed, so it stays in the text.
- Labels, dashes and `>>` are looked for in a line without its closed readings. A label may go over a line break that's inside one, and then counts as being on the line of its colon.
- A timestamp in the text that can't be read, goes back or is outside its cue is ignored, with a warning.
- Older encodings such as Windows-1252 aren't guessed. Their letters outside ASCII become U+FFFD, with a warning for each line.
- Where several places suit a lost or extra byte equally, the first is taken, so text with no ASCII may be garbled in front of the damage too. Its U+FFFD never stands alone below a cue's label, but takes the place of that line break. Line numbers from there on may be one off, as they may if the byte was in a line break.
- Repeats go by the lines of a cue's `text()`, so a turn, a `<br>` and `&#10;` each begin one. Case, punctuation and the spelling of accents all count. A cue with no words still stands between its neighbors, so they aren't compared, but a skipped one doesn't.
- Two lines may differ in the amount and kind of their whitespace, but not in whether there is any. So `now here` doesn't repeat `nowhere`.
- The new lines of a named turn belong to the speaker whom it names, even if it begins in a repeat. After `Go`, the cue `ANN: Go` / `on` gives "on" to ANN, in a new passage.
- Two names are the same speaker only if they're written the same, so `Ann` isn't `ANN`.
- A turn that has a name and no words still changes the speaker, unless it stands above a repeat.
- A skipped cue is one with an `:unreadable_timing` or `:ends_before_start` warning. It parts two words whichever of them is first in the file.
- In a search, letters, digits and marks are Unicode's categories L, Nd and M, so `²` only separates terms, as does a mark with no letter or digit before it. The signs that Japanese scripts share, such as `ー`, are terms by themselves. Case is folded in full and for no one language, so `ß` is `ss`, but `İ` isn't `i`.
- A hit's words run from the first that it touches to the last, with any between them that have no terms.
- A shift leaves out a cue that would start before zero and end at or before zero. One with no length that lands exactly on zero is kept.
- A cue has words if its `words()` has any. So a shift gives no warning for one that has only tags, a speaker's name or a closed reading. Where cues share a line, their warnings are in the order that they were left out.
- A shifted track's overlap warnings are those of its own cues. All other warnings stay, even on a cue that's left out.
- A shift is refused if any time would pass 9223372036854775807, the largest that a file can give.
- A shift never joins words. The two of `sing<00:02.000>ing` stay two, even if both are then from 0 to 0.
