# Notes

## Rules that must always hold
1. Every time that's read is the exact whole number of milliseconds that the file gives, with either decimal mark.
2. Every readable timing line gives me a cue, with or without blank lines and numbers. One damaged cue never costs me the cues around it.
3. When a timing line runs into the line above, within the limit that README.md gives, I get the cues that I'd have had without the damage, and a warning.
4. A line holding only a number is a cue's label only when a timing line follows it directly. Otherwise it stays in the spoken text.
5. No spoken text disappears without a warning, except in the ways that README.md lists under "Words that stay out of the text".
6. When I ask what's showing, I get every cue that has started and hasn't ended, and no other.
7. I'm warned of each cue that starts while another is showing, and never of cues that only touch.
8. The transcript has every word of every cue exactly once, in order and with its own times, except for the repeats.
9. A search gives every place where the phrase is in a passage, and no other.
10. No file, phrase or amount of shift crashes or hangs my program.
11. Each time in a shifted track is exactly the old time plus the amount, or zero if that's negative.
12. One lost or extra byte in UTF-16 never costs me the cues around it, within the limit that README.md gives.
13. Direction marks before a speaker's label, and closed readings in a name, never change who speaks.
14. A shift either keeps a cue that has words, or quotes it in a warning.

## Other rules
### Timing lines
- A time is `01:02:03,456`, `02:03.456` or `01:02:03`. Minutes or seconds of 60 or more after a colon are damage. A bare `10:30` isn't a time.
- The digits after the decimal mark are a fraction, so `,5` is 500 ms and `,1000` is 100 ms. Digits past the third are dropped, with a warning if the end time has more of them than the start, since they may be a spoken number that lost its line break.
- An arrow may have any number of dashes, and needs no spaces around it. It may be `→` or `--&gt;`, or have `–` or `—` for its dashes. A time's colon may be `：`, and spaces may follow it. None of these spellings gets a warning or changes the rules. But a line with no time and an arrow other than `-->`, such as `Intro → Part 1`, is still a cue's label if it's alone between a blank line and a timing line.
- A line is a damaged timing line if it has an arrow and a time at its start or after the arrow, starts with two times (unless words stand both between and after them), is a full time with no words, or is a time such as `01:02.345` with only dashes after it. So is any line with `-->` that's first in the file or below a blank line, with or without a number between. Other arrows and times are speech. A full time alone on a line, such as `01:23:45.6`, is thus damage even inside a sound cue, whose lines from there on go to the warning.
- A timing line with only a minus sign in front, directly against its start time, is damaged. That sign is `-` or `−`, and may be indented. Other dashes are text that ran into the line, and so is a negative number, as in `-500:00:05,000 --> 00:00:08,000`.
- A timing line that ran into the line above is found by its arrow in any spelling, though one other than `-->` with no start time before it is passed over. What's left in front is a line like any other, so it may give another cue with the same `line`. The warning is `:missing_line_break`.
- A timing line that runs into the end of a readable one, after a space, is speech. The first cue is kept and takes the other's text, with a warning.
- Words such as `align:start` after the end time are settings. Anything after them is spoken text. A setting that neither format has, or one with an odd value, may be speech too, so it's kept with a warning.

### Cues and what stands between them
- A cue that ends before it starts is skipped. One with no length or no text is kept, and one with no length never shows or overlaps.
- A cue gets at most one overlap warning, which names the nearest earlier cue that's still showing.
- In a numbered file, text that's alone between a blank line and a timing line is a damaged number, and so the cue's label. Without that blank line, it's the speech of the cue above in either format.
- Numbers are only checked in a numbered file, and may start anywhere. A cue with none gets a warning only if another cue has one.
- Text below a blank line stays in the cue above, with a warning, unless it's a label or a comment. So does the front of a timing line that's broken too early to be known for one, such as `00:00:0`.
- A line of whitespace is a blank line, except directly below a timing line, where it's padding.
- In a headed file, a NOTE, STYLE, REGION or repeated WEBVTT block needs a blank line above it, and ends at the next blank line or cue. Elsewhere a NOTE is speech. A first line with an arrow and then a time is a damaged timing line instead, unless it's a NOTE of just that line.
- In a headed file, a line that's just WEBVTT and is directly below speech begins a joined segment's header. It's left out with a warning, down to the next blank line, number or timing line.

### Encodings
- A bad byte becomes U+FFFD, with an `:unreadable_character` warning for each line that has one. Older encodings such as Windows-1252 aren't guessed, so that happens to their letters outside ASCII.
- UTF-16 with an even number of bytes is read as it stands. With an odd number, it's put back in step at the first place that gives the most line breaks, and among those the most ASCII, so text with no ASCII may be garbled in front of the damage too. U+FFFD stands at that place, but never alone below a cue's label, where it takes the place of the line break. Line numbers from there on may be one off, as they may if the byte was in a line break.

### Markup
- `<b>`, `<i>`, `<u>`, `<s>`, `<font color>`, `<c.yellow>`, `<lang …>`, `<ruby>`, `{\i1}` and the like are decoded, as are references such as `&amp;`. Anything else, such as `<inaudible>` or a mail address in angle brackets, stays in the text.
- Styles end with their cue. Those such as italic don't nest, so in `<i>a <i>b</i> c</i>`, "c" is plain. Colors do.
- A ruby reading may go over several lines of its cue. Its spans have `style.ruby_text`, and if it's closed, `is_spoken` is false. One that's never closed, or is ended by a new `<ruby>`, stays in the text.
- A timestamp in the text that can't be read, goes back or is outside its cue is ignored, with a warning.

### Speakers
- A label or a change mark may stand at the start of a line or after a `<br>`, but not after `&#10;`. Where the speaker doesn't change, the spaces around a `<br>` are kept.
- A speaker's label is a name and a colon, which may follow a change mark. The name is in brackets, or has up to four words, each capitalized, a number or a particle such as "van", and then any remarks in parentheses. So `O(n):`, `Thanks. BOB:` and `HERE'S THE THING:` are labels, but a name with any script that has no capitals needs brackets or a voice tag. A colon inside closed parentheses or brackets doesn't end a label. Brackets with a colon and no letter, as in `[00:01:23]:`, are text, but `[10:30 AM]:` is a name. A label that no word follows in its cue is text too, and a closed reading counts as such a word only after a line break or a `<br>`.
- A change mark is `>>`, `—`, `–` or `-`, but not `--` or `–-`, nor `-` or `–` directly before a digit.
- A turn lasts until the next label or voice tag, or the end of its cue. Outside a voice tag, a change mark ends it too. But a name alone on a line speaks the line below it, even if that starts with `>>` or `—`.
- Labels and change marks are looked for in a line without its closed readings. A reading inside a label goes with it. If that has a line break, the label counts as being on the line of its colon.
- Direction marks (U+061C, U+200E, U+200F, U+202A to U+202E and U+2066 to U+2069) and any whitespace are passed over in front of a name, and go with its label. In front of a change mark, the only whitespace that's passed over is ASCII and the no-break spaces U+00A0, U+2007 and U+202F. Anywhere else, a direction mark is a character like any other, even in a name.
- A turn loses the ASCII whitespace at its ends, and any spans there that are only whitespace. But no-break spaces and direction marks in front of a change mark stay in the text, unless a label follows it.
- Two names are the same speaker only if they're written the same, so `Ann` isn't `ANN`.

### Transcripts and searches
- A passage begins at a turn that names another speaker, even one with no words, unless that stands above a repeat. It also begins, with no speaker, at an unnamed turn with a change mark. Other unnamed turns go on with the speaker before them, even across cues.
- A pause runs from a passage's end to the next word's start, and the speaker carries over it. No speaker carries over a skipped cue, which is one with an `:unreadable_timing` or `:ends_before_start` warning. That parts two words if it stands between them in the file, whichever of them is first.
- A passage's text has one space between words, but none where only a timestamp parts them.
- If a cue starts at most 100 ms after the one before it ends, its repeats are the longest run of its first lines that are also that cue's last lines. The run may be the whole cue only if that lasts under 100 ms or overlaps the one before. A cue with no words still stands between its neighbors, so they aren't compared, but a skipped one doesn't.
- Repeats go by the lines of a cue's `text()` that have words, so a turn, a `<br>` and `&#10;` each begin one. Two lines are the same if their text is, unless their turns name different speakers. Case, punctuation and the spelling of accents all count. The amount and kind of whitespace don't, but `now here` doesn't repeat `nowhere`.
- The new lines of a named turn belong to the speaker whom it names, even if it begins in a repeat. After `Go`, the cue `ANN: Go` / `on` gives "on" to ANN, in a new passage.
- A search term is a run of letters and digits with their marks, which are Unicode's categories L, Nd and M. But each Han, Hiragana, Katakana or Thai letter is a term by itself, as is a sign that Japanese scripts share, such as `ー`. A soft hyphen neither parts a term nor counts in it, though the words keep it. All else only separates terms, including `²` and a mark with no letter or digit before it.
- Case is folded in full and for no one language, so `ß` is `ss`, but `İ` isn't `i`. An accent matches whether or not it's composed.
- Hits may overlap. A hit's words run from the first that it touches to the last, with any between them that have no terms.

### Shifts
- A shift gives no warning for a cue whose `words()` is empty, such as one with only tags, a speaker's name or a closed reading.
- A `:left_out_by_shift` warning is at its cue's line and holds its `raw` text. Such warnings come after any others on the line, in the order that their cues were left out, and begin no passage.
- A shift never joins words. The two of `sing<00:02.000>ing` stay two, even if both are then from 0 to 0.
