# Notes

## Open questions about the spec
- **Whose is text that follows a blank line, with no timing line above it?** It may be the rest of a cue, or a cue whose timing line is wholly gone. The spec takes boundaries from timing lines and keeps a lone number in the spoken text, so it stays in the cue above, with a warning. In that one case a damaged cue adds to its neighbor's text, though it takes nothing away.
- **Which styles are "numbered" and "headed"?** They're taken to be SubRip (.srt) and WebVTT (.vtt).
- **Is `Alice: hello` a speaker label?** Podcast and meeting tools write theirs that way, so it is by default. But `Theorem: …` looks the same, so a caller can turn it off.

## Rules that must always hold
1. Every time is the exact whole number of milliseconds that the file gives, with either decimal mark.
2. Every readable timing line gives me a cue, with or without blank lines and numbers. One damaged cue never costs me the cues around it.
3. A line holding only a number is a label only when a timing line follows it directly. Otherwise it stays in the spoken text.
4. No spoken text disappears without a warning.
5. When I ask what's showing, I get every cue that has started and hasn't ended, and no other.
6. I'm warned of each cue that starts while another is showing, and never of cues that only touch.
7. No file crashes or hangs my program.
