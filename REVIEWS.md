# Reviews

## 2027-01-08, at 0a20b66
One bug was found, in telling who speaks. None was found in shifting.

Below, a file is headed unless it says otherwise. Its cues last a second each and touch, from 1000
on, unless their times are given. Semicolons part the cues, and a slash is a line break.

### What was tried
- 30,000 files built from a known answer, with either format, three line endings, UTF-8 and UTF-16,
  ties, skipped cues and missing blank lines and numbers. Each was shifted up to three times, by
  amounts at its cues' edges and at the largest time. Cues, words, overlaps, refusals, passages and
  hits all matched a model written from the tickets.
- 41,000 Unicode characters inside a word, searched for in other cases and compositions.
- About 100 files by hand: speech that looks like a time, a tag or a name, damaged timing lines, a
  file joined to itself, one inside a cue, one cut short and one in an old encoding.
- 25 large files, of 200,000 cues, lines or tags. Each was read, made a transcript, searched and
  shifted in under 2 s in all.

### Bug
**1. A new speaker whose first word is a number is quoted as the speaker before.**

- Input: `ANN: How many?`; `>>20, I think.`; `I took them.`
- Right answer: ANN's "How many?", and then a passage with no speaker, ">>20, I think. I took them."
  README.md begins a passage "at a turn that names nobody and begins with a dash or `>>`", and `>>`
  can't be a minus sign. `>>Twenty, I think.` does begin one.
- What it did: one passage, ANN's "How many? >>20, I think. I took them.", with no warning.
- It's the same inside a cue. `ANN: How many?` / `>>20, I think.` is one turn of ANN's, though by
  NOTES.md her turn lasts "until a line starts with a dash or `>>`". `>> 20, I think.` gives two.
- It's also the same with a long dash: `ANN: When?`; `—1945.` is all ANN's.

### For the owner to decide
These follow the written rules or look deliberate, but could hurt a user. Each was seen, and none
gets a warning unless it says so.

**Words that go to the wrong speaker**
- `ANN: How many?`; `-20, I think.` is all ANN's, and so is a line that begins with `--`. Tests ask
  for this, as for `-5 degrees`, but README.md and NOTES.md give no such exception. Many subtitles
  put no space after a speaker's dash.
- A name that isn't taken for a label goes on with the speaker before. `Ann Lee: Who?`;
  `bo smith: Me.`; `Lee, Cy: And me.`; `田中: はい` is one passage of Ann Lee's. Meeting transcripts
  have such names.
- An unseen character hides a change of speaker. After `ANN: Who?`, each of `&lrm;BO: Me.`,
  `&lrm;- Me.` and `&nbsp;- Me.` is ANN's.
- A look-alike of a name lasts past its cue. `ANN: Look.`; `Theorem: heat flows.`; `So it does.`
  gives the last two cues to "Theorem", and a search for "theorem" finds nothing.
- A name is lost with a cue that's all repeat. `ANN: Agreed?` from 1000 to 3000; `Yes.` from 3000 to
  4000; `BO: Yes.` from 3500 to 4500; `I signed it.` from 4500 to 6000 is ANN's "Agreed? Yes. I
  signed it." The only warning is of the overlap.
- A shift that leaves out the cue with the name leaves its speaker unknown. `ANN: one`; `two`,
  shifted by -2000, is nobody's "two".

**Words that are lost, or come twice**
- `Did you?` / `No.`; `No.` / `I did not.` has one "No." in its transcript.
- Rolling captions with a name alone on a line aren't seen to repeat. `one` / `two` / `>> BO:`;
  `two` / `>> BO:` / `three` has "two" twice, and ">> BO:" as speech.
- `a List<U> here` is "a List here". `if u<v and w>0 then` gives "0 then", and the cues after it, to
  a speaker named "and w".
- One lost `</rt>` costs the speech after it. `<ruby>漢<rt>かん字<rt>じ</rt></ruby>` is just 漢.
- A stray blank line above speech loses it, if it starts with NOTE, as `NOTE the sign.` does. Any
  other single line there becomes a label, if the next timing line is directly below it.

**Times**
- An end time that's broken by a space is read short. In a numbered file,
  `00:00:05,000 --> 00:00:08 ,500` ends at 8000, and ",500" is speech.
- A timing line with enough damage is speech. Directly below `One`, the lines
  `0O:00:05,000 - 0O:00:08,000` / `Two` join One's cue and take its times.
- A cue whose number runs into its timing line, as in `200:00:05,000 --> 00:00:08,000`, is skipped,
  with a warning.
