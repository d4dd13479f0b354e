# Reviews

## 2027-01-08, at 0a20b66
One bug was found, in telling who speaks. None was found in shifting.

Below, a file is headed unless it says otherwise. Its cues last a second each and touch, from 1000
on, unless their times are given. Semicolons part the cues, and a slash is a line break.

### What was tried
- 30,000 files built from a known answer, with either format, three line endings, UTF-8 and UTF-16,
  ties, skipped cues and missing blank lines and numbers. Each was shifted up to three times, by
  amounts at its cues' edges and at the largest time. Cues, words, overlaps, refusals, passages and
  hits all matched a model written from the tickets.
- 41,000 Unicode characters inside a word, searched for in other cases and compositions.
- About 100 files by hand: speech that looks like a time, a tag or a name, damaged timing lines, a
  file joined to itself, one inside a cue, one cut short and one in an old encoding.
- 25 large files, of 200,000 cues, lines or tags. Each was read, made a transcript, searched and
  shifted in under 2 s in all.

### Bug
**1. A new speaker whose first word is a number is quoted as the speaker before.**

- Input: `ANN: How many?`; `>>20, I think.`; `I took them.`
- Right answer: ANN's "How many?", and then a passage with no speaker, ">>20, I think. I took them."
  README.md begins a passage "at a turn that names nobody and begins with a dash or `>>`", and `>>`
  can't be a minus sign. `>>Twenty, I think.` does begin one.
- What it did: one passage, ANN's "How many? >>20, I think. I took them.", with no warning.
- It's the same inside a cue. `ANN: How many?` / `>>20, I think.` is one turn of ANN's, though by
  NOTES.md her turn lasts "until a line starts with a dash or `>>`". `>> 20, I think.` gives two.
- It's also the same with a long dash: `ANN: When?`; `—1945.` is all ANN's.

### For the owner to decide
These follow the written rules or look deliberate, but could hurt a user. Each was seen, and none
gets a warning unless it says so.

**Words that go to the wrong speaker**
- `ANN: How many?`; `-20, I think.` is all ANN's, and so is a line that begins with `--`. Tests ask
  for this, as for `-5 degrees`, but README.md and NOTES.md give no such exception. Many subtitles
  put no space after a speaker's dash.
- A name that isn't taken for a label goes on with the speaker before. `Ann Lee: Who?`;
  `bo smith: Me.`; `Lee, Cy: And me.`; `田中: はい` is one passage of Ann Lee's. Meeting transcripts
  have such names.
- An unseen character hides a change of speaker. After `ANN: Who?`, each of `&lrm;BO: Me.`,
  `&lrm;- Me.` and `&nbsp;- Me.` is ANN's.
- A look-alike of a name lasts past its cue. `ANN: Look.`; `Theorem: heat flows.`; `So it does.`
  gives the last two cues to "Theorem", and a search for "theorem" finds nothing.
- A name is lost with a cue that's all repeat. `ANN: Agreed?` from 1000 to 3000; `Yes.` from 3000 to
  4000; `BO: Yes.` from 3500 to 4500; `I signed it.` from 4500 to 6000 is ANN's "Agreed? Yes. I
  signed it." The only warning is of the overlap.
- A shift that leaves out the cue with the name leaves its speaker unknown. `ANN: one`; `two`,
  shifted by -2000, is nobody's "two".

**Words that are lost, or come twice**
- `Did you?` / `No.`; `No.` / `I did not.` has one "No." in its transcript.
- Rolling captions with a name alone on a line aren't seen to repeat. `one` / `two` / `>> BO:`;
  `two` / `>> BO:` / `three` has "two" twice, and ">> BO:" as speech.
- `a List<U> here` is "a List here". `if u<v and w>0 then` gives "0 then", and the cues after it, to
  a speaker named "and w".
- One lost `</rt>` costs the speech after it. `<ruby>漢<rt>かん字<rt>じ</rt></ruby>` is just 漢.
- A stray blank line above speech loses it, if it starts with NOTE, as `NOTE the sign.` does. Any
  other single line there becomes a label, if the next timing line is directly below it.

**Times**
- An end time that's broken by a space is read short. In a numbered file,
  `00:00:05,000 --> 00:00:08 ,500` ends at 8000, and ",500" is speech.
- A timing line with enough damage is speech. Directly below `One`, the lines
  `0O:00:05,000 - 0O:00:08,000` / `Two` join One's cue and take its times.
- A cue whose number runs into its timing line, as in `200:00:05,000 --> 00:00:08,000`, is skipped,
  with a warning.

## 2027-01-08, a second look, at 926c234
Three bugs were found, all in reading a speaker's label. The bug above is still there. Inputs are
written as above.

### What was tried
- 40,000 cues built from known words, speakers, styles, colors, readings and timestamps, with tags
  inside the labels. Each word came back with its own speaker, style and times.
- 20,000 files of rolling captions, two to four lines high, made from a known script. Each
  transcript was the script, with the right speakers.
- 2,808 lost line breaks, with odd speech in front of each spelling of a timing line. Each gave the
  sound file's cues, except outside README.md's limit.
- About 80 files by hand: other ways to write a speaker, comments that speak of times, mixed
  encodings, and searches in other scripts.
- 24 large files, such as 200,000 cues on one line, 400,000 accents on one letter, and 50 MB of
  random bytes. Reading, looking up, searching and shifting took about a second at most, and 9 s for
  a million cues.
- The demo, and README.md's two programs in a new project that added the package.

### Bugs
None of these gets a warning.

**1. A speaker whose remark has a colon is quoted as the speaker before.**

- Input: `ANN: Who?`; `BO (at 10:30): Me.`; `I took them.`
- Right answer: ANN's "Who?", and then "Me. I took them." by `BO (at 10:30)`. By NOTES.md a name may
  "have remarks in parentheses after it", and `BO (at ten): Me.` does give those two passages.
- What it did: one passage, ANN's "Who? BO (at 10:30): Me. I took them."
- It's the same for `Bo Lee (00:01:23): Me.`, as transcripts often have it, and for `[Bo: host]: Me.`

**2. A ruby reading becomes part of a speaker's name.**

- Input: `[<ruby>田中<rt>たなか</rt></ruby>]: はい`; `[田中]: そうです`
- Right answer: one passage, by 田中. A closed reading only says how to read its text, and README.md
  has it left out of the words. Japanese captions often give one just the first time a name is shown.
- What it did: two passages, the first by "田中たなか", who isn't in the file, and the second by 田中.
- A reading can also hide the label. `ANN: Who?`; `<ruby>Ito<rt>イトウ</rt></ruby>: Me.` is ANN's
  "Who? Ito: Me.", though `Ito:` is a label.

**3. A label is missed if a voice tag comes later in its line.**

- Input: the one cue `ANN: Who?` / `BO: Me. <v Cy>And me.`
- Right answer: turns by ANN, BO and Cy, as there are if `<v Cy>` begins a third line. By NOTES.md a
  speaker lasts "until the next label or voice tag", and this label isn't inside a voice tag.
- What it did: two turns, ANN's "Who? BO: Me." and Cy's "And me."
- A label after a voice tag has ended is missed too. `<v Bo>Me.` / `</v>CY: And me.` is one passage,
  Bo's "Me. CY: And me."

### For the owner to decide
As above, each was seen, and none gets a warning unless it says so.

**Words that go to the wrong speaker.** After `ANN: Who?`, each of these cues is ANN's.
- A colon with no plain space after it: `BO:Me.`, `BO:&nbsp;Me.`, `[田中]:はい` and `[田中]：はい`.
  Neither README.md nor NOTES.md asks for that space, and Japanese and Chinese don't write one.
- Other dashes: `‐ Me.` (U+2010), `― Me.` (U+2015, the dash for dialogue) and `－はい`.
- Other particles, or one that comes first: `Jan van den Berg: Me.`, `Ana dos Santos: Me.` and
  `van Dijk: Me.` NOTES.md reads as if they were names.
- A sound beside the name, or a change in the middle of a line: `(laughs) BO: Me.`,
  `BO [whispers]: Me.` and `Tell me. >> BO: Me.`
- An override that isn't known, as in `{\c&H00FFFF&}BO: Me.` or `{\an8\fs20}BO: Me.` All of it stays
  in the text.

**Words that are lost, come twice or were never said**
- One lost byte in a UTF-16 file costs every cue after it, though SPEC.md says that a damaged cue
  never does. Four cues become one, of nonsense, with one warning of a bad character. A UTF-8 file
  that's joined to a UTF-16 one is lost the same way, and may get no warning.
- Captions that underline each word in turn, or grow by a word, aren't seen to repeat.
  `<u>Heat</u> flows down`; `Heat <u>flows</u> down`; `Heat flows <u>down</u>` has the sentence three
  times. `Heat`; `Heat flows`; `Heat flows down` is "Heat Heat flows Heat flows down".
- A comment that WebVTT allows can become speech. `NOTE` / `00:01:00 → 00:02:00 needs review` gives a
  cue, and the speaker before is quoted as saying "needs review". Its warnings are only of a missing
  blank line and of order. With `-` for the arrow it's a skipped cue, which ends that speaker's turn.
- A ratio can become a timing line. `The ratio goes 1:2:3 → 2:4:6` / `as you see.` loses the ratios,
  and puts "as you see." at 01:02:03, with a warning of a lost line break.
- Equal timestamps don't part words. `a<00:01.500>b<00:01.500>c<00:01.500>d` has "a", "bc" and "d".

**Search**
- It misses `Wärme&shy;lehre` for "Wärmelehre", `ＤＮＡ` for "DNA", `CO₂` for "CO2", and a word inside
  Khmer text, which has no spaces.
- It finds `C++` for "C#", and `x²` for "x³".
