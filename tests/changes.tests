// Which lines change the speaker, and to whom.

import ./helpers { said, said_in, track_by_seconds }

// The passages when `line` follows ANN's question. It's the same in her cue and in the next.
fn after_ann(line: Str) -> List<Text> {
  apart = said_in(["ANN: Who?", line])
  for line_break in ["\n", "<br>"] {
    together = said_in(["ANN: Who?{line_break}{line}"])
    expect (line, together) == (line, apart)
  }

  apart
}

test "characters that can't be seen don't hide a label, a dash or >>" {
  track =
    track_by_seconds(["ANN: Who?", "&lrm;BO: Me.", "&nbsp;- Not me.", "\u{202b}>> CY: Nor me."])

  expect said(track.transcript()) == ["ANN|Who?", "BO|Me.", "?|- Not me.", "CY|Nor me."]
  expect track.cues.map(cue => cue.text()) == ["Who?", "Me.", "\u{a0}- Not me.", "Nor me."]
  expect track.warnings.is_empty()
  expect said_in(["ANN: Who?", "&lrm;- Me."]) == ["ANN|Who?", "?|\u{200e}- Me."]
}

const unseen: List<Int> = [
  0x20, 0xa0, 0x2007, 0x202f, 0x61c, 0x200e, 0x200f, 0x202a, 0x202b, 0x202c, 0x202d, 0x202e, 0x2066,
  0x2067, 0x2068, 0x2069,
]

type Form = plain | reference | in_italics
type Unseen { pick: u8, form: Form }

fn Unseen.char(self) -> Char {
  Char.of(u32(unseen[Int(@pick) % unseen.size])) else panic("each is a character")
}

fn Unseen.written(self) -> Text {
  match @form {
    :plain => "{@char()}"
    :reference => "&#{Int(@char())};"
    :in_italics => "<i>{@char()}</i>"
  }
}

fn write(chars: [Unseen]) -> Text { chars.map(char => char.written()).join("") }

test "what can't be seen in front of a label goes with it" (
  front: List<Unseen>,
  middle: List<Unseen>,
) {
  for mark in ["", "-", "—", ">>"] {
    for (label, name) in [("BO", "BO"), ("Bo Lee (off)", "Bo Lee (off)"), ("[בו]", "בו")] {
      line = "{write(front)}{mark}{write(middle)}{label}: Me."
      expect (line, after_ann(line)) == (line, ["ANN|Who?", "{name}|Me."])
      expect track_by_seconds([line]).cues[0].text() == "Me."
    }
  }
}

test "in front of anything else it stays in the text, and changes no speaker" (
  front: List<Unseen>,
) {
  for rest in ["- Me.", "–Me.", "— Me.", ">> Me.", "Me.", "-5 degrees", "--so", "bo: Me."] {
    line = write(front) + rest
    speakers = [line, rest].map(text => after_ann(text).map(passage => "{passage.cut('|').0}"))
    expect (line, speakers[0]) == (line, speakers[1])

    text = track_by_seconds([line]).cues[0].text()
    whole = front.map(char => "{char.char()}").join("") + rest
    if speakers[1].size > 1 {
      expect text == whole.trim_start()
    } else {
      // Where no speaker changes, a span of only whitespace is dropped from the start of a turn.
      expect whole.ends_with(text) and whole.trim_suffix(text).is_blank()
    }
  }
}

test "a colon in a remark or in brackets doesn't end a label" {
  track = track_by_seconds([
    "ANN: Who?",
    "BO (at 10:30): Me.",
    "I took them.",
    "Cy Lee (00:01:23): No: I did.",
    "[Di: host]: Stop.",
    "[00:01:23]: Go.",
    "ED (note: off) left",
  ])

  expect track.warnings.is_empty()
  expect said(track.transcript()) == [
    "ANN|Who?",
    "BO (at 10:30)|Me. I took them.",
    "Cy Lee (00:01:23)|No: I did.",
    "Di: host|Stop. [00:01:23]: Go. ED (note: off) left",
  ]
}

table Filler | written: Str | has_letter: Bool {
  word       | "at"         | true
  han        | "田"         | true
  number     | "10"         | false
  colon      | ":"          | false
  clause     | ": "         | false
  nested     | "(:)"        | false
  comma      | ", "         | false
}

test "whatever closed parentheses or brackets hold, the label ends at the colon after them" (
  fillers: List<Filler>,
) {
  inside = fillers.map(filler => filler.written).join("")
  is_name =
    not inside.is_blank() and (fillers.any(filler => filler.has_letter) or not inside.has(':'))

  for speech in ["Me.", "No: I (said: [so]): yes"] {
    for name in ["BO ({inside})", "Bo Lee (off) ({inside})"] {
      expect after_ann("{name}: {speech}") == ["ANN|Who?", "{name}|{speech}"]
    }

    line = "[{inside}]: {speech}"
    expect after_ann(line)
      == if is_name { ["ANN|Who?", "{inside.trim()}|{speech}"] } else { ["ANN|Who? {line}"] }
  }

  for line in ["BO ({inside}: Me.", "[{inside}: Me.", "BO ({inside}) left", "[{inside}] left"] {
    expect after_ann(line) == ["ANN|Who? {line}"]
  }
}

test "a new speaker may begin with a number after >> or a long dash" {
  track = track_by_seconds([
    "ANN: How cold?",
    "-5 degrees?",
    ">>20, I think.",
    "BO: When? / —1945.",
  ])

  expect said(track.transcript())
    == ["ANN|How cold? -5 degrees?", "?|>>20, I think.", "BO|When?", "?|—1945."]
  expect track.cues[3].turns.size == 2 and track.warnings.is_empty()
}

test "a mark changes the speaker whatever follows it, unless it may be a minus sign or a pause" {
  mark = each(">>", "&gt;&gt;", ">>>", "—", "&mdash;", "-", "–")
  for next in List.filled_by(95, at => "{Char(u8(at + 32))}") + ["—", "–", "é", "字", "٥"] {
    goes_on = mark is "-" | "–" and next[0] is '0'..='9' | '-'
    for line in ["{mark}{next}", "{mark}{next}5 more"] {
      speakers = after_ann(line).map(passage => passage.cut('|').0).join(" ")
      expect (line, speakers) == (line, if goes_on { "ANN" } else { "ANN ?" })
    }
  }
}

test "a closed reading is no part of a name, and doesn't hide a label" {
  texts: List<Text> = [
    "[<ruby>田中<rt>たなか</rt></ruby>]: はい",
    "[田中]: そうです",
    "<ruby>Ito<rt>イトウ</rt></ruby>: Me.",
  ]

  track = track_by_seconds(texts)
  expect said(track.transcript()) == ["田中|はい そうです", "Ito|Me."]
  expect track.cues.map(cue => cue.raw) == texts and track.warnings.is_empty()
}

table Reading | written: Str {
  kana        | "たなか"
  capitals    | "CY"
  label       | "CY: "
  opening     | "(["
  closing     | "])"
  dash        | "- "
  digit       | "5"
  space       | " "
  italic      | "<i>x</i>"
  line_end    | "x\nx"
  break_tag   | "<br>"
  break_code  | "&#10;"
}

table Spoken | front: Str         | rest: Str {
  named      | "Ito Ken:"         | " Me."
  bracketed  | "[田中]:"          | " はい"
  remarked   | ">> BO (at 1:30):" | " Me."
  above      | "BO:"              | "\nMe."
  dashed     | "- M"              | "e."
  minus      | "-5"               | " degrees"
  lead_in    | "Example:"         | ""
  unspaced   | "BO:"              | "Me."
}

test "closed readings at the start of a line change neither who speaks nor what's said" (
  spoken: Spoken,
  readings: List<(u8, List<Reading>)>,
) {
  var pieces = spoken.front.chars.map(char => "{char}") + [""]
  for (pick, parts) in readings {
    // Where the line has no label, it's still two lines if a reading breaks it.
    has_label = spoken is :named | :bracketed | :remarked | :above
    fitting = parts.filter(part => has_label or part is not :line_end | :break_tag)
    at = Int(pick) % pieces.size
    pieces[at].insert(0, "<rt>{fitting.map(part => part.written).join("")}</rt>")
  }

  line = pieces.join("") + spoken.rest
  expect (line, after_ann(line)) == (line, after_ann(spoken.front + spoken.rest))
}

test "a label may follow the end of a reading from the line above, but isn't read inside one" {
  expect after_ann("漢<rt>かん\nじ</rt>BO: Me.") == ["ANN|Who? 漢", "BO|Me."]
  expect after_ann("漢<rt>かん\nBO: じ</rt>です") == ["ANN|Who? 漢です"]
}

test "a reading that's never closed is still part of a name" {
  expect after_ann("[<ruby>田中<rt>たなか]: はい") == ["ANN|Who?", "田中たなか|はい"]
}
