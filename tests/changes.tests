// Where turns begin and end: at voice tags, labels, dashes and >>, whatever spaces, unseen
// characters and line breaks stand around those. What counts as a label is in speakers.tests.

import timedtext { SpeakerLabels, parse }
import ./helpers { after_ann, cue_with, file_with, said, said_in, track_by_seconds, turns }

test turns {
  "<v Ann Lee>Hi\nthere"              => ["Ann Lee|Hi\nthere"]
  "<v.loud Ann> Hi </v> <v Bo &amp; Cy & Di>Yo</v>\n(door)" => ["Ann|Hi", "Bo & Cy & Di|Yo", "?|(door)"]
  "<v Ann>Note: hi\nExample: yo"      => ["Ann|Note: hi\nExample: yo"]
  "ANN: Hi\nBo: Yo\nagain"            => ["ANN|Hi", "Bo|Yo\nagain"]
  "ANN:\n- Hi"                        => ["ANN|- Hi"]
  "ANN:\nBO: Yo"                      => ["ANN|", "BO|Yo"]
  "&gt;&gt; ANN: Hi\n>> Yo"           => ["ANN|Hi", "?|>> Yo"]
  "- ANN: It was\n-5 degrees\n- Cold" => ["ANN|It was\n-5 degrees", "?|- Cold"]
  "<i><b>ANN</b>: Hi: you</i>"        => ["ANN|Hi: you"]
  "[SPEAKER_00]: Hi"                  => ["SPEAKER_00|Hi"]
}

test "a speaker may change after a <br>" {
  expect turns("ANN: Hi<br>BO: Yo") == ["ANN|Hi", "BO|Yo"]
  expect cue_with("ANN: Hi<br>BO: Yo").raw == "ANN: Hi<br>BO: Yo"
  expect cue_with("- Hi<br>- Yo").turns == cue_with("- Hi\n- Yo").turns
  expect turns("<v Ann>Hi<br>BO: Yo") == ["Ann|Hi\nBO: Yo"]
}

test "inside a turn, a <br> and the spaces around it stay as written" {
  expect turns("<br> a <br> b<br><br>c <br>\n<br>d") == ["?|a \n b\n\nc\nd"]
  expect turns("a <br>&nbsp;") == ["?|a \n\u{a0}"]
}

test "a cue's text leaves out its speakers, and its style carries from turn to turn" {
  cue = cue_with("<i>ANN: Hi\nBO: Yo\nANN: Bye</i>")
  expect cue.text() == "Hi\nYo\nBye" and cue.speakers() == ["ANN", "BO"]
  expect cue.turns.all(turn => turn.spans[0].style.italic)
}

test "a speaker doesn't carry into the next cue" {
  track = parse(file_with("<v Ann>Hi\n\n") + file_with("Yo"))
  expect track.cues[1].speakers().is_empty()
}

test "characters that can't be seen don't hide a label, a dash or >>" {
  track =
    track_by_seconds(["ANN: Who?", "&lrm;BO: Me.", "&nbsp;- Not me.", "\u{202b}>> CY: Nor me."])

  expect said(track.transcript()) == ["ANN|Who?", "BO|Me.", "?|- Not me.", "CY|Nor me."]
  expect track.cues.map(cue => cue.text()) == ["Who?", "Me.", "\u{a0}- Not me.", "Nor me."]
  expect track.warnings.is_empty()
  expect said_in(["ANN: Who?", "&lrm;- Me."]) == ["ANN|Who?", "?|\u{200e}- Me."]
}

const unseen: List<Int> = [
  0x20, 0xa0, 0x2007, 0x202f, 0x61c, 0x200e, 0x200f, 0x202a, 0x202b, 0x202c, 0x202d, 0x202e, 0x2066,
  0x2067, 0x2068, 0x2069,
]

type Form = plain | reference | in_italics
type Unseen { pick: u8, form: Form }

fn Unseen.char(self) -> Char {
  Char.of(u32(unseen[Int(@pick) % unseen.size])) else panic("each is a character")
}

fn Unseen.written(self) -> Text {
  match @form {
    :plain => "{@char()}"
    :reference => "&#{Int(@char())};"
    :in_italics => "<i>{@char()}</i>"
  }
}

fn write(chars: [Unseen]) -> Text { chars.map(char => char.written()).join("") }

test "what can't be seen in front of a label goes with it" (
  front: List<Unseen>,
  middle: List<Unseen>,
) {
  for mark in ["", "-", "—", ">>"] {
    for (label, name) in [("BO", "BO"), ("Bo Lee (off)", "Bo Lee (off)"), ("[בו]", "בו")] {
      line = "{write(front)}{mark}{write(middle)}{label}: Me."
      expect (line, after_ann(line)) == (line, ["ANN|Who?", "{name}|Me."])
      expect track_by_seconds([line]).cues[0].text() == "Me."
    }
  }
}

test "in front of anything else it stays in the text, and changes no speaker" (
  front: List<Unseen>,
) {
  for rest in ["- Me.", "–Me.", "— Me.", ">> Me.", "Me.", "-5 degrees", "--so", "bo: Me."] {
    line = write(front) + rest
    speakers = [line, rest].map(text => after_ann(text).map(passage => "{passage.cut('|').0}"))
    expect (line, speakers[0]) == (line, speakers[1])

    text = track_by_seconds([line]).cues[0].text()
    whole = front.map(char => "{char.char()}").join("") + rest
    if speakers[1].size > 1 {
      expect text == whole.trim_start()
    } else {
      // Where no speaker changes, a span of only whitespace is dropped from the start of a turn.
      expect whole.ends_with(text) and whole.trim_suffix(text).is_blank()
    }
  }
}

test "a new speaker may begin with a number after >> or a long dash" {
  track = track_by_seconds([
    "ANN: How cold?",
    "-5 degrees?",
    ">>20, I think.",
    "BO: When? / —1945.",
  ])

  expect said(track.transcript())
    == ["ANN|How cold? -5 degrees?", "?|>>20, I think.", "BO|When?", "?|—1945."]
  expect track.cues[3].turns.size == 2 and track.warnings.is_empty()
}

test "a mark changes the speaker whatever follows it, unless it may be a minus sign or a pause" {
  mark = each(">>", "&gt;&gt;", ">>>", "—", "&mdash;", "-", "–")
  for next in List.filled_by(95, at => "{Char(u8(at + 32))}") + ["—", "–", "é", "字", "٥"] {
    goes_on = mark is "-" | "–" and next[0] is '0'..='9' | '-'
    for line in ["{mark}{next}", "{mark}{next}5 more"] {
      speakers = after_ann(line).map(passage => passage.cut('|').0).join(" ")
      expect (line, speakers) == (line, if goes_on { "ANN" } else { "ANN ?" })
    }
  }
}

table Row | written: Str {
  speech  | "Hello there"
  lead_in | "Example:"
  labeled | "ANN: Hi"
  dashed  | "- Yo"
  voiced  | "<v Bo>Yo"
}

table Silence | written: Str {
  line_end    | "\n"
  space       | " "
  no_break    | "&nbsp;"
  break_tag   | "<br>"
  italic_end  | "</i>"
  voice_end   | "</v>"
  override    | `{\i0}`
  timestamp   | "<00:05.000>"
}

test "markup and whitespace at the end of a cue change none of its words or speakers" (
  rows: List<Row>,
  ending: List<Silence>,
) {
  text = rows.map(row => row.written).join("\n")
  plain = cue_with(text)
  padded = cue_with(text + ending.map(silence => silence.written).join(""))
  expect padded.words().map(word => word.text) == plain.words().map(word => word.text)
  expect padded.speakers() == plain.speakers()
}

table Piece | written: Str {
  word      | "hello "
  label     | "ANN:"
  bracketed | "[Bo]: "
  dash      | "- "
  chevrons  | "&gt;&gt; "
  voice     | "<v Cy>"
  voice_end | "</v>"
  italic    | "<i>"
  space     | " "
  timestamp | "<00:05.000>"
}

table Break | written: Str {
  line_end  | "\n"
  tag       | "<br>"
  closed    | "<BR />"
}

test "each word has the same speaker after a <br> as after a line break" (
  rows: List<(List<Piece>, Break)>,
  speaker_labels: SpeakerLabels,
) {
  var tagged = "", plain = ""
  for (pieces, ending) in rows {
    row = pieces.map(piece => piece.written).join("")
    tagged.add(row + ending.written)
    plain.add(row + "\n")
  }

  said = [tagged, plain].map(text => {
    parse(file_with(text), speaker_labels).cues[0].turns.map(turn => (turn.speaker, turn.words()))
  })

  expect (tagged, said[0]) == (tagged, said[1])
}

test "a mark doesn't take a line from an open voice tag, or from a name alone above it" {
  track = track_by_seconds(["<v Ann>Who? / >> Me.", "BO: / —1945.", ">> Yes."])
  expect said(track.transcript()) == ["Ann|Who? >> Me.", "BO|—1945.", "?|>> Yes."]
  expect track.cues.all(cue => cue.turns.size == 1) and track.warnings.is_empty()
}

test "a turn loses a first span of no-break spaces, unless a mark follows it" {
  opening = each("", "ANN: ", "<v Ann>")
  texts = ["&nbsp;Me.", "&nbsp;<i>Me.</i>", "&nbsp;<i>- Me.</i>"].map(text => opening + text)
  track = track_by_seconds(texts)
  expect track.cues.map(cue => cue.text()) == ["\u{a0}Me.", "Me.", "\u{a0}- Me."]
  expect track.warnings.is_empty()
}

test "a wide space is passed over in front of a label, but not in front of a mark" {
  track = track_by_seconds(["ANN: Who?", "\u{3000}BO: Me.", "\u{3000}- No."])
  expect said(track.transcript()) == ["ANN|Who?", "BO|Me. - No."] and track.warnings.is_empty()
}
