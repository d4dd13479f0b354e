import timedtext { SpeakerLabels, parse }
import ./helpers { cue_with, file_with }

// Each turn as "speaker|text", with ? for a speaker who isn't named.
fn turns(text: Str, labels: SpeakerLabels = :names) -> List<Text> {
  cue = parse(file_with(text), labels).cues[0]
  cue.turns.map(turn => "{turn.speaker else "?"}|{turn.text()}")
}

test turns {
  "<v Ann Lee>Hi\nthere"              => ["Ann Lee|Hi\nthere"]
  "<v.loud Ann> Hi </v> <v Bo &amp; Cy & Di>Yo</v>\n(door)" => ["Ann|Hi", "Bo & Cy & Di|Yo", "?|(door)"]
  "<v Ann>Note: hi\nExample: yo"      => ["Ann|Note: hi\nExample: yo"]
  "ANN: Hi\nBo: Yo\nagain"            => ["ANN|Hi", "Bo|Yo\nagain"]
  "ANN:\n- Hi"                        => ["ANN|- Hi"]
  "ANN:\nBO: Yo"                      => ["ANN|", "BO|Yo"]
  "&gt;&gt; ANN: Hi\n>> Yo"           => ["ANN|Hi", "?|>> Yo"]
  "- ANN: It was\n-5 degrees\n- Cold" => ["ANN|It was\n-5 degrees", "?|- Cold"]
  "<i><b>ANN</b>: Hi: you</i>"        => ["ANN|Hi: you"]
  "[SPEAKER_00]: Hi"                  => ["SPEAKER_00|Hi"]
}

test "names are written in many ways" {
  name = each(
    "Speaker 2",
    "MAN #2",
    "Dr. O'Neil",
    "Élodie",
    "Анна",
    "Ann van der Berg",
    "MAN (on radio)",
  )

  expect turns("{name}: Hi") == ["{name}|Hi"]
}

test "other text with a colon stays as it is" {
  text = each(
    "Remember this: always",
    "so: yes",
    "At 10:30 we go",
    "HTTP://example.org",
    "Example:",
    ": a",
    "Yes, Ann: go",
    "One Two Three Four Five: a",
    "[music] [laughs]: a",
    "[]: a",
    "12: a",
  )

  expect turns(text) == ["?|{text}"]
}

test "a speaker may change after a <br>" {
  expect turns("ANN: Hi<br>BO: Yo") == ["ANN|Hi", "BO|Yo"]
  expect cue_with("ANN: Hi<br>BO: Yo").raw == "ANN: Hi<br>BO: Yo"
  expect cue_with("- Hi<br>- Yo").turns == cue_with("- Hi\n- Yo").turns
  expect turns("<v Ann>Hi<br>BO: Yo") == ["Ann|Hi\nBO: Yo"]
}

test "inside a turn, a <br> and the spaces around it stay as written" {
  expect turns("<br> a <br> b<br><br>c <br>\n<br>d") == ["?|a \n b\n\nc\nd"]
  expect turns("a <br>&nbsp;") == ["?|a \n\u{a0}"]
}

test "speech in front of a line break isn't part of a name" {
  expect turns("Hello{each("&#10;", "&NewLine;")}BO: Yo") == ["?|Hello\nBO: Yo"]
}

test "a sentence that only begins like a name stays in the text" {
  text = each(
    "P(A) times P(B): the joint",
    "Yes (sighs) I told him to go (loudly): go",
    "Il\u{a0}a\u{a0}dit\u{a0}: bonjour",
    "AI的定义如下: x",
    "Hello\u{2028}BO: Yo",
  )

  expect turns(text) == ["?|{text}"]
}

test "a no-break space in front of the colon isn't part of the name" {
  expect cue_with("ANN\u{a0}: Salut\nANN: Hi\n[ANN]\u{a0}: Bye").speakers() == ["ANN"]
}

test "a lead-in stays in the text though a tag or a space follows it" {
  cue = cue_with(each("<i>Example:\n</i>", "Example:\n<00:05.000>", "Example: &nbsp;"))
  expect cue.speakers().is_empty() and cue.words().map(word => word.text) == ["Example:"]
}

test "a caller can narrow what counts as a label" {
  text = "Theorem: a\nANN (aside): b\n[Bo]: c\n<v Cy>d"
  expect turns(text, :capitals) == ["?|Theorem: a", "ANN (aside)|b", "Bo|c", "Cy|d"]
  expect turns(text, :tags_only) == ["?|Theorem: a\nANN (aside): b\n[Bo]: c", "Cy|d"]
}

test "a cue's text leaves out its speakers, and its style carries from turn to turn" {
  cue = cue_with("<i>ANN: Hi\nBO: Yo\nANN: Bye</i>")
  expect cue.text() == "Hi\nYo\nBye" and cue.speakers() == ["ANN", "BO"]
  expect cue.turns.all(turn => turn.spans[0].style.italic)
}

test "a speaker doesn't carry into the next cue" {
  track = parse(file_with("<v Ann>Hi\n\n") + file_with("Yo"))
  expect track.cues[1].speakers().is_empty()
}

table Phrase  | written: Str    | is_name: Bool | is_remark: Bool {
  capitalized | "Ann"           | true          | false
  accented    | "Mª"            | true          | false
  lower       | "said"          | false         | false
  uncased     | "AI的定义"      | false         | false
  remark      | "(on radio)"    | false         | true
  nested      | "(off (faint))" | false         | true
}

table Gap     | written: Str | is_break: Bool {
  space       | " "          | false
  tab         | "\t"         | false
  no_break    | "&nbsp;"     | false
  ideographic | "\u{3000}"   | false
  break_tag   | "<br>"       | true
  return_code | "&#13;"      | true
  separator   | "\u{2028}"   | true
}

test "just a short name and its remarks leave the text to become a speaker" (
  first: Phrase,
  others: List<(Gap, Phrase)>,
  has_last_gap: Bool,
) {
  written = others.map(((gap, phrase)) => gap.written + phrase.written)
  front = first.written + written.join("")
  cue = cue_with(front + if has_last_gap { "&nbsp;: Yo" } else { ": Yo" })

  // Only what follows the last <br> can be the label.
  row = (others.find_last_where(((gap, _)) => gap == :break_tag) else -1) + 1
  all_phrases = [first] + others.map(((_, phrase)) => phrase)
  phrases = all_phrases[row..]
  name_size = phrases.find_where(phrase => not phrase.is_name) else phrases.size
  is_label = 1 <= name_size <= 4
    and phrases[name_size..].all(phrase => phrase.is_remark)
    and not others[row..].any(((gap, _)) => gap.is_break)

  decoded = cue_with(front).text()
  if is_label {
    name = decoded.split('\n').list().last() else ""
    expect cue.speakers() == [name] and cue.text() == decoded.trim_suffix(name) + "Yo"
  } else {
    expect cue.speakers().is_empty() and cue.text().starts_with(decoded)
  }
}

table Row | written: Str {
  speech  | "Hello there"
  lead_in | "Example:"
  labeled | "ANN: Hi"
  dashed  | "- Yo"
  voiced  | "<v Bo>Yo"
}

table Silence | written: Str {
  line_end    | "\n"
  space       | " "
  no_break    | "&nbsp;"
  break_tag   | "<br>"
  italic_end  | "</i>"
  voice_end   | "</v>"
  override    | `{\i0}`
  timestamp   | "<00:05.000>"
}

test "markup and whitespace at the end of a cue change none of its words or speakers" (
  rows: List<Row>,
  ending: List<Silence>,
) {
  text = rows.map(row => row.written).join("\n")
  plain = cue_with(text)
  padded = cue_with(text + ending.map(silence => silence.written).join(""))
  expect padded.words().map(word => word.text) == plain.words().map(word => word.text)
  expect padded.speakers() == plain.speakers()
}

table Piece | written: Str {
  word      | "hello "
  label     | "ANN:"
  bracketed | "[Bo]: "
  dash      | "- "
  chevrons  | "&gt;&gt; "
  voice     | "<v Cy>"
  voice_end | "</v>"
  italic    | "<i>"
  space     | " "
  timestamp | "<00:05.000>"
}

table Break | written: Str {
  line_end  | "\n"
  tag       | "<br>"
  closed    | "<BR />"
}

test "each word has the same speaker after a <br> as after a line break" (
  rows: List<(List<Piece>, Break)>,
  labels: SpeakerLabels,
) {
  var tagged = "", plain = ""
  for (pieces, ending) in rows {
    row = pieces.map(piece => piece.written).join("")
    tagged.add(row + ending.written)
    plain.add(row + "\n")
  }

  said = [tagged, plain].map(text => {
    parse(file_with(text), labels).cues[0].turns.map(turn => (turn.speaker, turn.words()))
  })

  expect (tagged, said[0]) == (tagged, said[1])
}
