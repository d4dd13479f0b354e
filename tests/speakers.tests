// Which text is a speaker's label, and whom it names. Where turns begin and end is in
// changes.tests.

import ./helpers { after_ann, cue_with, said, times, track_by_seconds, turns }

test "names are written in many ways" {
  name = each(
    "Speaker 2",
    "MAN #2",
    "Dr. O'Neil",
    "Élodie",
    "Анна",
    "Ann van der Berg",
    "MAN (on radio)",
  )

  expect turns("{name}: Hi") == ["{name}|Hi"]
}

test "other text with a colon stays as it is" {
  text = each(
    "Remember this: always",
    "so: yes",
    "At 10:30 we go",
    "HTTP://example.org",
    "Example:",
    ": a",
    "Yes, Ann: go",
    "One Two Three Four Five: a",
    "[music] [laughs]: a",
    "[]: a",
    "12: a",
  )

  expect turns(text) == ["?|{text}"]
}

test "speech in front of a line break isn't part of a name" {
  expect turns("Hello{each("&#10;", "&NewLine;")}BO: Yo") == ["?|Hello\nBO: Yo"]
}

test "a sentence that only begins like a name stays in the text" {
  text = each(
    "P(A) times P(B): the joint",
    "Yes (sighs) I told him to go (loudly): go",
    "Il\u{a0}a\u{a0}dit\u{a0}: bonjour",
    "AI的定义如下: x",
    "Hello\u{2028}BO: Yo",
  )

  expect turns(text) == ["?|{text}"]
}

test "a no-break space in front of the colon isn't part of the name" {
  expect cue_with("ANN\u{a0}: Salut\nANN: Hi\n[ANN]\u{a0}: Bye").speakers() == ["ANN"]
}

test "a lead-in stays in the text though a tag or a space follows it" {
  cue = cue_with(each("<i>Example:\n</i>", "Example:\n<00:05.000>", "Example: &nbsp;"))
  expect cue.speakers().is_empty() and cue.words().map(word => word.text) == ["Example:"]
}

test "a caller can narrow what counts as a label" {
  text = "Theorem: a\nANN (aside): b\n[Bo]: c\n<v Cy>d"
  expect turns(text, :capitals) == ["?|Theorem: a", "ANN (aside)|b", "Bo|c", "Cy|d"]
  expect turns(text, :tags_only) == ["?|Theorem: a\nANN (aside): b\n[Bo]: c", "Cy|d"]
}

table Phrase  | written: Str    | is_name: Bool | is_remark: Bool {
  capitalized | "Ann"           | true          | false
  accented    | "Mª"            | true          | false
  lower       | "said"          | false         | false
  uncased     | "AI的定义"      | false         | false
  remark      | "(on radio)"    | false         | true
  nested      | "(off (faint))" | false         | true
}

table Gap     | written: Str | is_break: Bool {
  space       | " "          | false
  tab         | "\t"         | false
  no_break    | "&nbsp;"     | false
  ideographic | "\u{3000}"   | false
  break_tag   | "<br>"       | true
  return_code | "&#13;"      | true
  separator   | "\u{2028}"   | true
}

test "just a short name and its remarks leave the text to become a speaker" (
  first: Phrase,
  others: List<(Gap, Phrase)>,
  has_last_gap: Bool,
) {
  written = others.map(((gap, phrase)) => gap.written + phrase.written)
  front = first.written + written.join("")
  cue = cue_with(front + if has_last_gap { "&nbsp;: Yo" } else { ": Yo" })

  // Only what follows the last <br> can be the label.
  row = (others.find_last_where(((gap, _)) => gap == :break_tag) else -1) + 1
  all_phrases = [first] + others.map(((_, phrase)) => phrase)
  phrases = all_phrases[row..]
  name_size = phrases.find_where(phrase => not phrase.is_name) else phrases.size
  is_label = 1 <= name_size <= 4
    and phrases[name_size..].all(phrase => phrase.is_remark)
    and not others[row..].any(((gap, _)) => gap.is_break)

  decoded = cue_with(front).text()
  if is_label {
    name = decoded.split('\n').list().last() else ""
    expect cue.speakers() == [name] and cue.text() == decoded.trim_suffix(name) + "Yo"
  } else {
    expect cue.speakers().is_empty() and cue.text().starts_with(decoded)
  }
}

test "a colon in a remark or in brackets doesn't end a label" {
  track = track_by_seconds([
    "ANN: Who?",
    "BO (at 10:30): Me.",
    "I took them.",
    "Cy Lee (00:01:23): No: I did.",
    "[Di: host]: Stop.",
    "[00:01:23]: Go.",
    "ED (note: off) left",
  ])

  expect track.warnings.is_empty()
  expect said(track.transcript()) == [
    "ANN|Who?",
    "BO (at 10:30)|Me. I took them.",
    "Cy Lee (00:01:23)|No: I did.",
    "Di: host|Stop. [00:01:23]: Go. ED (note: off) left",
  ]
}

table Filler | written: Str | has_letter: Bool {
  word       | "at"         | true
  han        | "田"         | true
  number     | "10"         | false
  colon      | ":"          | false
  clause     | ": "         | false
  nested     | "(:)"        | false
  comma      | ", "         | false
}

test "whatever closed parentheses or brackets hold, the label ends at the colon after them" (
  fillers: List<Filler>,
) {
  inside = fillers.map(filler => filler.written).join("")
  is_name =
    not inside.is_blank() and (fillers.any(filler => filler.has_letter) or not inside.has(':'))

  for speech in ["Me.", "No: I (said: [so]): yes"] {
    for name in ["BO ({inside})", "Bo Lee (off) ({inside})"] {
      expect after_ann("{name}: {speech}") == ["ANN|Who?", "{name}|{speech}"]
    }

    line = "[{inside}]: {speech}"
    expect after_ann(line)
      == if is_name { ["ANN|Who?", "{inside.trim()}|{speech}"] } else { ["ANN|Who? {line}"] }
  }

  for line in ["BO ({inside}: Me.", "[{inside}: Me.", "BO ({inside}) left", "[{inside}] left"] {
    expect after_ann(line) == ["ANN|Who? {line}"]
  }
}

test "a closed reading is no part of a name, and doesn't hide a label" {
  texts: List<Text> = [
    "[<ruby>田中<rt>たなか</rt></ruby>]: はい",
    "[田中]: そうです",
    "<ruby>Ito<rt>イトウ</rt></ruby>: Me.",
  ]

  track = track_by_seconds(texts)
  expect said(track.transcript()) == ["田中|はい そうです", "Ito|Me."]
  expect track.cues.map(cue => cue.raw) == texts and track.warnings.is_empty()
}

table Reading | written: Str {
  kana        | "たなか"
  capitals    | "CY"
  label       | "CY: "
  opening     | "(["
  closing     | "])"
  dash        | "- "
  digit       | "5"
  space       | " "
  italic      | "<i>x</i>"
  line_end    | "x\nx"
  break_tag   | "<br>"
  break_code  | "&#10;"
}

table Spoken | front: Str         | rest: Str {
  named      | "Ito Ken:"         | " Me."
  bracketed  | "[田中]:"          | " はい"
  remarked   | ">> BO (at 1:30):" | " Me."
  above      | "BO:"              | "\nMe."
  dashed     | "- M"              | "e."
  minus      | "-5"               | " degrees"
  lead_in    | "Example:"         | ""
  unspaced   | "BO:"              | "Me."
}

test "closed readings at the start of a line change neither who speaks nor what's said" (
  spoken: Spoken,
  readings: List<(u8, List<Reading>)>,
) {
  var pieces = spoken.front.chars.map(char => "{char}") + [""]
  for (pick, parts) in readings {
    // Where the line has no label, it's still two lines if a reading breaks it.
    has_label = spoken is :named | :bracketed | :remarked | :above
    fitting = parts.filter(part => has_label or part is not :line_end | :break_tag)
    at = Int(pick) % pieces.size
    pieces[at].insert(0, "<rt>{fitting.map(part => part.written).join("")}</rt>")
  }

  line = pieces.join("") + spoken.rest
  expect (line, after_ann(line)) == (line, after_ann(spoken.front + spoken.rest))
}

test "a label may follow the end of a reading from the line above, but isn't read inside one" {
  expect after_ann("漢<rt>かん\nじ</rt>BO: Me.") == ["ANN|Who? 漢", "BO|Me."]
  expect after_ann("漢<rt>かん\nBO: じ</rt>です") == ["ANN|Who? 漢です"]
}

test "a reading that's never closed is still part of a name" {
  expect after_ann("[<ruby>田中<rt>たなか]: はい") == ["ANN|Who?", "田中たなか|はい"]
}

test "what a caller doesn't count as a label stays in the text, with its direction mark" {
  texts: List<Text> = ["&lrm;ANN (at 10:30): Who?", "&lrm;Bo Lee (at 10:31): Me.", ">>20, I think."]
  ann = "\u{200e}ANN (at 10:30): Who?"
  bo = "\u{200e}Bo Lee (at 10:31): Me."

  capitals = track_by_seconds(texts, :capitals)
  expect said(capitals.transcript()) == ["ANN (at 10:30)|Who? {bo}", "?|>>20, I think."]

  tags_only = track_by_seconds(texts, :tags_only)
  expect said(tags_only.transcript()) == ["?|{ann} {bo}", "?|>>20, I think."]
  expect tags_only.cues[0].text() == ann

  for track in [capitals, tags_only] {
    expect times(track.transcript())[0] == (1000, 3000)
    expect track.cues[1].text() == bo and track.warnings.is_empty()
  }
}

test "a reading makes a speaker of a lead-in if it's on the line below, and not on the same one" {
  track = track_by_seconds(["Example: <rt>x</rt>", "Example: / <rt>x</rt>"])
  expect track.cues[0].speakers().is_empty()
  expect track.cues[0].words().map(word => word.text) == ["Example:"]
  expect track.cues[1].speakers() == ["Example"] and track.cues[1].words().is_empty()
  expect track.warnings.is_empty()
}
