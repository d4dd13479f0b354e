import timedtext { Style }
import ./helpers { cue_with }

test "a closed reading is in the spans, but not in the text or the words" {
  cue = cue_with("<ruby>漢<rt>かん{each("</rt></ruby>", "</rt>", "</ruby>")}字です")
  expect cue.text() == "漢字です" and cue.turns[0].text() == "漢字です"
  expect cue.words().map(word => word.text) == ["漢字です"] and cue.turns[0].words() == cue.words()
  expect cue.turns[0].spans.map(span => (span.text, span.style))
    == [("漢", Style {}), ("かん", Style { ruby_text: true }), ("字です", Style {})]
}

test "a reading that's never closed stays in the text" {
  expect cue_with("<ruby>漢<rt>かん and more").text() == "漢かん and more"
}
