import timedtext { Style, parse }
import ./helpers { cue_with, file_with, problems }

test "a closed reading is in the spans, but not in the text or the words" {
  cue = cue_with("<ruby>漢<rt>かん{each("</rt></ruby>", "</rt>", "</ruby>")}字です")
  expect cue.text() == "漢字です" and cue.turns[0].text() == "漢字です"
  expect cue.words().map(word => word.text) == ["漢字です"] and cue.turns[0].words() == cue.words()
  expect cue.turns[0].spans.map(span => (span.text, span.style))
    == [("漢", Style {}), ("かん", Style { ruby_text: true }), ("字です", Style {})]
}

test "a reading that's never closed stays in the text" {
  expect cue_with("<ruby>漢<rt>かん and more").text() == "漢かん and more"
}

table Step    | written: Str {
  syllable    | ""
  space       | " "
  ruby        | "<ruby>"
  ruby_end    | "</ruby>"
  reading     | "<rt>"
  reading_end | "</rt>"
  italic      | "<i>"
  line_end    | "\n"
  break_tag   | "<br>"
  voice       | "<v Ann>"
}

fn without_spaces(text: Str) -> Text { text.words().list().join("") }

test "just the syllables of closed readings are left out, and the spans have them all" (
  steps: List<Step>,
) {
  var written = "", all = "", marked = "", spoken = ""
  for at, step in steps {
    written.add(step.written)
    if step != :syllable { continue }

    // A new <ruby> ends a reading, but doesn't close it.
    before = steps[..at].last_where(tag => tag is :ruby | :ruby_end | :reading | :reading_end)
    after = steps[at..].first_where(tag => tag is :ruby | :ruby_end | :reading_end)
    syllable = "字{at}"
    written.add(syllable)
    all.add(syllable)
    if before == :reading { marked.add(syllable) }
    if not (before == :reading and after is :ruby_end | :reading_end) { spoken.add(syllable) }
  }

  cue = cue_with(written)
  expect (written, without_spaces(cue.text())) == (written, spoken)
  expect cue.words().map(word => word.text) == cue.text().words().map(word => "{word}")
  expect cue.turns.all(turn => turn.text() == turn.text().trim())

  spans = cue.turns.flat_map(turn => turn.spans)
  expect without_spaces(spans.map(span => span.text).join("")) == all
  readings = spans.filter(span => span.style.ruby_text)
  expect without_spaces(readings.map(span => span.text).join("")) == marked
}

test "the line break above a lead-in is spoken, though a reading in the lead-in has one too" {
  expect cue_with("so\n<rt>x\ny</rt>Example:").text() == "so\nExample:"
}

test "a speaker's label that a reading breaks counts as being on the line of its colon" {
  track = parse(file_with("B<00:00.500><rt>x\ny</rt>O: Me.<br><00:00.500>Yes."))
  expect track.cues[0].speakers() == ["BO"] and problems(track) == [(3, :bad_word_time)]
}
