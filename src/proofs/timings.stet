// Lemmas for the claims on timing lines.

part of timings

// Real lines are usual ones, so the claims about those say something.
pub proof fn real_lines_are_usual() {
  spec numbered = "01:02:03,456 --> 01:02:04,000"
  spec headed = "59:59.999 --> 01:00:00.001 align:start"

  claim is_usual_timing(numbered) and is_usual_timing(headed)
  claim usual_start(numbered) == 3_723_456 and usual_end(numbered) == 3_724_000
  claim usual_start(headed) == 3_599_999 and usual_end(headed) == 3_600_001
}

proof fn usual_line_cuts_at_arrow(line: Str) {
  require is_usual_timing(line)

  spec size = word_at(line, 0).size

  claim line.cut_text("->").0.bytes == line.bytes[..size + 2]
  claim line.cut_text("->").1 is some(rest) and rest.bytes == line.bytes[size + 4..]
  claim line.bytes[..size + 2].trim_end_chars("-").trim() == word_at(line, 0)
  claim word_at(line.bytes[size + 4..].trim(), 0) == word_at(line, size + 5)

  prove line[size] == ' '
    and line[size + 1] == '-'
    and line[size + 2] == '-'
    and line[size + 3] == '>'
    and line[size + 4] == ' '
  prove every at in 0..size { line[at] > '-' or line[at] == ',' }
  prove line.bytes[..size + 2].trim_end_chars("-") == line.bytes[..size + 1]
}

// A line with an arrow is neither blank nor a number.
pub proof fn arrow_survives_trim(line: Str) {
  about may_be_timing(line)

  claim if line.bytes.contains("->") { unicode.trim(line).bytes.has('>') }
}
