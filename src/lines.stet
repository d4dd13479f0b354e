// Splits a file into lines.

pub const spaces = ascii_set(" \t")
const carriage_returns = ascii_set("\r")
const byte_order_mark = "\u{feff}"

// A line ends at LF, CR LF or CR. A file that was converted twice has CR CR LF, which counts once,
// or no label would be directly above its timing line. Files that were joined have a byte order
// mark at each one's start, so any line may have one.
pub fn split_lines(source: Str) -> List<Str> {
  claim result.map(line => line.bytes) == source.bytes.parts('\n').flat_map(part => lines_in(part))

  var lines = List<Str>()
  for part in source.split('\n') {
    invariant lines.map(line => line.bytes) + _rest.remaining().flat_map(later => lines_in(later))
      == source.bytes.parts('\n').flat_map(any_part => lines_in(any_part))

    spec above = lines.map(line => line.bytes)
    for line in part.trim_end_chars(carriage_returns).split('\r') {
      invariant lines.map(done => done.bytes) + _rest.remaining().map(later => without_mark(later))
        == above + lines_in(part)

      lines.push(line.trim_prefix(byte_order_mark))
    }
  }

  lines
}

// The lines in the text between two LFs.
spec fn lines_in(part: [u8]) -> List<List<u8>> {
  part.trim_end_chars("\r").parts('\r').map(line => without_mark(line))
}

spec fn without_mark(line: [u8]) -> List<u8> {
  if appears_at(line, "\u{feff}", 0) { line[3..] } else { line }
}
