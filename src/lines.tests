test "lines end in any of the usual ways" {
  line_end = each("\n", "\r\n", "\r", "\r\r\n")
  expect split_lines(["\u{feff}1", "a", "", "b"].join(line_end)) == ["1", "a", "", "b"]
}
