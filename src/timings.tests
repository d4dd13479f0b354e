test "a timing line is read however its arrow is spaced or drawn" {
  arrow = each(" --> ", "-->", "\t-->  ", " -> ", " ---> ", "\u{a0}-->\u{a0}")
  timing = try read_timing(" 00:00:01,000{arrow}00:02.500  align:start ")
  expect timing.start == 1000 and timing.end == 2500 and timing.rest == "align:start"
}
