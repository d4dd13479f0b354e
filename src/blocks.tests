test "blocks are found with or without blank lines and numbers" {
  kinds: List<Kind> = [:number, :timing, :text, :blank, :timing, :text, :number, :timing, :timing]
  expect find_blocks(kinds) == [
    Block { first: 0, timing: 1, end: 4 },
    Block { first: 4, timing: 4, end: 6 },
    Block { first: 6, timing: 7, end: 8 },
    Block { first: 8, timing: 8, end: 9 },
  ]
}

test "a number with a blank line below it isn't a label" {
  expect find_blocks([:timing, :blank, :number, :blank, :timing])
    == [Block { first: 0, timing: 0, end: 4 }, Block { first: 4, timing: 4, end: 5 }]
}

test "text is a label only if a blank line is above it" {
  expect find_blocks([:timing, :blank, :text, :timing])[1].has_cue_label()
  expect not find_blocks([:timing, :text, :text, :timing])[1].has_cue_label()
}

expect find_blocks([:number, :text]).is_empty()
