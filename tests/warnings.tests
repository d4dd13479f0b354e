import timedtext { parse }

test "each kind of warning has its line and a message that doesn't quote the file" {
  track = parse("""
    secret

    1
    00:00:05,000 --> 00:00:08,000 secret:word
    <00:00:09,000>secret \u{fffd}

    secret

    #secret
    00:00:01,000 --> 00:00:06,000
    9
    00:00:0?,000 --> secret

    00:00:02,000 --> 00:00:01,000 secret
    """)

  expect track.warnings.map(warning => "{warning}") == [
    "line 1: text before the first cue was skipped",
    "line 4: the timing line ends oddly, so speech may have run into it",
    "line 4: the cue overlaps the one at line 10",
    "line 5: a character can't be read, so the file may be in another encoding",
    "line 5: a timestamp in the text is unreadable or out of place, so it was ignored",
    "line 7: text after a blank line was kept in the cue above",
    "line 9: the cue's number can't be read",
    "line 10: the cue starts before the one above it",
    "line 11: cue number 9 is out of sequence",
    "line 11: there's no blank line above this cue",
    "line 12: the timing line can't be read, so the cue was skipped",
    "line 14: the cue has no number",
    "line 14: the cue ends before it starts, so it was skipped",
  ]
}
