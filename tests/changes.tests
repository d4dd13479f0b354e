// Which lines change the speaker, and to whom.

import ./helpers { said, track_by_seconds }

test "characters that can't be seen don't hide a label, a dash or >>" {
  track =
    track_by_seconds(["ANN: Who?", "&lrm;BO: Me.", "&nbsp;- Not me.", "\u{202b}>> CY: Nor me."])

  expect said(track.transcript()) == ["ANN|Who?", "BO|Me.", "?|- Not me.", "CY|Nor me."]
  expect track.cues.map(cue => cue.text()) == ["Who?", "Me.", "\u{a0}- Not me.", "Nor me."]
  expect track.warnings.is_empty()
  expect said(track_by_seconds(["ANN: Who?", "&lrm;- Me."]).transcript())
    == ["ANN|Who?", "?|\u{200e}- Me."]
}
