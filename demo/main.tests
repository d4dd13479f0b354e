import server/scenarios { CommandResult, run_command, write_file }

const lecture: [u8] = embed "lecture.vtt"

const warnings = """
  line 6: there's no blank line above this cue
  line 7: the cue overlaps the one at line 4
  line 11: the timing line can't be read, so the cue was skipped

  """

test "the demo prints a transcript, and finds a word" with scenarios {
  scenarios.run(main, autostart: false, () => {
    write_file("lecture.vtt", lecture)
    transcript = """
      00:00:01.000  Dr. Okafor: Today we meet entropy.
      00:00:03.500  STUDENT: Which page is entropy on?
      00:00:07.000  Dr. Okafor: It's on page 42

      """
    expect run_command("lecture.vtt") == CommandResult { stdout: transcript, stderr: warnings }

    found = """
      00:00:02.400  Today we meet entropy.
      00:00:03.500  Which page is entropy on?

      """
    expect run_command("lecture.vtt Entropy") == CommandResult { stdout: found, stderr: warnings }
  })
}
