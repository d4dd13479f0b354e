import server/scenarios { CommandResult, run_command, write_file }

const lecture: [u8] = embed "lecture.vtt"

const warnings = """
  line 6: there's no blank line above this cue
  line 7: the cue overlaps the one at line 4
  line 11: the timing line can't be read, so the cue was skipped

  """

test "the demo prints a transcript, and finds a phrase" with scenarios {
  scenarios.run(main, autostart: false, () => {
    write_file("lecture.vtt", lecture)
    answer = "Dr. Okafor: It's on page 42 under the second law, as entropy should be."
    transcript = """
      00:00:01.000  Dr. Okafor: Today we meet entropy.
      00:00:03.500  STUDENT: Which page is entropy on?
      00:00:07.000  {answer}

      """
    expect run_command("lecture.vtt") == CommandResult { stdout: transcript, stderr: warnings }

    found = """
      00:00:01.000  Dr. Okafor: Today we meet entropy.
        found from 00:00:02.400 to 00:00:04.000
      00:00:03.500  STUDENT: Which page is entropy on?
        found from 00:00:03.500 to 00:00:06.000
      00:00:07.000  {answer}
        found from 00:00:13.000 to 00:00:14.000

      """
    expect run_command("lecture.vtt Entropy") == CommandResult { stdout: found, stderr: warnings }

    across_cues = "00:00:07.000  {answer}\n  found from 00:00:09.000 to 00:00:13.000\n"
    expect run_command("lecture.vtt 'second law'")
      == CommandResult { stdout: across_cues, stderr: warnings }
  })
}
