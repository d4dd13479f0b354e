test read_time {
  "01:02:03,456"    => 3_723_456
  "01:02:03.456"    => 3_723_456
  "02:03.456"       => 123_456
  "75:00.000"       => 4_500_000
  "100:00:00,001"   => 360_000_001
  "0:0:1,5"         => 1500
  "00:00:01,05"     => 1050
  "00:00:01.001"    => 1001
  "00:00:01.999999" => 1999
  "00:00:07"        => 7000
}

test "a damaged time is refused" {
  text = each(
    "",
    "12",
    "12.5",
    "10:30",
    "00:60:00,000",
    "00:00:60,000",
    "00:00:001",
    "00:00:01,",
    "00:00:01:500",
    "-00:00:01,000",
    "00:+1:01,000",
    "00:00:01,0x0",
    "00:00:01,000x",
    "00::01,000",
    "00:00:01,000,000",
  )

  expect read_time(text) is none
}

test "the largest time is exact, and the next is refused" {
  expect read_time("2562047788015:12:55.807") == Int.max_value()
  expect read_time("2562047788015:12:55.808") is none
  expect read_time("99999999999999999999:00:00.000") is none
}

test "every time reads back exactly, with either decimal mark" (time: Millis) {
  written = format_time(time)
  expect read_time(written) == time
  expect read_time(written.replace(".", ",")) == time
}

expect format_time(3_723_004) == "01:02:03.004"
