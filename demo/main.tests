import system { FakeLog, FakeStdout }

test "the swing is recovered from under the hum" {
  var stdout = FakeStdout.new()
  code = with Console = edit stdout, Log = FakeLog.new() { main() }
  expect code == 0

  printed = stdout.out.utf8_lossy()
  rows = printed.lines().filter(line => line.starts_with(" 0."))
  expect rows.size == 7
  for row in rows {
    [_, _, filtered, swing] =
      row.words().map(word => word.to_float() else panic("a number")) else panic("four columns")

    // 80 dB leaves 2 of the hum, and rounding can add 1.
    expect filtered.is_near(swing, 3.0)
  }

  expect printed.contains("is 15.43 dB too loud at 41.1")
}
