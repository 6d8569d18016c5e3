import system { FakeLog, FakeStdout }

test "the demo calms the flicker, catches the spike at once, and ends as it began" {
  var stdout = FakeStdout.new()
  code = with Console = edit stdout, Log = FakeLog.new() { main() }
  expect code == 0
  output = stdout.out.utf8_lossy()
  expect output.contains("08:25    busy is now entered at 74, and left at 62\n")
  expect output.contains("20:15  busy -> critical: 99.2 reached 90\n")
  expect output.ends_with(
    "entered at 70, and left at 66\n12 changes, where plain thresholds would have made 109\n"
  )
}
