import system { FakeLog, FakeStdout }

test "the routers end up identical, with nothing of the first owner's" {
  var stdout = FakeStdout.new()
  code = with Console = edit stdout, Log = FakeLog.new() { main() }
  expect code == 0

  printed = stdout.out.utf8_lossy()
  (before, after) = printed.cut_text("Its new owner")
  expect before.contains("Smith") and before.contains("banner was refused")
  expect after is some(rest) and not rest.contains("mith") and rest.contains("Identical: true")
}
