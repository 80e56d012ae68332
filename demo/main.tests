import system { FakeLog, FakeStdout }

test "the demo shares Address, and refuses a paid plan with no billing address" {
  var stdout = FakeStdout.new()
  code = with Console = edit stdout, Log = FakeLog.new() { main() }
  expect code == 0

  printed = stdout.out.utf8_lossy()
  expect printed.contains("creation: AccountCreate, Address\n")
  expect printed.contains("response: Account, Address\n")
  expect printed.ends_with("must change plan from \"paid\" or have billing\nsaved account 1\n")
}
