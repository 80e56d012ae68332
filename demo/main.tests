import system { FakeLog, FakeStdout }

test "the demo shares Address, refuses a paid plan with no billing address, and shows no password" {
  var stdout = FakeStdout.new(), log = FakeLog.new()
  code = with Console = edit stdout, Log = edit log { main() }
  expect code == 0

  printed = stdout.out.utf8_lossy()
  expect printed.contains("creation: AccountCreate, Address\n")
  expect printed.contains("response: Account, Address\n")
  expect printed.lines().last_items(4) == [
    `refused: the body is wrong: the value must change plan from "paid" or have billing`,
    `created {"id":1,"phone":"555-0100","plan":"free"}`,
    `updated {"id":1,"phone":"555-0100","plan":"free","members":[{"id":2,"email":"bo@example.com","plan":"free"}]}`,
    "refused: the stored record is wrong",
  ]

  expect log.lines.any(line => line.contains("/password must have at least 8 characters"))
}
