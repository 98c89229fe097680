import system { FakeLog, FakeStdout }

test "the report has a line for each period, in the order asked" {
  var stdout = FakeStdout.new()
  code = with Console = edit stdout, Log = FakeLog.new() { main() }
  expect code == 0
  expect stdout.out.utf8_lossy().lines()[1..] == [
    "Days 3-7: 3 visitors, 1 regular, most often Di (2) and Ann (1), 59 minutes, longest 40",
    "Days 1-2: 2 visitors, 1 regular, most often Ann (2) and Bo (1), 20 minutes, longest 12",
    "Days 4-5: no visits",
    "Days 1-7: 4 visitors, 2 regular, most often Ann (3) and Di (2), 79 minutes, longest 40",
  ]
}
