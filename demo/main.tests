import system { FakeLog, FakeStdout }

test "the interview is cut where it lies, and then closed up" {
  var stdout = FakeStdout.new()
  code = with Console = edit stdout, Log = FakeLog.new() { main() }
  expect code == 0
  expect stdout.out.utf8_lossy().lines() == [
    "recorded [testing Good evening. um er Why did you resign? cough No. ok] 1 block",
    "trimmed  [________Good evening. um er Why did you resign? cough No.___] 1 block",
    "hollowed [________Good evening. ______Why did you resign? ______No.___] 3 blocks",
    "refused: there's no room for another block's record",
    "rejoined [________Good evening. Why did you resign? No._______________] 1 block",
  ]
}
