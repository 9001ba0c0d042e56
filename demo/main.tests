import system { FakeLog, FakeStdout }

test "the generator works, and each mistake is refused for its own reason" {
  var stdout = FakeStdout.new()
  code = with Console = edit stdout, Log = FakeLog.new() { main() }
  expect code == 0
  printed = stdout.out.utf8_lossy()
  endings = printed.lines().filter(line => not line.starts_with("==") and not line.starts_with(" "))
  expect endings.map(line => line.cut(',').0) == [
    "halted",
    "return_mismatch at read_name+6 (8)",
    "bad_landing at main+1 (1)",
    "expired_mark at longjmp (5)",
    "spent_token at main+5 (5)",
  ]
  expect printed.contains("halted, with the output [1, 2, 3, 99]\n")
}
