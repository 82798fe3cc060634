import system { FakeLog, FakeStdout }

test "the players find the match, race, and see it expire" {
  var stdout = FakeStdout.new()
  code = with Console = edit stdout, Log = FakeLog.new() { main() }
  story = stdout.out.utf8_lossy()
  expect code == 0
  expect story.contains("3.00s  Bo searches\n 3.00s    Bo gets announce from 192.168.1.200")
  expect story.contains("naming [192.168.1.200, 192.168.1.10, 192.168.1.201]")
  expect story.contains("a frame of 60 bytes crosses as 20")
  expect story.contains("38 of Cy's 40 broadcasts stayed at home")
  expect story.ends_with("no matches\n")
}
