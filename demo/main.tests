import system { FakeLog, FakeStdout }

test "the demo accounts for each of its cases" {
  var stdout = FakeStdout.new()
  code = with Console = edit stdout, Log = FakeLog.new() { main() }
  expect code == 0
  expect stdout.out.utf8_lossy().lines() == [
    "C1 moves from 41 to 13.2, due 2027-02-03",
    "C2 moves from 83 to 10.4, due 2027-02-18",
    "C3 needs review by 2027-02-03 (missing facts: goods_arrived)",
    "C4 needs review by 2027-02-03 (contradictory facts: card_present)",
    "C5 needs review by 2027-02-03 (the lookup failed: the archive is offline)",
    "C6 is closed, and stays under 83",
  ]
}
