import system { FakeLog, FakeStdout }

test "the demo accounts for each of its cases" {
  var stdout = FakeStdout.new()
  code = with Console = edit stdout, Log = FakeLog.new() { main() }
  expect code == 0
  expect stdout.out.utf8_lossy().lines() == [
    "C1 moves from 41 to 13.2, due 2027-02-03",
    "C2 moves from 83 to 10.4, due 2027-02-18",
    "C3 needs review by 2027-02-03 (missing facts: goods_arrived)",
    "C4 needs review by 2027-02-03 (contradictory facts: card_present)",
    "C5 needs review by 2027-02-03 (the lookup failed: the archive is offline)",
    "C6 is closed, and stays under 83",
  ]
}

fn in_2027(month: time.Month, day: time.Day) -> Day {
  time.Date { year: 2027, month, day }.day_number()
}

test "a case's line gives the cut-off, if that's before its deadline" {
  plan = make_plan()
  cut = Plan.new(plan.old_book, Book { ..plan.new_book, cut_off: in_2027(2, 12) }, plan.mapping)
  case = Case { ..open_case("C1", "T1", "83"), opened_on: in_2027(1, 20), deadline: in_2027(2, 19) }
  expect refile.migrate(cut, [case], look_up).review.map(review_line)
    == ["C1 needs review by 2027-02-12 (missing facts: card_present, goods_arrived)"]
}
