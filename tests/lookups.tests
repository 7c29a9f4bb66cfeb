// When the caller's lookup is asked, and what becomes of its answers.
import refile { Answer, Case, Fact, Reason }
import ./helpers {
  absent, arrived, in_review, open_case, plain_book, plan_for, present, refiled, with_answer,
}

test "a split case gets the code and the deadline that its own transaction's facts lead to" {
  case = open_case("30")
  facts: List<Fact> = [absent, arrived]
  report = refile.migrate(
    plan_for(plain_book),
    [case],
    id => :found(if id == "T-C1" { facts } else { [] }),
  )
  expect report == refiled(case, "10.4", "2027-02-21", facts)
}

test "a split case goes to review if its facts are missing, contradictory or unavailable" {
  case = open_case("30")
  missing = Reason.in_doubt(:missing_facts(["card_present", "goods_arrived"]))
  contradictory = Reason.in_doubt(:contradictory_facts(["card_present"]))
  (answer, report) = each(
    (Answer.found([]), in_review(case, missing)),
    (Answer.found([present, absent]), in_review(case, contradictory, [present, absent])),
    (Answer.unavailable("down"), in_review(case, :lookup_failed("down"))),
  )

  expect with_answer(case, answer, plain_book) == report
}

test "a long answer is kept whole, so its last fact can contradict its first" {
  case = open_case("30")
  notes = List.filled_by(each(3, 1000), at => Fact { name: "note {at}", value: true })
  facts = [present] + notes + [absent]
  reason = Reason.in_doubt(:contradictory_facts(["card_present"]))
  expect with_answer(case, :found(facts), plain_book) == in_review(case, reason, facts)
}

test "one failed lookup doesn't hold up the other cases, and each list keeps their order" {
  cases = ["5", "4", "3", "2", "1"].map(id => open_case("30", id: id))
  report = refile.migrate(plan_for(plain_book), cases, id => {
    if id == "T-4" or id == "T-2" { :unavailable("down") } else { :found([present]) }
  })

  expect report.refiled.map(entry => entry.after.id) == ["5", "3", "1"]
  expect report.review.map(entry => entry.case.id) == ["4", "2"]
}

port Ledger {
  was_present(transaction: Str) readonly -> Bool
}

type FakeLedger {}

FakeLedger is Ledger {
  fn was_present(self, _transaction: Str) -> Bool { true }
}

fn ask_ledger(transaction: Str) -> Answer {
  :found([if Ledger.was_present(transaction) { present } else { absent }])
}

test "the lookup can read a port, and is asked once for each open split case"
    with Ledger = FakeLedger {} {
  cases = [open_case("30", id: "1"), open_case("41", id: "2"), open_case("30", id: "3")]
  report = refile.migrate(plan_for(plain_book), cases, ask_ledger)
  expect report.refiled.map(entry => entry.after.code) == ["10.3", "13.2", "10.3"]
  expect Ledger.was_present.calls.map(call => call.args.transaction) == ["T-1", "T-3"]
}

test "cases that share a transaction are each decided on their own answer"
    with Ledger = FakeLedger {} {
  cases = ["1", "2"].map(id => Case { ..open_case("30", id: id), transaction: "T" })
  Ledger.was_present.answer_next(false)
  report = refile.migrate(plan_for(plain_book), cases, ask_ledger)
  expect report.review.map(entry => (entry.case.id, entry.facts)) == [("1", [absent])]
  expect report.refiled.map(entry => (entry.after.id, entry.facts)) == [("2", [present])]
}
