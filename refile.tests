import time

fn yes(name: Str) -> Fact { Fact { name, value: true } }
fn no(name: Str) -> Fact { Fact { name, value: false } }

// Code 41 has one successor, 30 is split, and 99 has none. Code 30 is in both books.
fn sample_plan() -> Plan {
  old_codes = ["30", "41", "99"].map(id => Code { id, response_days: 45 })
  new_codes: List<Code> = [
    Code { id: "A", response_days: 30 },
    Code { id: "B", response_days: 20 },
    Code { id: "30", response_days: 60 },
  ]

  branches: List<Branch> = [
    Branch { conditions: [yes("present")], successor: "A" },
    Branch { conditions: [no("present"), yes("arrived")], successor: "B" },
    Branch { conditions: [no("present"), no("arrived")], successor: "30" },
  ]

  Plan.new(Book { name: "old", codes: old_codes }, Book { name: "new", codes: new_codes }, [
    Route { old_code: "41", target: :single("A") },
    Route { old_code: "30", target: :split(branches) },
  ])
}

fn open_case(id: Str, code: Str, deadline: Day = 110) -> Case {
  Case { id, transaction: "t-{id}", book: "old", code, opened_on: 100, deadline, status: :open }
}

// No book here has a cut-off, so a case's last day to act is its deadline.
fn in_review(case: Case, reason: Reason, facts: [Fact] = []) -> Review {
  Review { case, reason, last_day_to_act: case.deadline, facts }
}

fn no_lookup(transaction: Str) -> Answer { panic("{transaction} shouldn't be looked up") }

fn decide_afresh(plan: Plan, case: Case, lookup: readonly fn(Str) -> Answer) -> Outcome {
  var searches = Searches.new()
  decide(plan, case, lookup, edit searches)
}

test "a re-filed case has the later deadline, and its entry gives the window's end" {
  (old_deadline, expected) = each((90, 130), (129, 130), (130, 130), (131, 131))
  before = open_case("1", "41", Day(old_deadline))
  after = Case { ..before, book: "new", code: "A", deadline: Day(expected) }
  expect decide_afresh(sample_plan(), before, no_lookup)
    == :refiled(Refiled { before, after, window_end: 130, facts: [] })
}

test "an old deadline is taken as it's given, however odd" {
  // These are before 1970, before the case was opened, and long after the old book's window.
  (opened_on, old_deadline, expected) =
    each((-100, -55, -55), (100, 0, 130), (100, 2_932_896, 2_932_896))
  case = Case { ..open_case("1", "41", Day(old_deadline)), opened_on: Day(opened_on) }
  expect migrate(sample_plan(), [case], no_lookup).refiled[0].after.deadline == expected
}

test "a split case gets the code and the deadline that its own transaction's facts lead to" {
  before = open_case("1", "30")
  facts: List<Fact> = [no("present"), yes("arrived")]
  after = Case { ..before, book: "new", code: "B", deadline: 120 }
  outcome = decide_afresh(sample_plan(), before, id => :found(if id == "t-1" { facts } else { [] }))
  expect outcome == :refiled(Refiled { before, after, window_end: 120, facts })
}

test "a case that the plan doesn't cover goes to review" {
  (case, reason) = each(
    (Case { ..open_case("1", "30"), book: "new" }, Reason.wrong_book),
    (open_case("1", "A"), Reason.unknown_code),
    (open_case("1", "99"), Reason.unmapped_code),
  )

  expect decide_afresh(sample_plan(), case, no_lookup) == :review(in_review(case, reason))
}

test "the wrong book is the reason, whatever the code, unless the id is a duplicate too" {
  case = Case { ..open_case("1", each("30", "41", "99", "A")), book: "new" }
  expect migrate(sample_plan(), [case], no_lookup).review == [in_review(case, :wrong_book)]
  expect migrate(sample_plan(), [case, case], no_lookup).review
    == List.filled(2, in_review(case, :duplicate_id))
}

test "a split case goes to review if its facts are missing, contradictory or unavailable" {
  case = open_case("1", "30")
  both: List<Fact> = [yes("present"), no("present")]
  missing = Reason.in_doubt(:missing_facts(["present", "arrived"]))
  contradictory = Reason.in_doubt(:contradictory_facts(["present"]))
  (answer, entry) = each(
    (Answer.found([]), in_review(case, missing)),
    (Answer.found(both), in_review(case, contradictory, both)),
    (Answer.unavailable("down"), in_review(case, :lookup_failed("down"))),
  )

  expect decide_afresh(sample_plan(), case, _ => answer) == :review(entry)
}

test "a long answer is kept whole, so its last fact can contradict its first" {
  case = open_case("1", "30")
  count = each(3, 1000)
  facts = [yes("present")] + List.filled_by(count, at => yes("note {at}")) + [no("present")]
  reason = Reason.in_doubt(:contradictory_facts(["present"]))
  expect decide_afresh(sample_plan(), case, _ => :found(facts))
    == :review(in_review(case, reason, facts))
}

test "a deadline may be the calendar's last day, but no later" {
  last_day = time.Date { year: 9999, month: 12, day: 31 }.day_number()
  just_fits = Case { ..open_case("1", "41"), opened_on: last_day - 30 }
  expect decide_afresh(sample_plan(), just_fits, no_lookup) is :refiled(entry)
    and entry.after.deadline == last_day

  case = Case { ..just_fits, opened_on: last_day - 29 }
  expect decide_afresh(sample_plan(), case, no_lookup)
    == :review(in_review(case, :deadline_out_of_range("A")))
}

test "a split case whose deadline is out of range keeps its facts for the reviewer" {
  case = Case { ..open_case("1", "30"), opened_on: 2_932_896 }
  facts: List<Fact> = [no("present"), yes("arrived")]
  expect decide_afresh(sample_plan(), case, _ => :found(facts))
    == :review(in_review(case, :deadline_out_of_range("B"), facts))
}

expect migrate(sample_plan(), [], no_lookup) == Report { refiled: [], review: [], closed: [] }

test "closed cases pass through unchanged, whatever their code, and aren't looked up" {
  cases =
    ["30", "41", "99", "nonsense"].map(code => Case { ..open_case(code, code), status: :closed })
  expect migrate(sample_plan(), cases, no_lookup)
    == Report { refiled: [], review: [], closed: cases }
}

test "one failed lookup doesn't hold up the other cases, and each list keeps their order" {
  cases = ["5", "4", "3", "2", "1"].map(id => open_case(id, "30"))
  report = migrate(sample_plan(), cases, id => {
    if id == "t-4" or id == "t-2" { :unavailable("down") } else { :found([yes("present")]) }
  })

  expect report.refiled.map(entry => entry.after.id) == ["5", "3", "1"]
  expect report.review.map(entry => entry.case.id) == ["4", "2"]
}

test "a second run doesn't re-file a case again, though its new code is also an old one" {
  first =
    migrate(sample_plan(), [open_case("1", "30")], _ => :found([no("present"), no("arrived")]))
  case = first.refiled[0].after
  expect case.code == "30"

  second = migrate(sample_plan(), [case], no_lookup)
  expect second == Report { refiled: [], review: [in_review(case, :wrong_book)], closed: [] }
}

test "a second run doesn't call a re-filed case's code unknown" {
  case = migrate(sample_plan(), [open_case("1", "41")], no_lookup).refiled[0].after
  expect case.code == "A"
  expect migrate(sample_plan(), [case], no_lookup).review == [in_review(case, :wrong_book)]
}

port Ledger {
  was_present(transaction: Str) readonly -> Bool
}

type FakeLedger {}

FakeLedger is Ledger {
  fn was_present(self, _transaction: Str) -> Bool { true }
}

test "the lookup can read a port, and is asked once for each open split case"
    with Ledger = FakeLedger {} {
  cases = [open_case("1", "30"), open_case("2", "41"), open_case("3", "30")]
  report = migrate(sample_plan(), cases, id => :found([
    Fact { name: "present", value: Ledger.was_present(id) },
  ]))
  expect report.refiled.map(entry => entry.after.code) == ["A", "A", "A"]
  expect Ledger.was_present.calls.map(call => call.args.transaction) == ["t-1", "t-3"]
}

test "rows that share an id go to review, and the others carry on" {
  first = open_case("1", "41")
  second = each(first, open_case("1", "30"))
  report = migrate(sample_plan(), [first, open_case("2", "41"), second], no_lookup)
  expect report.refiled.map(entry => entry.after.id) == ["2"]
  expect report.review == [first, second].map(case => in_review(case, :duplicate_id))
}

test "case and spaces matter in ids, book names, codes and fact names" {
  cases = [
    open_case("a", "41"),
    open_case("A", "41"),
    open_case("a ", "41"),
    Case { ..open_case("1", "41"), book: "Old" },
    open_case("2", "41 "),
    open_case("3", "30"),
  ]

  report = migrate(sample_plan(), cases, _ => :found([yes("Present"), no("Present ")]))
  expect report.refiled.map(entry => entry.after.id) == ["a", "A", "a "]
  expect report.review.map(entry => entry.reason)
    == [:wrong_book, :unknown_code, :in_doubt(:missing_facts(["present", "arrived"]))]
}

test "cases that share a transaction are each decided on their own answer"
    with Ledger = FakeLedger {} {
  cases = ["1", "2"].map(id => Case { ..open_case(id, "30"), transaction: "t" })
  Ledger.was_present.answer_next(false)
  report = migrate(sample_plan(), cases, id => :found([
    Fact { name: "present", value: Ledger.was_present(id) },
  ]))

  expect report.review.map(entry => (entry.case.id, entry.facts)) == [("1", [no("present")])]
  expect report.refiled.map(entry => (entry.after.id, entry.facts)) == [("2", [yes("present")])]
}

test "a case that's listed as both open and closed isn't re-filed" {
  case = open_case("1", "41")
  closed = Case { ..case, status: :closed }
  expect migrate(sample_plan(), [case, closed], no_lookup)
    == Report { refiled: [], review: [in_review(case, :duplicate_id)], closed: [closed] }
}

// What the records say of one fact.
type Told = nothing | yes | no | both
data Row { code: Int where 0 <= it <= 3, is_open: Bool, deadline: u8, present: Told, arrived: Told }

fn facts_told(name: Str, told: Told) -> List<Fact> {
  match told {
    :nothing => []
    :yes => [yes(name)]
    :no => [no(name)]
    :both => [yes(name), no(name)]
  }
}

// The sample plan, worked out by hand. It gives the successor and its days, or none for review.
fn expected_successor(code: Str, present: Told, arrived: Told) -> (Text, Int)? {
  match (code, present, arrived) {
    ("41", _, _) => ("A", 30)
    ("30", :yes, :nothing | :yes | :no) => ("A", 30)
    ("30", :no, :yes) => ("B", 20)
    ("30", :no, :no) => ("30", 60)
    else => none
  }
}

test "a batch comes out as the sample plan reads on paper" (rows: List<Row>) {
  var cases = List<Case>(), records = Map<Text, List<Fact>>()
  var refiled = List<Case>(), review = List<Case>(), closed = List<Case>()
  for at, row in rows {
    code = ["30", "41", "99", "nonsense"][row.code]
    case = Case {
      ..open_case("{at}", code, row.deadline),
      status: if row.is_open { :open } else { :closed },
    }

    cases.push(case)
    records[case.transaction] =
      facts_told("present", row.present) + facts_told("arrived", row.arrived)

    if not row.is_open {
      closed.push(case)
    } else if expected_successor(code, row.present, row.arrived) is some((successor, days)) {
      refiled.push(Case {
        ..case,
        book: "new",
        code: successor,
        deadline: Day(max(case.deadline, 100 + days)),
      })
    } else {
      review.push(case)
    }
  }

  report = migrate(sample_plan(), cases, id => :found(records[id]))
  expect report.refiled.map(entry => entry.after) == refiled
  expect report.review.map(entry => entry.case) == review
  expect report.closed == closed
}

fn message(reason: Reason) -> Text { "{reason}" }

test message {
  :duplicate_id                                => "another case has the same id"
  :wrong_book                                  => "it isn't filed in the old book"
  :unknown_code                                => "its code isn't in the old book"
  :unmapped_code                               => "its code has no successor"
  :stage_before_opening                        => "its stage started before it was opened"
  :lookup_failed("down")                       => "the lookup failed: down"
  :in_doubt(:contradictory_facts(["a", "b"]))  => "contradictory facts: a, b"
  :in_doubt(:missing_facts(["a", "b"]))        => "missing facts: a, b"
  :in_doubt(:conflicting_successors("A", "B")) => "the facts fit both A and B"
  :in_doubt(:no_successor_fits)                => "the facts fit no successor"
  :no_window("A", :pre_arbitration(100))       => "A has no window for pre-arbitration"
  :no_window("A", :arbitration(100))           => "A has no window for arbitration"
  :window_not_covered("A")                     => "the calendar doesn't cover its window under A"
  :deadline_out_of_range("A")                  => "its deadline under A is after the year 9999"
  :stage_after_cut_off(20_861)                 => "its stage started after the cut-off, 2027-02-12"
  :deadline_after_cut_off(20_861)              => "its old deadline is after the cut-off, 2027-02-12"
}
