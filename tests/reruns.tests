// What a team does after a first run, in the ways that README.md shows.
import refile { Answer, Book, Case, Code, Day, Plan, Reason, Report, Review, Route }
import ./helpers {
  absent, cut_off_on, day, february_12, february_6, in_review, lost, moved, no_lookup, open_case,
  plain_book, plan_for, present, refiled, with_answer, without_lookup,
}

const cut_book = cut_off_on("2027-02-12", plain_book)

type Card = present | absent | unknown

// A split case whose transaction is named for what's on record about its card.
fn card_case(id: Str, card: Card) -> Case {
  Case { ..open_case("83", id: id), transaction: card.name }
}

fn look_up(transaction: Str) -> Answer {
  match transaction {
    "present" => :found([present])
    "absent" => :found([absent])
    else => :found([])
  }
}

test "a second run doesn't re-file a case again, though its new code is also an old one" {
  case = with_answer(open_case("30"), :found([absent, lost]), plain_book).refiled[0].after
  expect case.code == "30"
  expect without_lookup(case, plain_book) == in_review(case, :wrong_book)
}

test "a second run doesn't call a re-filed case's code unknown" {
  case = without_lookup(open_case("41"), plain_book).refiled[0].after
  expect case.code == "13.2"
  expect without_lookup(case, plain_book) == in_review(case, :wrong_book)
}

test "a cut-off that's entered late shows in the saved cases, and their originals correct them" {
  originals = [card_case("C1", :absent), card_case("C2", :present)]
  saved = refile.migrate(plan_for(plain_book), originals, look_up).refiled.map(entry => entry.after)
  expect saved
    == [moved(originals[0], "10.4", "2027-02-21"), moved(originals[1], "10.3", "2027-02-06")]

  plan = plan_for(cut_book)
  expect refile.migrate(plan, saved, look_up).review == [
    Review { case: saved[0], reason: :wrong_book, last_day_to_act: february_12 },
    Review { case: saved[1], reason: :wrong_book, last_day_to_act: february_6 },
  ]

  expect refile.migrate(plan, originals, look_up).refiled.map(entry => entry.after)
    == [moved(originals[0], "10.4", "2027-02-12"), moved(originals[1], "10.3", "2027-02-06")]
}

test "an original that's run with its re-filed case makes both duplicates" {
  original = open_case("83")
  saved = with_answer(original, :found([absent]), cut_book).refiled[0].after
  expect saved == moved(original, "10.4", "2027-02-12")
  expect refile.migrate(plan_for(cut_book), [original, saved], no_lookup).review == [
    Review { case: original, reason: :duplicate_id, last_day_to_act: february_6 },
    Review { case: saved, reason: :duplicate_id, last_day_to_act: february_12 },
  ]
}

// Days are counted from the cut-off, and fall on both sides of it.
type Offset = Int where -50 <= it <= 10
data DrawnCase { card: Card, opened_on: Offset, deadline: Offset }

test "the saved cases that are found late are just those that the cut-off would have changed" (
  rows: List<DrawnCase>,
) {
  cases = List.filled_by(rows.size, at => Case {
    ..card_case("{at}", rows[at].card),
    opened_on: february_12 + rows[at].opened_on,
    deadline: february_12 + rows[at].deadline,
  })

  plan = plan_for(cut_book)
  saved = refile.migrate(plan_for(plain_book), cases, look_up).refiled
  if_on_time = refile.migrate(plan, cases, look_up).refiled

  checked = refile.migrate(plan, saved.map(entry => entry.after), look_up)
  late = checked.review.filter(entry => entry.last_day_to_act < entry.case.deadline)
  expect late.map(entry => entry.case)
    == saved.filter(entry => not if_on_time.has(entry)).map(entry => entry.after)
}

fn run_review_again(plan: Plan, report: Report, lookup: readonly fn(Str) -> Answer) -> Report {
  refile.migrate(plan, report.review.map(entry => entry.case) + report.closed, lookup)
}

test "a duplicate is held back when the review list is run again, until it's settled" {
  plan = plan_for(cut_book)
  c1 = card_case("C1", :absent)
  c2 = card_case("C2", :unknown)
  first = refile.migrate(plan, [c1, Case { ..c1, status: :closed }, c2], look_up)

  duplicate = Review { case: c1, reason: :duplicate_id, last_day_to_act: february_6 }
  reason = Reason.in_doubt(:missing_facts(["card_present"]))
  expect first.review == [duplicate, Review { case: c2, reason, last_day_to_act: february_6 }]

  second = run_review_again(plan, first, _ => :found([absent]))
  expect second.refiled.map(entry => entry.after) == [moved(c2, "10.4", "2027-02-12")]
  expect second.review == [duplicate]

  // Someone finds that the closed row is the wrong one.
  third = run_review_again(plan, Report { ..second, closed: [] }, look_up)
  expect third.refiled.map(entry => entry.after) == [moved(c1, "10.4", "2027-02-12")]
}

test "a duplicate is re-filed if the review list is run again without the closed cases" {
  plan = plan_for(cut_book)
  c1 = card_case("C1", :absent)
  closed = ["C1", "C2", "C2"].map(id => Case { ..card_case(id, :absent), status: :closed })
  first = refile.migrate(plan, [c1] + closed, look_up)
  expect first == Report { ..in_review(c1, :duplicate_id), closed }
  expect refile.migrate(plan, first.review.map(entry => entry.case), look_up)
    == refiled(c1, "10.4", "2027-02-12", [absent])
}

test "a duplicate that's held back learns of a cut-off that's entered late" {
  case = Case { ..card_case("C1", :absent), deadline: day("2027-02-19") }
  first = refile.migrate(plan_for(plain_book), [case, Case { ..case, status: :closed }], look_up)
  expect run_review_again(plan_for(cut_book), first, look_up).review
    == [Review { case, reason: :duplicate_id, last_day_to_act: february_12 }]
}

// There are few ids, so that rows often share one.
data DrawnRow { id: Int where 0 <= it <= 5, is_open: Bool, card: Card }

test "however often the review list is run, each duplicate stays on it and no case is lost" (
  rows: List<DrawnRow>,
  later_answers: [Card; 3],
) {
  cases = rows.map(row => Case {
    ..card_case("{row.id}", row.card),
    status: if row.is_open { :open } else { :closed },
  })

  open = cases.filter(case => case.status == :open)
  duplicates = open.filter(case => cases.count(other => other.id == case.id) > 1)

  plan = plan_for(cut_book)
  var report = refile.migrate(plan, cases, look_up)
  var refiled = report.refiled.map(entry => entry.before)
  for card in later_answers {
    report = run_review_again(plan, report, _ => look_up(card.name))
    refiled += report.refiled.map(entry => entry.before)

    expect report.review.filter(entry => entry.reason is :duplicate_id).map(entry => entry.case)
      == duplicates
    expect (refiled + report.review.map(entry => entry.case)).map(case => case.id).sorted()
      == open.map(case => case.id).sorted()
  }
}

test "only the newest book's cut-off counts for a case that's carried over twice" {
  plan = plan_for(cut_book)
  case = refile.migrate(plan, [card_case("C2", :absent)], look_up).refiled[0].after
  expect case.deadline == february_12

  (cut_off, deadline) = each<(Day?, Day)>((none, day("2027-03-08")), (february_12, february_12))
  third = Book { name: "third", codes: [Code { id: "A", response_days: 60 }], cut_off }
  onward = Plan.new(plan.new_book, third, [Route { old_code: "10.4", target: :single("A") }])
  expect refile.migrate(onward, [case], look_up).refiled.map(entry => entry.after)
    == [Case { ..case, book: "third", code: "A", deadline }]
}
