// Which list each case comes out on: closed cases, duplicates, and those that a plan doesn't cover.
import refile { Answer, Case, Day, Fact, Reason, Report, Review }
import ./helpers {
  absent, arrived, in_review, lost, no_lookup, open_case, plain_book, plan_for, present,
}

fn run(cases: [Case]) -> Report { refile.migrate(plan_for(plain_book), cases, no_lookup) }
fn duplicate(case: Case) -> Review { in_review(case, :duplicate_id).review[0] }

expect run([]) == Report { refiled: [], review: [], closed: [] }

test "closed cases pass through unchanged, whatever their code, and aren't looked up" {
  cases = ["30", "41", "99", "nonsense"].map(code => Case {
    ..open_case(code, id: code),
    status: :closed,
  })

  expect run(cases) == Report { refiled: [], review: [], closed: cases }
}

test "a case that the plan doesn't cover goes to review" {
  (case, reason) = each(
    (Case { ..open_case("30"), book: "new" }, Reason.wrong_book),
    (open_case("13.2"), Reason.unknown_code),
    (open_case("99"), Reason.unmapped_code),
  )

  expect run([case]) == in_review(case, reason)
}

test "the wrong book is the reason, whatever the code, unless the id is a duplicate too" {
  case = Case { ..open_case(each("30", "41", "99", "13.2")), book: "new" }
  expect run([case]) == in_review(case, :wrong_book)
  expect run([case, case]).review == [duplicate(case), duplicate(case)]
}

test "rows that share an id go to review, and the others carry on" {
  first = open_case("41")
  second = each(first, open_case("30"))
  report = run([first, open_case("41", id: "C2"), second])
  expect report.refiled.map(entry => entry.after.id) == ["C2"]
  expect report.review == [duplicate(first), duplicate(second)]
}

test "a case that's listed as both open and closed isn't re-filed" {
  case = open_case("41")
  closed = Case { ..case, status: :closed }
  expect run([case, closed]) == Report { refiled: [], review: [duplicate(case)], closed: [closed] }
}

test "case and spaces matter in ids, book names, codes and fact names" {
  cases = [
    open_case("41", id: "a"),
    open_case("41", id: "A"),
    open_case("41", id: "a "),
    Case { ..open_case("41", id: "1"), book: "Old" },
    open_case("41 ", id: "2"),
    open_case("30", id: "3"),
  ]

  answer = Answer.found([
    Fact { name: "Card_present", value: true },
    Fact { name: "Card_present ", value: false },
  ])

  report = refile.migrate(plan_for(plain_book), cases, _ => answer)
  expect report.refiled.map(entry => entry.after.id) == ["a", "A", "a "]
  expect report.review.map(entry => entry.reason)
    == [:wrong_book, :unknown_code, :in_doubt(:missing_facts(["card_present", "goods_arrived"]))]
}

// What the records say of one fact.
type Told = nothing | yes | no | both

data Row {
  code: Int where 0 <= it <= 3,
  is_open: Bool,
  days_left: Int where -100 <= it <= 155,
  card: Told,
  goods: Told,
}

fn facts_told(told: Told, if_yes: Fact, if_no: Fact) -> List<Fact> {
  match told {
    :nothing => []
    :yes => [if_yes]
    :no => [if_no]
    :both => [if_yes, if_no]
  }
}

// The plan, worked out by hand. It gives the successor and its days, or none for review.
fn expected_successor(code: Str, card: Told, goods: Told) -> (Text, Int)? {
  match (code, card, goods) {
    ("41", _, _) => ("13.2", 30)
    ("30", :yes, :nothing | :yes | :no) => ("10.3", 20)
    ("30", :no, :yes) => ("10.4", 45)
    ("30", :no, :no) => ("30", 60)
    else => none
  }
}

test "a batch comes out as the plan reads on paper" (rows: List<Row>) {
  var cases = List<Case>(), records = Map<Text, List<Fact>>()
  var expected = List<Case>(), review = List<Case>(), closed = List<Case>()
  for at, row in rows {
    code = ["30", "41", "99", "nonsense"][row.code]
    fresh = open_case(code, id: "{at}")
    case = Case {
      ..fresh,
      deadline: Day(fresh.opened_on + row.days_left),
      status: if row.is_open { :open } else { :closed },
    }

    cases.push(case)
    records[case.transaction] =
      facts_told(row.card, present, absent) + facts_told(row.goods, arrived, lost)

    if not row.is_open {
      closed.push(case)
    } else if expected_successor(code, row.card, row.goods) is some((successor, days)) {
      deadline = Day(max(case.deadline, case.opened_on + days))
      expected.push(Case { ..case, book: "new", code: successor, deadline })
    } else {
      review.push(case)
    }
  }

  report = refile.migrate(plan_for(plain_book), cases, id => :found(records[id]))
  expect report.refiled.map(entry => entry.after) == expected
  expect report.review.map(entry => entry.case) == review
  expect report.closed == closed
}
