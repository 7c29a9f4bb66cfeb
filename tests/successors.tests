// Which facts a split case needs, and which successor they give it.
import refile { Answer, Branch, Fact, Report }
import ./helpers {
  absent, arrived, cut_off_on, day, lost, open_case, plain_book, plan_for, present, refiled,
}

const case_83 = open_case("83")
const january_27 = day("2027-01-27")  // Its window under 10.3 ends on this day.

fn with_split(branches: [Branch], answer: Answer) -> Report {
  refile.migrate(plan_for(plain_book, split_of_83: branches), [case_83], _ => answer)
}

fn reasons(report: Report) -> List<Text> { report.review.map(entry => "{entry.reason}") }

// A split that's entered as a table, with a row for each combination.
const sales: List<Branch> = [
  Branch { conditions: [present, arrived], successor: "10.3" },
  Branch { conditions: [present, lost], successor: "10.3" },
  Branch { conditions: [absent, arrived], successor: "10.4" },
  Branch { conditions: [absent, lost], successor: "13.1" },
]

test "a table's rows settle a split together, and only the returned facts are recorded" {
  expect with_split(sales, :found([present]))
    == refiled(case_83, "10.3", "2027-02-06", [present], ends: january_27)
}

test "a fact is needed if it could lead to another successor" {
  expect reasons(with_split(sales, :found([absent]))) == ["missing facts: goods_arrived"]
}

test "the fact that every branch asks for may be the one that isn't needed" {
  branches = [Branch { conditions: [present], successor: "10.4" }, sales[2], sales[3]]
  expect with_split(branches, :found([arrived]))
    == refiled(case_83, "10.4", "2027-02-21", [arrived])
}

test "a fact is needed if it could lead to no successor" {
  expect reasons(with_split([sales[0], sales[2], sales[3]], :found([present])))
    == ["missing facts: goods_arrived"]
}

test "a contradiction goes to review, even in a fact that isn't needed" {
  expect reasons(with_split(sales, :found([present, arrived, lost])))
    == ["contradictory facts: goods_arrived"]
}

test "a split that always leads to one successor needs no facts, but the lookup has to answer" {
  branches = [present, absent].map(fact => Branch { conditions: [fact], successor: "10.3" })
  expect with_split(branches, :found([]))
    == refiled(case_83, "10.3", "2027-02-06", ends: january_27)
  expect reasons(with_split(branches, :unavailable("offline"))) == ["the lookup failed: offline"]
}

test "missing facts are all named, even one that can't matter, but that one isn't needed" {
  branches = sales[..3] + [Branch { conditions: [absent, lost], successor: "10.4" }]
  plan = plan_for(cut_off_on("2027-02-12", plain_book), split_of_83: branches)
  expect reasons(refile.migrate(plan, [case_83], _ => :found([])))
    == ["missing facts: card_present, goods_arrived"]
  expect refile.migrate(plan, [case_83], _ => :found([absent]))
    == refiled(case_83, "10.4", "2027-02-12", [absent])
}

// Has a branch for each of f1 to f40 being the first that's true, and a last one for none.
fn first_of_forty() -> List<Branch> {
  List.filled_by(41, last => Branch {
    conditions: List.filled_by(min(last + 1, 40), at => Fact {
      name: "f{at + 1}",
      value: at == last,
    }),
    successor: "10.4",
  })
}

test "forty missing facts aren't needed if the branches leave no gap" {
  expect with_split(first_of_forty(), :found([])) == refiled(case_83, "10.4", "2027-02-21")
}

test "forty missing facts are all needed if one combination has no branch" {
  names = List.filled_by(40, at => "f{at + 1}")
  expect reasons(with_split(first_of_forty()[..40], :found([])))
    == ["missing facts: {names.join(", ")}"]
}
