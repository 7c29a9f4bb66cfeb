// Migrates a million cases between books of 200 codes, which is far more than a merchant has.
import refile { Book, Branch, Case, Code, Fact, Plan, Route }

const code_count = 200
const case_count = 1_000_000

fn book(name: Str) -> Book {
  Book {
    name,
    codes: List.filled_by(code_count, at => Code { id: "{name}-{at}", response_days: 30 }),
  }
}

fn presence(value: Bool) -> List<Fact> { [Fact { name: "card_present", value }] }

fn main() -> u8 {
  mapping = List.filled_by(code_count, at => Route {
    old_code: "old-{at}",
    target: :split([
      Branch { conditions: presence(true), successor: "new-{at}" },
      Branch { conditions: presence(false), successor: "new-0" },
    ]),
  })

  // A quarter of the cases are closed, and a quarter have no facts on record.
  cases = List.filled_by(case_count, at => Case {
    id: "case-{at}",
    transaction: if at % 4 == 1 { "lost-{at}" } else { "sale-{at}" },
    book: "old",
    code: "old-{at % code_count}",
    opened_on: 20_000,
    deadline: 20_010,
    status: if at % 4 == 0 { :closed } else { :open },
  })

  plan = Plan.new(book("old"), book("new"), mapping)
  report = refile.migrate(
    plan,
    cases,
    id => :found(if id.starts_with("lost") { [] } else { presence(true) }),
  )

  sizes = (report.refiled.size, report.review.size, report.closed.size)
  Console.print("re-filed, in review and closed: {sizes}")
  if sizes == (case_count / 2, case_count / 4, case_count / 4) { 0 } else { 1 }
}
