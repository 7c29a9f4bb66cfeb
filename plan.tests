import ./splits { Fact }

fn book(name: Str, ids: [Str]) -> Book {
  Book { name, codes: ids.map(id => Code { id, response_days: 30 }) }
}

fn plan_with(mapping: [Route]) -> Plan {
  Plan.new(book("old", ["30", "41"]), book("new", ["A", "B"]), mapping)
}

fn split_of_30(branches: [Branch]) -> Plan {
  plan_with([Route { old_code: "30", target: :split(branches) }])
}

const present = Fact { name: "present", value: true }
const absent = Fact { name: "present", value: false }
const when_present = Branch { conditions: [present], successor: "A" }

test "two codes may share a successor, and a code may have no route" {
  routes = ["30", "41"].map(old_code => Route { old_code, target: :single("A") })
  expect plan_with(routes).mapping == routes
  expect plan_with([]).mapping.is_empty()
  expect split_of_30([when_present]).mapping.size == 1
}

test "the books need different names, and can't list a code twice" {
  expect Plan.new(book("old", []), book("old", []), []) fails :same_book_name("old")
  expect Plan.new(book("old", ["1", "2", "1"]), book("new", []), []) fails :code_listed_twice(
    "old",
    "1",
  )
  expect Plan.new(book("old", []), book("new", ["A", "A"]), []) fails :code_listed_twice("new", "A")
}

test "a route leads from the old book to the new one" {
  expect plan_with([Route { old_code: "A", target: :single("B") }]) fails :code_not_in_book(
    "old",
    "A",
  )
  expect plan_with([Route { old_code: "30", target: :single("41") }]) fails :code_not_in_book(
    "new",
    "41",
  )
  expect split_of_30([
    when_present,
    Branch { conditions: [absent], successor: "Z" },
  ]) fails :code_not_in_book("new", "Z")
}

test "a code can't be mapped twice" {
  routes = ["A", "B"].map(id => Route { old_code: "30", target: :single(id) })
  expect plan_with(routes) fails :code_mapped_twice("30")
}

test "a split needs branches, each with conditions that can be met" {
  expect split_of_30([]) fails :empty_split("30")
  expect split_of_30([
    when_present,
    Branch { conditions: [], successor: "B" },
  ]) fails :default_branch("30")
  expect split_of_30([
    Branch { conditions: [present, absent], successor: "B" },
  ]) fails :impossible_branch("30", "present")
}

// Makes a plan in which this is either the old book or the new one.
fn plan_with_either(either: Book) -> Plan {
  other = book("other", [])
  if each(true, false) { Plan.new(either, other, []) } else { Plan.new(other, either, []) }
}

fn plan_with_calendar(calendar: Calendar) -> Plan {
  plan_with_either(Book { ..book("mine", []), calendar })
}

const new_years_day = Calendar { first_day: 20_819, last_day: 20_819, holidays: [20_819] }

test "a calendar may be one day long, but can't end before it begins" {
  _ = plan_with_calendar(new_years_day)
  backward = Calendar { ..new_years_day, first_day: 20_820 }
  expect plan_with_calendar(backward) fails :calendar_ends_before_it_begins("mine")
}

test "a weekend may have six days, however often they're listed, but not seven" {
  working_day = each(Weekday.all)
  six = Weekday.all.filter(day => day != working_day)
  _ = plan_with_calendar(Calendar { ..new_years_day, weekend: six + six })

  seven = Calendar { ..new_years_day, weekend: six + [working_day] }
  expect plan_with_calendar(seven) fails :seven_day_weekend("mine")
}

// Makes a plan with this window at each stage in turn, on a code that no route names.
fn plan_with_window(window: Window, calendar: Calendar?) -> Plan {
  plain = Code { id: "2", response_days: 30 }
  code = each(
    Code { ..plain, response_days: window.days, response_kind: window.kind },
    Code { ..plain, pre_arbitration: window },
    Code { ..plain, arbitration: window },
  )

  plan_with_either(Book { name: "mine", codes: [Code { ..plain, id: "1" }, code], calendar })
}

test "a rolled or business window needs a calendar in its own book" {
  window = Window { days: 10, kind: each(WindowKind.rolled, WindowKind.business) }
  expect plan_with_window(window, none) fails :no_calendar("mine", "2")
}

test "a business window can't be zero days" {
  window = Window { days: 0, kind: :business }
  expect plan_with_window(window, new_years_day) fails :zero_business_days("mine", "2")
}

test "the shortest window of each kind is accepted" {
  plan = match each(WindowKind.all) {
    :calendar => plan_with_window(Window { days: 0 }, none)
    :rolled => plan_with_window(Window { days: 0, kind: :rolled }, new_years_day)
    :business => plan_with_window(Window { days: 1, kind: :business }, new_years_day)
  }

  expect plan.old_book.codes.size + plan.new_book.codes.size == 2
}

test "the first mistake is given, reading the names, each book and then each route" {
  old_book = book("old", ["30", "41"])
  new_book = book("new", ["A"])
  twice = book("old", ["30", "30"])
  new_twice = book("new", ["A", "A"])
  routes: List<Route> = [
    Route { old_code: "30", target: :split([]) },
    Route { old_code: "99", target: :single("Z") },
  ]

  expect Plan.new(twice, twice, routes) fails :same_book_name("old")
  expect Plan.new(twice, new_twice, routes) fails :code_listed_twice("old", "30")
  expect Plan.new(old_book, new_twice, routes) fails :code_listed_twice("new", "A")
  expect Plan.new(old_book, new_book, routes) fails :empty_split("30")
  expect Plan.new(old_book, new_book, routes.reversed()) fails :code_not_in_book("old", "99")
}

fn message(error: PlanError) -> Text { "{error}" }

test message {
  :same_book_name("old")                 => "both books are named old"
  :code_listed_twice("old", "30")        => "old lists code 30 twice"
  :calendar_ends_before_it_begins("new") => "the calendar of new ends before it begins"
  :seven_day_weekend("new")              => "the calendar of new has a seven-day weekend"
  :no_calendar("new", "A")               => "code A has a rolled or business window, but new has no calendar"
  :zero_business_days("new", "A")        => "code A of new has a window of zero business days"
  :code_not_in_book("new", "Z")          => "the mapping names code Z, which isn't in new"
  :code_mapped_twice("30")               => "the mapping has two routes for code 30"
  :empty_split("30")                     => "the split of code 30 has no branches"
  :default_branch("30")                  => "a branch of code 30 has no conditions, so it would be a guess"
  :impossible_branch("30", "present")    => "a branch of code 30 needs present to be true and false"
}
