// Compares the package with a model that walks through the calendar a day at a time.
import refile {
  Book, Calendar, Case, Code, Day, Plan, Reason, Route, Stage, Weekday, Window, WindowKind,
}
import time

// Days are drawn from a few weeks around 1970, so that windows often meet holidays and the edges.
type NearDay = Int where -25 <= it <= 25
type Length = Int where 0 <= it <= 12

data DrawnWindow { days: Length, kind: WindowKind }
data DrawnCode { first: DrawnWindow, pre_arbitration: DrawnWindow?, arbitration: DrawnWindow? }
data DrawnCalendar { first_day: NearDay, days: u8, weekend: List<Weekday>, holidays: List<NearDay> }

// Returns none for a day that the calendar doesn't cover.
fn is_business_day(calendar: Calendar, day: Int) -> Bool? {
  if day < calendar.first_day or day > calendar.last_day { return none }
  weekday = Weekday.all[time.Date.from_day_number(Day(day)).weekday() - 1]
  not calendar.weekend.has(weekday) and not calendar.holidays.has(Day(day))
}

fn walk(window: Window, start: Int, calendar: Calendar) -> Int? {
  var day = start
  match window.kind {
    :calendar => day += window.days
    :rolled => {
      day += window.days
      while not try is_business_day(calendar, day) { day += 1 }
    }
    :business => for _ in 0..window.days {
      day += 1
      while not try is_business_day(calendar, day) { day += 1 }
    }
  }

  day
}

type Expected = ends(Int) | review(Reason)

fn by_hand(case: Case, code: Code, calendar: Calendar, cut_off: Day?) -> Expected {
  (start, given) = match case.stage {
    :first_response =>
      (case.opened_on, some(Window { days: code.response_days, kind: code.response_kind }))
    :pre_arbitration(day) => (day, code.pre_arbitration)
    :arbitration(day) => (day, code.arbitration)
  }

  if start < case.opened_on { return :review(:stage_before_opening) }
  window = given else return :review(:no_window(code.id, case.stage))
  end = walk(window, start, calendar) else return :review(:window_not_covered(code.id))
  last_day = cut_off else return :ends(end)
  if start > last_day { return :review(:stage_after_cut_off(last_day)) }
  if case.deadline > last_day { return :review(:deadline_after_cut_off(last_day)) }
  :ends(if end > last_day { last_day } else { end })
}

fn window_of(drawn: DrawnWindow) -> Window { Window { days: drawn.days, kind: drawn.kind } }

// Has a case for each stage and each start, from before the calendar to after it.
fn cases_around(calendar: Calendar, opened_on: Day, deadline: Day) -> List<Case> {
  var cases = List<Case>()
  for day in calendar.first_day - 15..calendar.last_day + 3 {
    start = Day(day)
    for stage in [Stage.first_response, :pre_arbitration(start), :arbitration(start)] {
      cases.push(Case {
        id: "{cases.size}",
        transaction: "t",
        book: "old",
        code: "41",
        opened_on: if stage is :first_response { start } else { opened_on },
        deadline,
        status: :open,
        stage,
      })
    }
  }

  cases
}

test "deadlines agree with counting on a wall calendar" (
  drawn_code: DrawnCode,
  drawn: DrawnCalendar,
  opened_on: NearDay,
  deadline: NearDay,
  drawn_cut_off: NearDay,
) {
  cut_off = each(none, some(Day(drawn_cut_off)))
  calendar = Calendar {
    first_day: drawn.first_day,
    last_day: drawn.first_day + drawn.days,
    weekend: drawn.weekend,
    holidays: drawn.holidays.map(day => Day(day)),
  }

  code = Code {
    id: "A",
    response_days: drawn_code.first.days,
    response_kind: drawn_code.first.kind,
    pre_arbitration: drawn_code.pre_arbitration.map(window_of),
    arbitration: drawn_code.arbitration.map(window_of),
  }

  zero = DrawnWindow { days: 0, kind: :business }
  is_refused = Set.of(calendar.weekend).size == 7
    or drawn_code.first == zero
    or drawn_code.pre_arbitration == zero
    or drawn_code.arbitration == zero

  old_book = Book { name: "old", codes: [Code { id: "41", response_days: 30 }] }
  new_book = Book { name: "new", codes: [code], calendar, cut_off }
  plan = Plan.new(old_book, new_book, [Route { old_code: "41", target: :single("A") }]) catch _ {
    expect is_refused
    return
  }

  expect not is_refused

  act_by = if cut_off is some(day) and day < deadline { day } else { Day(deadline) }
  var refiled = List<(Case, Int)>(), review = List<(Case, Reason, Day)>()
  cases = cases_around(calendar, opened_on, deadline)
  for case in cases {
    match by_hand(case, code, calendar, cut_off) {
      :ends(end) => refiled.push(
        (Case { ..case, book: "new", code: "A", deadline: Day(max(deadline, end)) }, end)
      )
      :review(reason) => review.push((case, reason, act_by))
    }
  }

  report = refile.migrate(plan, cases, _ => panic("it shouldn't be looked up"))
  expect report.refiled.map(entry => (entry.after, Int(entry.window_end))) == refiled
  expect report.review.map(entry => (entry.case, entry.reason, entry.last_day_to_act)) == review
}
