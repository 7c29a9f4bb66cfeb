// The two code books and the mapping between them, checked against each other.

import ./calendars { BusinessDays, Calendar, Day, Weekday }
import ./splits { Branch }
import ./windows { Stage, Window, WindowKind }

// Each stage has its own fields, so a code can't be given two windows for one.
pub data Code {
  id: Text,
  response_days: Size,  // The window for first response, which every code has.
  response_kind: WindowKind = :calendar,
  pre_arbitration: Window? = none,
  arbitration: Window? = none,
}

fn Code.first_response(self) -> Window { Window { days: @response_days, kind: @response_kind } }

internal fn Code.window(self, stage: Stage) -> Window? {
  match stage {
    :first_response => @first_response()
    :pre_arbitration(_) => @pre_arbitration
    :arbitration(_) => @arbitration
  }
}

pub data Book {
  name: Text,
  codes: List<Code>,
  calendar: Calendar? = none,
  cut_off: Day? = none,  // The last day for any response to a case that's re-filed into this book.
}

pub type Target = single(Text) | split(List<Branch>)

// Says where one code of the old book goes in the new one.
pub data Route { old_code: Text, target: Target }

pub type PlanError =
  | same_book_name(Text)
  | code_listed_twice(book: Text, code: Text)
  | calendar_ends_before_it_begins(book: Text)
  | seven_day_weekend(book: Text)
  | no_calendar(book: Text, code: Text)
  | zero_business_days(book: Text, code: Text)
  | code_not_in_book(book: Text, code: Text)
  | code_mapped_twice(Text)
  | empty_split(Text)
  | default_branch(Text)
  | impossible_branch(code: Text, fact: Text)

PlanError is Shown {
  fn text(self) -> Text {
    match self {
      :same_book_name(name) => "both books are named {name}"
      :code_listed_twice(book, code) => "{book} lists code {code} twice"
      :calendar_ends_before_it_begins(book) => "the calendar of {book} ends before it begins"
      :seven_day_weekend(book) => "the calendar of {book} has a seven-day weekend"
      :no_calendar(book, code) =>
        "code {code} has a rolled or business window, but {book} has no calendar"
      :zero_business_days(book, code) => "code {code} of {book} has a window of zero business days"
      :code_not_in_book(book, code) => "the mapping names code {code}, which isn't in {book}"
      :code_mapped_twice(code) => "the mapping has two routes for code {code}"
      :empty_split(code) => "the split of code {code} has no branches"
      :default_branch(code) => "a branch of code {code} has no conditions, so it would be a guess"
      :impossible_branch(code, fact) => "a branch of code {code} needs {fact} to be true and false"
    }
  }
}

pub type Plan {
  pub readonly old_book: Book,
  pub readonly new_book: Book,
  pub readonly mapping: List<Route>,
  business_days: BusinessDays?,
}
  claim is_sound(@old_book, @new_book, @mapping)
  claim @business_days?.calendar == @new_book.calendar

Plan is Equal  // Without this, its private field would stop callers from comparing plans.

// Fails at the first mistake in the books or the mapping. An old code may be left without a route.
pub fn Plan.new(take old_book: Book, take new_book: Book, take mapping: List<Route>) -> Plan
    fails PlanError {
  claim succeeds == is_sound(old old_book, old new_book, old mapping)
  claim if fails error {
    is_real_mistake(error, old old_book, old new_book, old mapping)
  }

  claim if succeeds {
    result.old_book == old old_book
      and result.new_book == old new_book
      and result.mapping == old mapping
  }

  claim never panics
  claim terminates

  // The name is what tells a case that's been re-filed from one that hasn't.
  if old_book.name == new_book.name { fail :same_book_name(old_book.name) }
  check_book(old_book)
  check_book(new_book)

  for at, route in mapping {
    check_route(route, old_book, new_book)
    if mapping[..at].any(earlier => earlier.old_code == route.old_code) {
      fail :code_mapped_twice(route.old_code)
    }
  }

  business_days = new_book.calendar.map(calendar => BusinessDays.new(calendar))
  Plan { old_book, new_book, mapping, business_days }
}

// Returns where a window would end if there were no cut-off, or none if the new book's calendar
// doesn't cover it.
internal fn Plan.whole_window_end(self, window: Window, start: Day) -> Int? {
  proved require not windows.is_zero_business_days(window)

  window.end(start, @business_days)
}

pub fn Book.code(self, id: Str) -> read Code? { @codes.first_where(code => code.id == id) }

// Returns this day, or the book's cut-off if that comes first.
internal fn Book.stop_at_cut_off(self, day: Day) -> Day {
  if @cut_off is some(cut_off) { min(day, cut_off) } else { day }
}

fn check_book(book: Book) fails PlanError {
  claim succeeds == is_sound_book(book)
  claim if fails error { is_mistake_in_book(error, book) }

  if book.calendar is some(calendar) {
    if calendar.last_day < calendar.first_day { fail :calendar_ends_before_it_begins(book.name) }
    if Weekday.all.all(day => calendar.weekend.has(day)) { fail :seven_day_weekend(book.name) }
  }

  for at, code in book.codes {
    if book.codes[..at].any(earlier => earlier.id == code.id) {
      fail :code_listed_twice(book.name, code.id)
    }

    check_window(code.first_response(), code, book)
    check_window(code.pre_arbitration, code, book)
    check_window(code.arbitration, code, book)
  }
}

fn check_window(given: Window?, code: Code, book: Book) fails PlanError {
  window = given else return
  if window.kind != :calendar and book.calendar is none { fail :no_calendar(book.name, code.id) }
  if window.kind == :business and window.days == 0 { fail :zero_business_days(book.name, code.id) }
}

fn check_route(route: Route, old_book: Book, new_book: Book) fails PlanError {
  claim succeeds == is_sound_route(route, old_book, new_book)
  claim if fails error { is_mistake_in_route(error, route, old_book, new_book) }

  check_listed(old_book, route.old_code)
  match route.target {
    :single(successor) => check_listed(new_book, successor)
    :split(branches) => {
      if branches.is_empty() { fail :empty_split(route.old_code) }
      for branch in branches {
        check_listed(new_book, branch.successor)
        if branch.conditions.is_empty() { fail :default_branch(route.old_code) }
        if splits.contradicted_names(branch.conditions).first() is some(fact) {
          fail :impossible_branch(route.old_code, fact)
        }
      }
    }
  }
}

fn check_listed(book: Book, id: Str) fails PlanError {
  if book.code(id) is none { fail :code_not_in_book(book.name, id) }
}

// The claims are written in these terms.

pub spec fn lists(book: Book, id: Str) -> Bool {
  any code in book.codes { code.id == id }
}

pub spec fn window_for(stage: Stage, code: Code) -> Window? {
  match stage {
    :first_response => Window { days: code.response_days, kind: code.response_kind }
    :pre_arbitration(_) => code.pre_arbitration
    :arbitration(_) => code.arbitration
  }
}

spec fn has_distinct_codes(book: Book) -> Bool {
  every i in 0..book.codes.size {
    every j in 0..i { book.codes[i].id != book.codes[j].id }
  }
}

spec fn has_a_working_weekday(calendar: Calendar) -> Bool {
  any day: Weekday {
    every day_off in calendar.weekend { day_off != day }
  }
}

spec fn windows_of(code: Code) -> [Window?] {
  [window_for(:first_response, code), code.pre_arbitration, code.arbitration]
}

spec fn needs_calendar(code: Code) -> Bool {
  any given in windows_of(code) { given is some(window) and window.kind is :rolled | :business }
}

spec fn has_zero_business_days(code: Code) -> Bool {
  any given in windows_of(code) {
    given is some(window) and windows.is_zero_business_days(window)
  }
}

spec fn is_sound_book(book: Book) -> Bool {
  has_distinct_codes(book)
    and (every code in book.codes {
      not has_zero_business_days(code) and if needs_calendar(code) { book.calendar is not none }
    })
    and if book.calendar is some(calendar) {
      calendar.first_day <= calendar.last_day and has_a_working_weekday(calendar)
    }
}

spec fn is_sound_route(route: Route, old_book: Book, new_book: Book) -> Bool {
  lists(old_book, route.old_code) and match route.target {
    :single(successor) => lists(new_book, successor)
    :split(branches) => branches.size > 0 and every branch in branches {
      lists(new_book, branch.successor)
        and branch.conditions.size > 0
        and splits.is_consistent(branch.conditions)
    }
  }
}

spec fn is_sound(old_book: Book, new_book: Book, mapping: [Route]) -> Bool {
  old_book.name != new_book.name
    and is_sound_book(old_book)
    and is_sound_book(new_book)
    and (every route in mapping { is_sound_route(route, old_book, new_book) })
    and every i in 0..mapping.size {
      every j in 0..i { mapping[i].old_code != mapping[j].old_code }
    }
}

// The error is true of the book, the code and the fact that it names.
spec fn is_real_mistake(
  error: PlanError,
  old_book: Book,
  new_book: Book,
  mapping: [Route],
) -> Bool {
  match error {
    :same_book_name(name) => old_book.name == name and new_book.name == name
    :code_mapped_twice(id) => any i in 0..mapping.size {
      any j in 0..i { mapping[i].old_code == id and mapping[j].old_code == id }
    }
    else => is_mistake_in_book(error, old_book)
      or is_mistake_in_book(error, new_book)
      or any route in mapping { is_mistake_in_route(error, route, old_book, new_book) }
  }
}

spec fn is_mistake_in_book(error: PlanError, book: Book) -> Bool {
  match error {
    :code_listed_twice(name, id) => lists_twice(book, name, id)
    :calendar_ends_before_it_begins(name) => name == book.name
      and book.calendar is some(calendar)
      and calendar.last_day < calendar.first_day
    :seven_day_weekend(name) =>
      name == book.name and book.calendar is some(calendar) and not has_a_working_weekday(calendar)
    :no_calendar(name, id) => name == book.name
      and book.calendar is none
      and any code in book.codes { code.id == id and needs_calendar(code) }
    :zero_business_days(name, id) => name == book.name
      and any code in book.codes { code.id == id and has_zero_business_days(code) }
    else => false
  }
}

spec fn lists_twice(book: Book, name: Str, id: Str) -> Bool {
  book.name == name and any i in 0..book.codes.size {
    any j in 0..i { book.codes[i].id == id and book.codes[j].id == id }
  }
}

spec fn is_mistake_in_route(
  error: PlanError,
  route: Route,
  old_book: Book,
  new_book: Book,
) -> Bool {
  match error {
    :code_not_in_book(name, id) => (name == old_book.name
        and id == route.old_code
        and not lists(old_book, id))
      or (name == new_book.name and has_successor(route, id) and not lists(new_book, id))
    :empty_split(id) =>
      id == route.old_code and route.target is :split(branches) and branches.size == 0
    :default_branch(id) => id == route.old_code
      and route.target is :split(branches)
      and any branch in branches { branch.conditions.size == 0 }
    :impossible_branch(id, fact) => id == route.old_code
      and route.target is :split(branches)
      and any branch in branches {
        splits.states(branch.conditions, fact, true)
          and splits.states(branch.conditions, fact, false)
      }
    else => false
  }
}

spec fn has_successor(route: Route, id: Str) -> Bool {
  match route.target {
    :single(successor) => successor == id
    :split(branches) => any branch in branches { branch.successor == id }
  }
}
