// A book's calendar, and counting business days in it.

part proofs/calendars

import time

// Days since January 1, 1970, as a Date's day_number returns them.
pub type Day = time.DayNumber

pub type Weekday = monday | tuesday | wednesday | thursday | friday | saturday | sunday

// Each day from the first to the last is a business day, unless it's on the weekend or a holiday.
// Nothing is known of any other day.
pub data Calendar {
  first_day: Day,
  last_day: Day,
  weekend: List<Weekday> = [:saturday, :sunday],
  holidays: List<Day> = [],
}

// Lists a calendar's business days in order, so that a long window takes no longer than a short
// one.
pub type BusinessDays { pub readonly calendar: Calendar, days: List<Day> }
  claim lists_business_days(@days, @calendar, @calendar.last_day + 1)

BusinessDays is Equal

pub fn BusinessDays.new(calendar: Calendar) -> BusinessDays {
  claim result.calendar == calendar

  holidays = Set.of(calendar.holidays)
  var days = List<Day>()
  for day in calendar.first_day..calendar.last_day + 1 {
    if not calendar.weekend.has(weekday(day)) and not holidays.has(day) { days.push(day) }
  }

  BusinessDays { calendar, days }
}

// Returns the nth business day, counting `from` itself if it's one. Returns none unless the
// calendar covers every day from there to the answer.
pub fn BusinessDays.nth_from(self, from: Int, n: Size) -> Day? {
  proved require n > 0
  claim every day: Int {
    (result is some(found) and found == day) == is_nth_from(@calendar, from, n, day)
  }

  if from < @calendar.first_day { return none }
  earlier = @days.partition_point(day => day < from)
  prove every day: Int {
    is_nth_from(@calendar, from, n, day)
      == (earlier + n - 1 < @days.size and @days[earlier + n - 1] == day)
  } by {
    nth_is_listed(@days, @calendar, from, earlier, n, day)
  }

  @days.get(earlier + n - 1)
}

// January 1, 1970 was a Thursday.
fn weekday(day: Day) -> Weekday { Weekday.all[(day + 3).floor_mod(7)] }

// The claims are written in these terms, which share no code with the functions that they judge.

pub spec fn covers(calendar: Calendar, day: Int) -> Bool {
  calendar.first_day <= day <= calendar.last_day
}

spec fn falls_on(day: Int, day_of_week: Weekday) -> Bool {
  first_in_1970 = match day_of_week {
    :thursday => 0
    :friday => 1
    :saturday => 2
    :sunday => 3
    :monday => 4
    :tuesday => 5
    :wednesday => 6
  }

  day.floor_mod(7) == first_in_1970
}

pub spec fn is_business_day(calendar: Calendar, day: Int) -> Bool {
  covers(calendar, day)
    and (every day_off in calendar.weekend { not falls_on(day, day_off) })
    and every holiday in calendar.holidays { holiday != day }
}

// Counts the business days in from..to, which leaves out `to`.
pub spec fn count_between(calendar: Calendar, from: Int, to: Int) -> Int {
  decreases to - from
  claim 0 <= result <= max(to - from, 0)

  if to <= from { return 0 }
  count_between(calendar, from, to - 1) + Int(is_business_day(calendar, to - 1))
}

pub spec fn is_nth_from(calendar: Calendar, from: Int, n: Int, day: Int) -> Bool {
  covers(calendar, from)
    and is_business_day(calendar, day)
    and count_between(calendar, from, day + 1) == n
}

// The list has every business day before `to`, each at the position that its count gives.
spec fn lists_business_days(days: [Day], calendar: Calendar, to: Int) -> Bool {
  days.size == count_between(calendar, calendar.first_day, to) and every at, day in days {
    is_business_day(calendar, day) and count_between(calendar, calendar.first_day, day) == at
  }
}
