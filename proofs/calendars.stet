part of calendars

proof fn counts_add_up(calendar: Calendar, from: Int, middle: Int, to: Int) {
  require from <= middle <= to
  decreases to - middle
  claim count_between(calendar, from, to)
    == count_between(calendar, from, middle) + count_between(calendar, middle, to)

  if middle < to { counts_add_up(calendar, from, middle, to - 1) }
}

// The count never falls, and it rises on passing a business day.
proof fn count_grows(calendar: Calendar, day: Int, later: Int) {
  decreases later - day

  spec so_far = count_between(calendar, calendar.first_day, day)
  spec by_then = count_between(calendar, calendar.first_day, later)
  claim if day <= later { so_far <= by_then }
  claim if day < later and is_business_day(calendar, day) { so_far < by_then }

  if day < later { count_grows(calendar, day, later - 1) }
}

// If `from` falls at this position in the list, the nth business day is n - 1 places further on.
proof fn nth_is_listed(days: [Day], calendar: Calendar, from: Int, at: Int, n: Int, day: Int) {
  require lists_business_days(days, calendar, calendar.last_day + 1)
  require calendar.first_day <= from, n > 0, 0 <= at <= days.size
  require at == 0 or days[at - 1] < from, at == days.size or from <= days[at]
  claim is_nth_from(calendar, from, n, day) == (at + n - 1 < days.size and days[at + n - 1] == day)

  first = calendar.first_day

  // The days before this position are all counted by the time that `from` is reached.
  if at > 0 { count_grows(calendar, days[at - 1], from) }

  // The position is the number of business days before `from`, so the rest is subtraction.
  prove if covers(calendar, from) { count_between(calendar, first, from) == at } by {
    if at < days.size { count_grows(calendar, from, days[at]) }  // The day at this position isn't.
    count_grows(calendar, from, calendar.last_day + 1)  // Nor can the count pass the list's size.
  }

  count_grows(calendar, day, from)
  if from <= day { counts_add_up(calendar, first, from, day + 1) }
  if at + n - 1 < days.size { count_grows(calendar, day, days[at + n - 1]) }
}
