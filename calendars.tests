test "weekdays agree with std's dates, on both sides of 1970 and at both ends" {
  day = Day(each(-719_528, -7, 20_825, 2_932_883) + each(0..14))
  expect Int(weekday(day)) + 1 == time.Date.from_day_number(day).weekday()
}

// Day 4 is a Monday, so this covers two weeks.
const fortnight = Calendar { first_day: 4, last_day: 17 }

test "the weekend is Saturday and Sunday, unless the calendar gives others or none" {
  expect BusinessDays.new(fortnight).days == [4, 5, 6, 7, 8, 11, 12, 13, 14, 15]
  expect BusinessDays.new(Calendar { ..fortnight, weekend: [:friday, :monday, :friday] }).days
    == [5, 6, 7, 9, 10, 12, 13, 14, 16, 17]
  expect BusinessDays.new(Calendar { ..fortnight, weekend: [] }).days.size == 14
}

test "holidays may be in any order, repeated, on weekends or outside the calendar" {
  calendar = Calendar { ..fortnight, holidays: [15, 4, 9, 400, 15, -3, 7] }
  expect BusinessDays.new(calendar).days == [5, 6, 8, 11, 12, 13, 14]
}

fn nth_in_fortnight(from: Int, n: Size) -> Day? {
  require n > 0

  BusinessDays.new(fortnight).nth_from(from, n)
}

test nth_in_fortnight {
  4, 1             => 4
  8, 2             => 11
  9, 1             => 11
  4, 10            => 15
  4, 11            => none
  4, 1_000_000_000 => none
  3, 1             => none  // It's a Sunday, but the calendar doesn't say so.
  16, 1            => none
  18, 1            => none
}
