// The stages of a dispute, and the time that a merchant has to respond at each.

import ./calendars { BusinessDays, Calendar, Day }

// First response starts on the day that the case was opened.
pub type Stage = first_response | pre_arbitration(started_on: Day) | arbitration(started_on: Day)

pub table Stage.title(self) -> Str {
  :first_response     => "first response"
  :pre_arbitration(_) => "pre-arbitration"
  :arbitration(_)     => "arbitration"
}

// Where a window of N days ends.
pub type WindowKind =
  | calendar  // N days after its start, whatever day that is.
  | rolled    // The same, or on the next business day if that isn't one.
  | business  // On the Nth business day after its start.

pub data Window { days: Size, kind: WindowKind = :calendar }

// Returns none if the window needs a day that the calendar doesn't cover. One in calendar days
// needs none, and may end after the last Day.
internal fn Window.end(self, start: Day, business_days: BusinessDays?) -> Int? {
  proved require not is_zero_business_days(self)
  claim every day: Int {
    (result == day) == ends_on(self, start, business_days?.calendar, day)
  }

  match @kind {
    :calendar => start + @days
    :rolled => try (try business_days).nth_from(start + @days, 1)
    :business => try (try business_days).nth_from(start + 1, @days)
  }
}

// The claims are written in these terms, which share no code with the functions that they judge.

pub spec fn is_zero_business_days(window: Window) -> Bool {
  window.kind == :business and window.days == 0
}

pub spec fn ends_on(window: Window, start: Int, given: Calendar?, end: Int) -> Bool {
  nth_day = start + window.days

  match window.kind {
    :calendar => end == nth_day
    :rolled => given is some(calendar)
      and nth_day <= end
      and calendars.is_business_day(calendar, end)
      and every day in nth_day..end {
        calendars.covers(calendar, day) and not calendars.is_business_day(calendar, day)
      }
    :business => given is some(calendar)
      and calendars.is_business_day(calendar, end)
      and calendars.count_between(calendar, start + 1, end + 1) == window.days
      and every day in start + 1..end { calendars.covers(calendar, day) }
  }
}
