// The stages of a dispute, and the time that a merchant has to respond at each.

import ./calendars { Day }

// First response starts on the day that the case was opened.
pub type Stage = first_response | pre_arbitration(started_on: Day) | arbitration(started_on: Day)

pub table Stage.title(self) -> Str {
  :first_response     => "first response"
  :pre_arbitration(_) => "pre-arbitration"
  :arbitration(_)     => "arbitration"
}

pub data Window { days: Size }
