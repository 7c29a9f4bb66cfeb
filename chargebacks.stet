// What a caller knows of a chargeback: its case, and the facts of its transaction.

import ./calendars { Day }
import ./splits { Fact }
import ./windows { Stage }

pub type Status = open | closed

pub data Case {
  id: Text,
  transaction: Text,
  book: Text,  // The name of the book that its code is from.
  code: Text,
  opened_on: Day,
  deadline: Day,
  status: Status,
  stage: Stage = :first_response,
}

internal fn Case.stage_started_on(self) -> Day {
  match @stage {
    :first_response => @opened_on
    :pre_arbitration(day) | :arbitration(day) => day
  }
}

// What the caller's lookup knows of a transaction. One that isn't on record has no facts.
pub type Answer = found(List<Fact>) | unavailable(Text)
