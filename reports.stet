// What a migration returns.

import time
import ./calendars { Day }
import ./chargebacks { Case }
import ./splits { Doubt, Fact }
import ./windows { Stage }

// The facts are those that the lookup returned. There are none if it failed or wasn't asked.
// The new deadline is the later of the old one and window_end, which is never after the cut-off.
pub data Refiled { before: Case, after: Case, window_end: Day, facts: List<Fact> }

// The case is unchanged, so its deadline may be after the new book's cut-off. The date to work to
// is last_day_to_act, which is the earlier of the two.
pub data Review { case: Case, reason: Reason, last_day_to_act: Day, facts: List<Fact> = [] }

pub type Reason =
  | duplicate_id  // Another case in the list, open or closed, has the same id.
  | wrong_book    // It isn't filed in the old book, perhaps because it's been re-filed already.
  | unknown_code
  | unmapped_code
  | stage_before_opening
  | lookup_failed(Text)
  | in_doubt(Doubt)
  | no_window(successor: Text, stage: Stage)
  | window_not_covered(successor: Text)
  | deadline_out_of_range(successor: Text)
  | stage_after_cut_off(cut_off: Day)
  | deadline_after_cut_off(cut_off: Day)  // It can't keep its old deadline and meet the cut-off.

Reason is Shown {
  fn text(self) -> Text {
    match self {
      :duplicate_id => "another case has the same id"
      :wrong_book => "it isn't filed in the old book"
      :unknown_code => "its code isn't in the old book"
      :unmapped_code => "its code has no successor"
      :stage_before_opening => "its stage started before it was opened"
      :lookup_failed(why) => "the lookup failed: {why}"
      :in_doubt(doubt) => "{doubt}"
      :no_window(successor, stage) => "{successor} has no window for {stage.title()}"
      :window_not_covered(successor) => "the calendar doesn't cover its window under {successor}"
      :deadline_out_of_range(successor) => "its deadline under {successor} is after the year 9999"
      :stage_after_cut_off(day) =>
        "its stage started after the cut-off, {time.Date.from_day_number(day)}"
      :deadline_after_cut_off(day) =>
        "its old deadline is after the cut-off, {time.Date.from_day_number(day)}"
    }
  }
}

// Each list keeps the order of the cases that were passed in.
pub data Report { refiled: List<Refiled>, review: List<Review>, closed: List<Case> }
