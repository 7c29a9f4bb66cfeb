// Re-files open chargebacks from a retired reason-code book into its successor.

pub module

must be proved
must not panic
must terminate

import ./calendars
import ./chargebacks
import ./coverage { Searches }
import ./decisions { decide, for_review }
import ./plan as plans
import ./reports
import ./rules
import ./splits
import ./windows

pub type Book = plans.Book
pub type Code = plans.Code
pub type Calendar = calendars.Calendar
pub type Weekday = calendars.Weekday
pub type Route = plans.Route
pub type Target = plans.Target
pub type Plan = plans.Plan
pub type PlanError = plans.PlanError
pub type Stage = windows.Stage
pub type Window = windows.Window
pub type WindowKind = windows.WindowKind
pub type Branch = splits.Branch
pub type Fact = splits.Fact
pub type Doubt = splits.Doubt
pub type Case = chargebacks.Case
pub type Status = chargebacks.Status
pub type Answer = chargebacks.Answer
pub type Report = reports.Report
pub type Refiled = reports.Refiled
pub type Review = reports.Review
pub type Reason = reports.Reason

// Days since January 1, 1970, as a Date's day_number returns them.
pub type Day = calendars.Day

// Re-files each open case or sends it to review, and passes the closed ones through. The lookup is
// given a transaction's id, once for each open case that needs its split resolved.
pub fn migrate(plan: Plan, cases: [Case], lookup: readonly fn(Str) -> Answer) -> Report {
  // Each group of claims states the rule of that name in NOTES.md. "Records are only read" is the
  // `readonly` above, and proved.stet has the claims on the lookup itself and on two plans.

  // Exactly once. Nothing else is re-filed or reviewed, and re-filing changes only a case's book,
  // code and deadline.
  claim every case: Case {
    rules.times_reported(result, case)
      == if case.status == :open { cases.count(each => each == case) } else { 0 }
  }

  claim every entry in result.refiled { rules.moves_to_the_new_book(plan, entry) }

  // Closed cases.
  claim result.closed == cases.filter(case => case.status == :closed)

  // No guessing. The facts are those that `ask` returned, and proved.stet claims that they're the
  // lookup's own.
  claim every entry in result.refiled { rules.has_the_right_successor(plan, entry) }
  claim every entry in result.refiled { rules.has_looked_up_facts(plan, entry.before, entry.facts) }

  // The later deadline. Whatever the books say, the merchant never loses a day.
  claim every entry in result.refiled { rules.keeps_the_later_deadline(entry) }
  claim every entry in result.refiled { rules.gives_its_window_end(plan, entry) }
  claim every entry in result.refiled { entry.after.deadline >= entry.before.deadline }
  claim every entry in result.refiled { rules.has_its_full_time(plan, entry.after) }

  // The cut-off. No one is given a date on which the network no longer takes a response. That a
  // window stops there is part of gives_its_window_end.
  claim every entry in result.refiled { not rules.is_after_cut_off(plan, entry.after.deadline) }

  // True reasons.
  claim every entry in result.review { rules.has_true_reason(plan, entry) }
  claim every entry in result.review { rules.reports_the_lookup(plan, entry) }
  claim every entry in result.review {
    (entry.reason is :duplicate_id) == rules.is_repeated(cases, entry.case.id)
  }

  // The last day to act.
  claim every entry in result.review { rules.gives_its_last_day(plan, entry) }

  // The remaining claims state rules from README.md.

  // A case that has a reason for review isn't re-filed, and it's given the first that applies.
  claim every entry in result.refiled { not rules.is_repeated(cases, entry.before.id) }
  claim every entry in result.refiled { rules.stage_starts_in_time(plan, entry.before) }
  claim every entry in result.review { rules.has_no_earlier_reason(plan, entry) }

  // A second run never says that a re-filed case's new code is at fault.
  claim every entry in result.review {
    if entry.case.book == plan.new_book.name { entry.reason is :wrong_book | :duplicate_id }
  }

  // The lists keep the order of the cases.
  claim rules.keeps_order(result.refiled.map(entry => entry.before), cases)
  claim rules.keeps_order(result.review.map(entry => entry.case), cases)

  // The lookup is asked once for each case that needs it.
  claim decisions.ask.calls.size == cases.count(case => rules.needs_facts(plan, cases, case))

  repeated = repeated_ids(cases)
  var searches = Searches.new()
  var report = Report { refiled: [], review: [], closed: [] }
  for at, case in cases {
    // Without these, the proof takes a long search, and doesn't always succeed.
    invariant rules.keeps_order(report.refiled.map(entry => entry.before), cases[..at])
    invariant rules.keeps_order(report.review.map(entry => entry.case), cases[..at])
    invariant decisions.ask.calls.size
      == cases[..at].count(each => rules.needs_facts(plan, cases, each))

    match case.status {
      :closed => report.closed.push(case)
      :open if repeated.has(case.id) => report.review.push(for_review(plan, case, :duplicate_id))
      :open => match take decide(plan, case, lookup, edit searches) {
        :refiled(entry) => report.refiled.push(entry)
        :review(entry) => report.review.push(entry)
      }
    }
  }

  report
}

fn repeated_ids(cases: [Case]) -> Set<Text> {
  claim every id: Text { result.has(id) == rules.is_repeated(cases, id) }

  var seen = Set<Text>(), repeated = Set<Text>()
  for at, case in cases {
    invariant every id: Text {
      seen.has(id) == (cases[..at].count(each => each.id == id) > 0)
    }

    invariant every id: Text { repeated.has(id) == rules.is_repeated(cases[..at], id) }

    if seen.has(case.id) { repeated.add(case.id) } else { seen.add(case.id) }
  }

  repeated
}
