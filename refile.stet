// Re-files open chargebacks from a retired reason-code book into its successor.

pub module

must be proved
must not panic
must terminate

import ./calendars
import ./chargebacks
import ./coverage { Searches }
import ./decisions { decide, for_review }
import ./plan as plans
import ./reports
import ./rules
import ./splits
import ./windows

pub type Book = plans.Book
pub type Code = plans.Code
pub type Calendar = calendars.Calendar
pub type Weekday = calendars.Weekday
pub type Route = plans.Route
pub type Target = plans.Target
pub type Plan = plans.Plan
pub type PlanError = plans.PlanError
pub type Stage = windows.Stage
pub type Window = windows.Window
pub type WindowKind = windows.WindowKind
pub type Branch = splits.Branch
pub type Fact = splits.Fact
pub type Doubt = splits.Doubt
pub type Case = chargebacks.Case
pub type Status = chargebacks.Status
pub type Answer = chargebacks.Answer
pub type Report = reports.Report
pub type Refiled = reports.Refiled
pub type Review = reports.Review
pub type Reason = reports.Reason

// Days since January 1, 1970, as a Date's day_number returns them.
pub type Day = calendars.Day

// Re-files each open case or sends it to review, and passes the closed ones through. The lookup is
// given a transaction's id, once for each open case that needs its split resolved.
pub fn migrate(plan: Plan, cases: [Case], lookup: readonly fn(Str) -> Answer) -> Report {
  // Every open case comes out exactly once, and nothing else is re-filed or reviewed.
  claim every case: Case {
    rules.times_reported(result, case)
      == if case.status == :open { cases.count(each => each == case) } else { 0 }
  }

  claim result.closed == cases.filter(case => case.status == :closed)
  claim every entry in result.refiled { rules.is_refiled_rightly(plan, entry) }
  claim every entry in result.review { rules.has_true_reason(plan, entry) }
  claim every entry in result.review { rules.has_no_earlier_reason(plan, entry) }

  claim rules.keeps_order(result.refiled.map(entry => entry.before), cases)
  claim rules.keeps_order(result.review.map(entry => entry.case), cases)

  // An id that's twice in this list isn't re-filed, since its rows could go to different codes.
  claim every entry in result.refiled { not rules.is_repeated(cases, entry.before.id) }
  claim every entry in result.review {
    (entry.reason is :duplicate_id) == rules.is_repeated(cases, entry.case.id)
  }

  // The lookup is asked once for each case that needs it. The facts that these claims go by are
  // those that `ask` returned, and proved.stet claims that they're the lookup's own.
  claim decisions.ask.calls.size == cases.count(case => rules.needs_facts(plan, cases, case))
  claim every entry in result.refiled { rules.has_looked_up_facts(plan, entry.before, entry.facts) }
  claim every entry in result.review { rules.reports_the_lookup(plan, entry) }

  // Whatever the books say, the merchant never loses a day, and no case is left on a dead code.
  claim every entry in result.refiled { entry.after.deadline >= entry.before.deadline }
  claim every entry in result.refiled { plans.lists(plan.new_book, entry.after.code) }

  // Only the cut-off can shorten a window, and no deadline is before its case was opened.
  claim every entry in result.refiled { rules.has_its_full_time(plan, entry.after) }

  // No one is given a date on which the network no longer takes a response.
  claim every entry in result.refiled { not rules.is_after_cut_off(plan, entry.after.deadline) }
  claim every entry in result.review { rules.gives_its_last_day(plan, entry) }

  // A second run never re-files a case again, or says that its new code is at fault.
  claim every entry in result.refiled {
    entry.after.book == plan.new_book.name and entry.before.book != plan.new_book.name
  }

  claim every entry in result.review {
    if entry.case.book == plan.new_book.name { entry.reason is :wrong_book | :duplicate_id }
  }

  repeated = repeated_ids(cases)
  var searches = Searches.new()
  var report = Report { refiled: [], review: [], closed: [] }
  for at, case in cases {
    // The prover can find these for itself, but only by a long search.
    invariant rules.keeps_order(report.refiled.map(entry => entry.before), cases[..at])
    invariant rules.keeps_order(report.review.map(entry => entry.case), cases[..at])

    match case.status {
      :closed => report.closed.push(case)
      :open if repeated.has(case.id) => report.review.push(for_review(plan, case, :duplicate_id))
      :open => match take decide(plan, case, lookup, edit searches) {
        :refiled(entry) => report.refiled.push(entry)
        :review(entry) => report.review.push(entry)
      }
    }
  }

  report
}

fn repeated_ids(cases: [Case]) -> Set<Text> {
  claim every id: Text { result.has(id) == rules.is_repeated(cases, id) }

  var seen = Set<Text>(), repeated = Set<Text>()
  for at, case in cases {
    invariant every id: Text {
      seen.has(id) == (cases[..at].count(each => each.id == id) > 0)
    }

    invariant every id: Text { repeated.has(id) == rules.is_repeated(cases[..at], id) }

    if seen.has(case.id) { repeated.add(case.id) } else { seen.add(case.id) }
  }

  repeated
}
