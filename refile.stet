// Re-files open chargebacks from a retired reason-code book into its successor.

pub module

must be proved
must not panic
must terminate

import ./calendars
import ./chargebacks
import ./coverage { Searches }
import ./plan as plans
import ./reports
import ./splits
import ./windows

pub type Book = plans.Book
pub type Code = plans.Code
pub type Calendar = calendars.Calendar
pub type Weekday = calendars.Weekday
pub type Route = plans.Route
pub type Target = plans.Target
pub type Plan = plans.Plan
pub type PlanError = plans.PlanError
pub type Stage = windows.Stage
pub type Window = windows.Window
pub type WindowKind = windows.WindowKind
pub type Branch = splits.Branch
pub type Fact = splits.Fact
pub type Doubt = splits.Doubt
pub type Case = chargebacks.Case
pub type Status = chargebacks.Status
pub type Answer = chargebacks.Answer
pub type Report = reports.Report
pub type Refiled = reports.Refiled
pub type Review = reports.Review
pub type Reason = reports.Reason

// Days since January 1, 1970, as a Date's day_number returns them.
pub type Day = calendars.Day

// Re-files each open case or sends it to review, and passes the closed ones through. The lookup is
// given a transaction's id, once for each open case that needs its split resolved.
pub fn migrate(plan: Plan, cases: [Case], lookup: readonly fn(Str) -> Answer) -> Report {
  // Every open case comes out exactly once, and nothing else is re-filed or reviewed.
  claim every case: Case {
    times_reported(result, case)
      == if case.status == :open { cases.count(each => each == case) } else { 0 }
  }

  claim result.closed == cases.filter(case => case.status == :closed)
  claim every entry in result.refiled { is_refiled_rightly(plan, entry) }
  claim every entry in result.review { has_true_reason(plan, entry) }
  claim every entry in result.review { has_no_earlier_reason(plan, entry) }

  claim keeps_order(result.refiled.map(entry => entry.before), cases)
  claim keeps_order(result.review.map(entry => entry.case), cases)

  // An id that's twice in this list isn't re-filed, since its rows could go to different codes.
  claim every entry in result.refiled { not is_repeated(cases, entry.before.id) }
  claim every entry in result.review {
    (entry.reason is :duplicate_id) == is_repeated(cases, entry.case.id)
  }

  // The lookup is asked once for each case that needs it. The facts that these claims go by are
  // those that `ask` returned, and proved.stet claims that they're the lookup's own.
  claim ask.calls.size == cases.count(case => needs_facts(plan, cases, case))
  claim every entry in result.refiled { has_looked_up_facts(plan, entry.before, entry.facts) }
  claim every entry in result.review { reports_the_lookup(plan, entry) }

  // Whatever the books say, the merchant never loses a day, and no case is left on a dead code.
  claim every entry in result.refiled { entry.after.deadline >= entry.before.deadline }
  claim every entry in result.refiled { plans.lists(plan.new_book, entry.after.code) }

  // Only the cut-off can shorten a window, and no deadline is before its case was opened.
  claim every entry in result.refiled { has_its_full_time(plan, entry.after) }

  // No one is given a date on which the network no longer takes a response.
  claim every entry in result.refiled { not is_after_cut_off(plan, entry.after.deadline) }
  claim every entry in result.review { gives_its_last_day(plan, entry) }

  // A second run never re-files a case again, or says that its new code is at fault.
  claim every entry in result.refiled {
    entry.after.book == plan.new_book.name and entry.before.book != plan.new_book.name
  }

  claim every entry in result.review {
    if entry.case.book == plan.new_book.name { entry.reason is :wrong_book | :duplicate_id }
  }

  repeated = repeated_ids(cases)
  var searches = Searches.new()
  var report = Report { refiled: [], review: [], closed: [] }
  for at, case in cases {
    // The prover can find these for itself, but only by a long search.
    invariant keeps_order(report.refiled.map(entry => entry.before), cases[..at])
    invariant keeps_order(report.review.map(entry => entry.case), cases[..at])

    match case.status {
      :closed => report.closed.push(case)
      :open if repeated.has(case.id) => report.review.push(for_review(plan, case, :duplicate_id))
      :open => match take decide(plan, case, lookup, edit searches) {
        :refiled(entry) => report.refiled.push(entry)
        :review(entry) => report.review.push(entry)
      }
    }
  }

  report
}

fn repeated_ids(cases: [Case]) -> Set<Text> {
  claim every id: Text { result.has(id) == is_repeated(cases, id) }

  var seen = Set<Text>(), repeated = Set<Text>()
  for at, case in cases {
    invariant every id: Text {
      seen.has(id) == (cases[..at].count(each => each.id == id) > 0)
    }

    invariant every id: Text { repeated.has(id) == is_repeated(cases[..at], id) }

    if seen.has(case.id) { repeated.add(case.id) } else { seen.add(case.id) }
  }

  repeated
}

internal type Outcome = refiled(Refiled) | review(Review)

internal fn decide(
  plan: Plan,
  case: Case,
  lookup: readonly fn(Str) -> Answer,
  edit searches: Searches,
) -> Outcome {
  claim match result {
    :refiled(entry) => entry.before == case and is_refiled_rightly(plan, entry)
    :review(entry) => entry.case == case and has_true_reason(plan, entry)
  }

  claim if result is :refiled(entry) { has_its_full_time(plan, entry.after) }
  claim if result is :refiled(entry) { not is_after_cut_off(plan, entry.after.deadline) }
  claim if result is :review(entry) { gives_its_last_day(plan, entry) }
  claim if result is :review(entry) { has_no_earlier_reason(plan, entry) }
  claim ask.calls.size == if reaches_a_split(plan, case) { 1 } else { 0 }
  claim if result is :refiled(entry) { has_looked_up_facts(plan, entry.before, entry.facts) }
  claim if result is :review(entry) {
    reports_the_lookup(plan, entry) and entry.reason is not :duplicate_id
  }

  if case.book != plan.old_book.name { return :review(for_review(plan, case, :wrong_book)) }
  if plan.old_book.code(case.code) is none { return :review(for_review(plan, case, :unknown_code)) }

  route = plan.mapping.first_where(route => route.old_code == case.code)
    else return :review(for_review(plan, case, :unmapped_code))

  if case.stage_started_on() < case.opened_on {
    return :review(for_review(plan, case, :stage_before_opening))
  }

  match route.target {
    :single(successor) => file_under(plan, successor, case, [])
    :split(branches) => match ask(case.transaction, lookup) {
      :unavailable(why) => :review(for_review(plan, case, :lookup_failed(why)))
      :found(facts) => match splits.choose(branches, facts, edit searches) {
        :chosen(successor) => file_under(plan, successor, case, facts)
        :in_doubt(doubt) => :review(for_review(plan, case, :in_doubt(doubt), facts))
      }
    }
  }
}

// A claim can't name the calls of a parameter, so the lookup is only ever called through this.
fn ask(transaction: Str, lookup: readonly fn(Str) -> Answer) -> Answer { lookup(transaction) }

fn file_under(plan: Plan, successor: Str, case: Case, take facts: List<Fact>) -> Outcome {
  proved require plans.lists(plan.new_book, successor)

  book = plan.new_book
  code = book.code(successor) else panic("a plan's successors are all in its new book")
  window = code.window(case.stage)
    else return :review(for_review(plan, case, :no_window(successor, case.stage), facts))

  end = plan.window_end(window, case.stage_started_on())
    else return :review(for_review(plan, case, :window_not_covered(successor), facts))

  var window_end = Day.of(end)
    else return :review(for_review(plan, case, :deadline_out_of_range(successor), facts))

  if book.cut_off is some(cut_off) {
    proof window_has_an_end(plan, case, facts, successor, window_end)
    if case.stage_started_on() > cut_off {
      return :review(for_review(plan, case, :stage_after_cut_off(cut_off), facts))
    }

    // Re-filing it would either take days from it, or leave it due after the cut-off.
    if case.deadline > cut_off {
      return :review(for_review(plan, case, :deadline_after_cut_off(cut_off), facts))
    }

    window_end = min(window_end, cut_off)
  }

  deadline = max(case.deadline, window_end)
  after = Case { ..case, book: book.name, code: successor, deadline }
  :refiled(Refiled { before: case, after, window_end, facts })
}

fn for_review(plan: Plan, case: Case, take reason: Reason, take facts: List<Fact> = []) -> Review {
  last_day_to_act = match plan.new_book.cut_off {
    some(cut_off) => min(case.deadline, cut_off)
    none => case.deadline
  }

  Review { case, reason, last_day_to_act, facts }
}

// The claims are written in these terms, which share no code with the functions that they judge.

spec fn times_reported(report: Report, case: Case) -> Int {
  report.refiled.count(entry => entry.before == case)
    + report.review.count(entry => entry.case == case)
}

// Is true if crossing out some of the cases leaves just these.
spec fn keeps_order(some_cases: [Case], cases: [Case]) -> Bool {
  last = cases.last() else return some_cases.size == 0
  earlier = cases[..cases.size - 1]

  keeps_order(some_cases, earlier)
    or (some_cases.last() == last and keeps_order(some_cases[..some_cases.size - 1], earlier))
}

spec fn is_repeated(cases: [Case], id: Str) -> Bool { cases.count(case => case.id == id) > 1 }

spec fn start_of_stage(case: Case) -> Int {
  if case.stage is :pre_arbitration(day) | :arbitration(day) { day } else { case.opened_on }
}

spec fn starts_too_early(case: Case) -> Bool { start_of_stage(case) < case.opened_on }

// The window that the new book gives this successor, for the case's own stage.
spec fn window_under(plan: Plan, successor: Str, case: Case) -> Window? {
  code = try plan.new_book.codes.first_where(code => code.id == successor)
  plans.window_for(case.stage, code)
}

// This is where that window would end if there were no cut-off.
spec fn whole_window_ends_on(plan: Plan, successor: Str, case: Case, end: Int) -> Bool {
  window_under(plan, successor, case) is some(window)
    and windows.ends_on(window, start_of_stage(case), plan.new_book.calendar, end)
}

spec fn is_after_cut_off(plan: Plan, day: Int) -> Bool {
  plan.new_book.cut_off is some(cut_off) and day > cut_off
}

// Acting on that day is in time for both the deadline and the cut-off, and no day is given up.
spec fn gives_its_last_day(plan: Plan, entry: Review) -> Bool {
  day = entry.last_day_to_act

  day <= entry.case.deadline
    and not is_after_cut_off(plan, day)
    and (day == entry.case.deadline or plan.new_book.cut_off == day)
}

spec fn is_refiled_rightly(plan: Plan, entry: Refiled) -> Bool {
  before = entry.before
  after = entry.after

  before.book == plan.old_book.name
    and after
      == Case { ..before, book: plan.new_book.name, code: after.code, deadline: after.deadline }
    and leads_to(plan, before.code, entry.facts, after.code)
    and after.deadline == max(before.deadline, entry.window_end)
    and not starts_too_early(before)
    and not is_after_cut_off(plan, start_of_stage(before))
    and any end: Day {
      whole_window_ends_on(plan, after.code, before, end)
        and entry.window_end
          == if is_after_cut_off(plan, end) { plan.new_book.cut_off } else { end }
    }
}

spec fn has_its_full_time(plan: Plan, case: Case) -> Bool {
  window_under(plan, case.code, case) is some(window)
    and (case.deadline >= start_of_stage(case) + window.days
      or plan.new_book.cut_off == case.deadline)
    and case.deadline >= case.opened_on
}

spec fn leads_to(plan: Plan, old_code: Str, facts: [Fact], successor: Str) -> Bool {
  any route in plan.mapping {
    route.old_code == old_code and match route.target {
      :single(only) => only == successor
      :split(branches) => splits.settles(facts, branches, successor)
    }
  }
}

spec fn is_split(plan: Plan, old_code: Str) -> Bool {
  any route in plan.mapping { route.old_code == old_code and route.target is :split(_) }
}

spec fn reaches_a_split(plan: Plan, case: Case) -> Bool {
  case.book == plan.old_book.name and is_split(plan, case.code) and not starts_too_early(case)
}

internal spec fn needs_facts(plan: Plan, cases: [Case], case: Case) -> Bool {
  case.status == :open and not is_repeated(cases, case.id) and reaches_a_split(plan, case)
}

spec fn has_true_reason(plan: Plan, entry: Review) -> Bool {
  case = entry.case

  match entry.reason {
    :duplicate_id => true  // This depends on the other cases, so migrate claims it separately.
    :wrong_book => case.book != plan.old_book.name
    :unknown_code => not plans.lists(plan.old_book, case.code)
    :unmapped_code => every route in plan.mapping { route.old_code != case.code }
    :stage_before_opening => starts_too_early(case)
    :lookup_failed(_) => is_split(plan, case.code)
    :in_doubt(doubt) => any route in plan.mapping {
      route.old_code == case.code
        and route.target is :split(branches)
        and splits.is_true_of(doubt, entry.facts, branches)
        and not splits.is_settled(entry.facts, branches)
    }
    :no_window(successor, stage) => leads_to(plan, case.code, entry.facts, successor)
      and stage == case.stage
      and window_under(plan, successor, case) is none
    :window_not_covered(successor) => leads_to(plan, case.code, entry.facts, successor)
      and window_under(plan, successor, case) is some(window)
      and every day: Int {
        not windows.ends_on(window, start_of_stage(case), plan.new_book.calendar, day)
      }
    :deadline_out_of_range(successor) => leads_to(plan, case.code, entry.facts, successor)
      and window_under(plan, successor, case) is some(window)
      and window.kind == :calendar
      and start_of_stage(case) + window.days > 2_932_896  // 9999-12-31
    :stage_after_cut_off(day) => plan.new_book.cut_off == day and start_of_stage(case) > day
    :deadline_after_cut_off(day) => plan.new_book.cut_off == day and case.deadline > day
  }
}

// No reason applies that comes before this one in NOTES.md's list. A duplicate id comes first of
// all, which migrate claims separately.
spec fn has_no_earlier_reason(plan: Plan, entry: Review) -> Bool {
  case = entry.case
  is_in_book = case.book == plan.old_book.name
  is_known = is_in_book and plans.lists(plan.old_book, case.code)
  is_mapped = is_known and any route in plan.mapping { route.old_code == case.code }
  is_in_order = is_mapped and not starts_too_early(case)

  match entry.reason {
    :duplicate_id | :wrong_book => true
    :unknown_code => is_in_book
    :unmapped_code => is_known
    :stage_before_opening => is_mapped
    :lookup_failed(_) | :no_window(_, _) | :window_not_covered(_) | :deadline_out_of_range(_) =>
      is_in_order
    :in_doubt(doubt) => is_in_order and any route in plan.mapping {
      route.old_code == case.code
        and route.target is :split(branches)
        and splits.is_first_doubt(doubt, entry.facts, branches)
    }
    :stage_after_cut_off(_) => is_in_order and has_a_window_end(plan, case, entry.facts)
    :deadline_after_cut_off(day) =>
      is_in_order and has_a_window_end(plan, case, entry.facts) and start_of_stage(case) <= day
  }
}

// The facts lead to a successor whose whole window for this case ends on a day that's in range.
spec fn has_a_window_end(plan: Plan, case: Case, facts: [Fact]) -> Bool {
  any code in plan.new_book.codes {
    leads_to(plan, case.code, facts, code.id)
      and any end: Day { whole_window_ends_on(plan, code.id, case, end) }
  }
}

// Gives the prover the successor and the day that has_a_window_end asks for.
proof fn window_has_an_end(plan: Plan, case: Case, facts: [Fact], successor: Str, end: Day) {
  require whole_window_ends_on(plan, successor, case, end)
  claim if leads_to(plan, case.code, facts, successor) { has_a_window_end(plan, case, facts) }
}

spec fn was_found(transaction: Str, facts: [Fact]) -> Bool {
  any ask(asked, _) returned :found(found) { asked == transaction and found == facts }
}

spec fn was_unavailable(transaction: Str, why: Str) -> Bool {
  any ask(asked, _) returned :unavailable(said) { asked == transaction and said == why }
}

spec fn has_looked_up_facts(plan: Plan, case: Case, facts: [Fact]) -> Bool {
  if is_split(plan, case.code) { was_found(case.transaction, facts) } else { facts.size == 0 }
}

spec fn reports_the_lookup(plan: Plan, entry: Review) -> Bool {
  match entry.reason {
    :lookup_failed(why) => was_unavailable(entry.case.transaction, why) and entry.facts.size == 0
    :in_doubt(_) | :no_window(_, _) | :window_not_covered(_) | :deadline_out_of_range(_) =>
      has_looked_up_facts(plan, entry.case, entry.facts)
    :stage_after_cut_off(_) | :deadline_after_cut_off(_) =>
      has_looked_up_facts(plan, entry.case, entry.facts)
    :duplicate_id | :wrong_book | :unknown_code | :unmapped_code | :stage_before_opening =>
      entry.facts.size == 0
  }
}
