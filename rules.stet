// The terms that the claims on `migrate` and `decide` are written in. They share no code with the
// functions that they judge, even where they look alike, so that one slip can't change both.

import ./calendars { Day }
import ./chargebacks { Case }
import ./decisions
import ./plan as plans { Plan }
import ./reports { Refiled, Report, Review }
import ./splits { Fact }
import ./windows { Window }

// Where each case goes.

pub spec fn times_reported(report: Report, case: Case) -> Int {
  report.refiled.count(entry => entry.before == case)
    + report.review.count(entry => entry.case == case)
}

// Is true if crossing out some of the cases leaves just these.
pub spec fn keeps_order(some_cases: [Case], cases: [Case]) -> Bool {
  last = cases.last() else return some_cases.size == 0
  earlier = cases[..cases.size - 1]

  keeps_order(some_cases, earlier)
    or (some_cases.last() == last and keeps_order(some_cases[..some_cases.size - 1], earlier))
}

pub spec fn is_repeated(cases: [Case], id: Str) -> Bool { cases.count(case => case.id == id) > 1 }

pub spec fn moves_to_the_new_book(plan: Plan, entry: Refiled) -> Bool {
  before = entry.before
  after = entry.after

  before.book == plan.old_book.name
    and after
      == Case { ..before, book: plan.new_book.name, code: after.code, deadline: after.deadline }
}

// Successors.

pub spec fn has_the_right_successor(plan: Plan, entry: Refiled) -> Bool {
  leads_to(plan, entry.before.code, entry.facts, entry.after.code)
}

pub spec fn leads_to(plan: Plan, old_code: Str, facts: [Fact], successor: Str) -> Bool {
  any route in plan.mapping {
    route.old_code == old_code and match route.target {
      :single(only) => only == successor
      :split(branches) => splits.settles(facts, branches, successor)
    }
  }
}

spec fn is_split(plan: Plan, old_code: Str) -> Bool {
  any route in plan.mapping { route.old_code == old_code and route.target is :split(_) }
}

// Deadlines and the cut-off.

pub spec fn keeps_the_later_deadline(entry: Refiled) -> Bool {
  entry.after.deadline == max(entry.before.deadline, entry.window_end)
}

// The entry gives the end of the whole window, or the cut-off if that comes first.
pub spec fn gives_its_window_end(plan: Plan, entry: Refiled) -> Bool {
  any end: Day {
    whole_window_ends_on(plan, entry.after.code, entry.before, end)
      and entry.window_end == if is_after_cut_off(plan, end) { plan.new_book.cut_off } else { end }
  }
}

// Only the cut-off can shorten a window, and no deadline is before its case was opened.
pub spec fn has_its_full_time(plan: Plan, case: Case) -> Bool {
  window_under(plan, case.code, case) is some(window)
    and (case.deadline >= start_of_stage(case) + window.days
      or plan.new_book.cut_off == case.deadline)
    and case.deadline >= case.opened_on
}

// Acting on that day is in time for both the deadline and the cut-off, and no day is given up.
pub spec fn gives_its_last_day(plan: Plan, entry: Review) -> Bool {
  day = entry.last_day_to_act

  day <= entry.case.deadline
    and not is_after_cut_off(plan, day)
    and (day == entry.case.deadline or plan.new_book.cut_off == day)
}

pub spec fn stage_starts_in_time(plan: Plan, case: Case) -> Bool {
  not starts_too_early(case) and not is_after_cut_off(plan, start_of_stage(case))
}

spec fn start_of_stage(case: Case) -> Int {
  if case.stage is :pre_arbitration(day) | :arbitration(day) { day } else { case.opened_on }
}

spec fn starts_too_early(case: Case) -> Bool { start_of_stage(case) < case.opened_on }

// The window that the new book gives this successor, for the case's own stage.
spec fn window_under(plan: Plan, successor: Str, case: Case) -> Window? {
  code = try plan.new_book.codes.first_where(code => code.id == successor)
  plans.window_for(case.stage, code)
}

// This is where that window would end if there were no cut-off.
pub spec fn whole_window_ends_on(plan: Plan, successor: Str, case: Case, end: Int) -> Bool {
  window_under(plan, successor, case) is some(window)
    and windows.ends_on(window, start_of_stage(case), plan.new_book.calendar, end)
}

pub spec fn is_after_cut_off(plan: Plan, day: Int) -> Bool {
  plan.new_book.cut_off is some(cut_off) and day > cut_off
}

// Reasons for review.

pub spec fn has_true_reason(plan: Plan, entry: Review) -> Bool {
  case = entry.case

  match entry.reason {
    :duplicate_id => true  // This depends on the other cases, so migrate claims it separately.
    :wrong_book => case.book != plan.old_book.name
    :unknown_code => not plans.lists(plan.old_book, case.code)
    :unmapped_code => every route in plan.mapping { route.old_code != case.code }
    :stage_before_opening => starts_too_early(case)
    :lookup_failed(_) => is_split(plan, case.code)
    :in_doubt(doubt) => any route in plan.mapping {
      route.old_code == case.code
        and route.target is :split(branches)
        and splits.is_true_of(doubt, entry.facts, branches)
        and not splits.is_settled(entry.facts, branches)
    }
    :no_window(successor, stage) => leads_to(plan, case.code, entry.facts, successor)
      and stage == case.stage
      and window_under(plan, successor, case) is none
    :window_not_covered(successor) => leads_to(plan, case.code, entry.facts, successor)
      and window_under(plan, successor, case) is some(window)
      and every day: Int {
        not windows.ends_on(window, start_of_stage(case), plan.new_book.calendar, day)
      }
    :deadline_out_of_range(successor) => leads_to(plan, case.code, entry.facts, successor)
      and window_under(plan, successor, case) is some(window)
      and window.kind == :calendar
      and start_of_stage(case) + window.days > 2_932_896  // 9999-12-31
    :stage_after_cut_off(day) => plan.new_book.cut_off == day and start_of_stage(case) > day
    :deadline_after_cut_off(day) => plan.new_book.cut_off == day and case.deadline > day
  }
}

// No reason applies that comes before this one in README.md's table. A duplicate id comes first
// of all, which migrate claims separately.
pub spec fn has_no_earlier_reason(plan: Plan, entry: Review) -> Bool {
  case = entry.case
  is_in_book = case.book == plan.old_book.name
  is_known = is_in_book and plans.lists(plan.old_book, case.code)
  is_mapped = is_known and any route in plan.mapping { route.old_code == case.code }
  is_in_order = is_mapped and not starts_too_early(case)

  match entry.reason {
    :duplicate_id | :wrong_book => true
    :unknown_code => is_in_book
    :unmapped_code => is_known
    :stage_before_opening => is_mapped
    :lookup_failed(_) | :no_window(_, _) | :window_not_covered(_) | :deadline_out_of_range(_) =>
      is_in_order
    :in_doubt(doubt) => is_in_order and any route in plan.mapping {
      route.old_code == case.code
        and route.target is :split(branches)
        and splits.is_first_doubt(doubt, entry.facts, branches)
    }
    :stage_after_cut_off(_) => is_in_order and has_a_window_end(plan, case, entry.facts)
    :deadline_after_cut_off(day) =>
      is_in_order and has_a_window_end(plan, case, entry.facts) and start_of_stage(case) <= day
  }
}

// The facts lead to a successor whose whole window for this case ends on a day that's in range.
pub spec fn has_a_window_end(plan: Plan, case: Case, facts: [Fact]) -> Bool {
  any code in plan.new_book.codes {
    leads_to(plan, case.code, facts, code.id)
      and any end: Day { whole_window_ends_on(plan, code.id, case, end) }
  }
}

// The lookup.

pub spec fn needs_facts(plan: Plan, cases: [Case], case: Case) -> Bool {
  case.status == :open and not is_repeated(cases, case.id) and reaches_a_split(plan, case)
}

pub spec fn reaches_a_split(plan: Plan, case: Case) -> Bool {
  case.book == plan.old_book.name and is_split(plan, case.code) and not starts_too_early(case)
}

pub spec fn has_looked_up_facts(plan: Plan, case: Case, facts: [Fact]) -> Bool {
  if is_split(plan, case.code) { was_found(case.transaction, facts) } else { facts.size == 0 }
}

pub spec fn reports_the_lookup(plan: Plan, entry: Review) -> Bool {
  match entry.reason {
    :lookup_failed(why) => was_unavailable(entry.case.transaction, why) and entry.facts.size == 0
    :in_doubt(_) | :no_window(_, _) | :window_not_covered(_) | :deadline_out_of_range(_) =>
      has_looked_up_facts(plan, entry.case, entry.facts)
    :stage_after_cut_off(_) | :deadline_after_cut_off(_) =>
      has_looked_up_facts(plan, entry.case, entry.facts)
    :duplicate_id | :wrong_book | :unknown_code | :unmapped_code | :stage_before_opening =>
      entry.facts.size == 0
  }
}

spec fn was_found(transaction: Str, facts: [Fact]) -> Bool {
  any decisions.ask(asked, _) returned :found(found) { asked == transaction and found == facts }
}

spec fn was_unavailable(transaction: Str, why: Str) -> Bool {
  any decisions.ask(asked, _) returned :unavailable(said) { asked == transaction and said == why }
}
