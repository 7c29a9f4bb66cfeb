// Decides one open case: where it's re-filed and when it's due, or why it goes to review.
// This isn't a pub module, so the package's users can't call anything here.

part proofs/decisions

import ./calendars { Day }
import ./chargebacks { Answer, Case }
import ./coverage { Searches }
import ./plan as plans { Plan }
import ./reports { Reason, Refiled, Review }
import ./rules
import ./splits { Fact }

pub type Outcome = refiled(Refiled) | review(Review)

// Decides an open case whose id isn't a duplicate. `migrate` calls this for each one, and
// proved.stet calls it twice for the same case, to compare plans with and without a cut-off.
pub fn decide(
  plan: Plan,
  case: Case,
  lookup: readonly fn(Str) -> Answer,
  edit searches: Searches,
) -> Outcome {
  claim match result {
    :refiled(entry) => entry.before == case and rules.is_refiled_rightly(plan, entry)
    :review(entry) => entry.case == case and rules.has_true_reason(plan, entry)
  }

  claim if result is :refiled(entry) { rules.has_its_full_time(plan, entry.after) }
  claim if result is :refiled(entry) { not rules.is_after_cut_off(plan, entry.after.deadline) }
  claim if result is :review(entry) { rules.gives_its_last_day(plan, entry) }
  claim if result is :review(entry) { rules.has_no_earlier_reason(plan, entry) }
  claim ask.calls.size == if rules.reaches_a_split(plan, case) { 1 } else { 0 }
  claim if result is :refiled(entry) { rules.has_looked_up_facts(plan, entry.before, entry.facts) }
  claim if result is :review(entry) {
    rules.reports_the_lookup(plan, entry) and entry.reason is not :duplicate_id
  }

  if case.book != plan.old_book.name { return :review(for_review(plan, case, :wrong_book)) }
  if plan.old_book.code(case.code) is none { return :review(for_review(plan, case, :unknown_code)) }

  route = plan.mapping.first_where(route => route.old_code == case.code)
    else return :review(for_review(plan, case, :unmapped_code))

  if case.stage_started_on() < case.opened_on {
    return :review(for_review(plan, case, :stage_before_opening))
  }

  match route.target {
    :single(successor) => file_under(plan, successor, case, [])
    :split(branches) => match ask(case.transaction, lookup) {
      :unavailable(why) => :review(for_review(plan, case, :lookup_failed(why)))
      :found(facts) => match splits.choose(branches, facts, edit searches) {
        :chosen(successor) => file_under(plan, successor, case, facts)
        :in_doubt(doubt) => :review(for_review(plan, case, :in_doubt(doubt), facts))
      }
    }
  }
}

// A claim can't name the calls of a parameter, so the lookup is only ever called through this.
pub fn ask(transaction: Str, lookup: readonly fn(Str) -> Answer) -> Answer { lookup(transaction) }

fn file_under(plan: Plan, successor: Str, case: Case, take facts: List<Fact>) -> Outcome {
  proved require plans.lists(plan.new_book, successor)

  book = plan.new_book
  code = book.code(successor) else panic("a plan's successors are all in its new book")
  window = code.window(case.stage)
    else return :review(for_review(plan, case, :no_window(successor, case.stage), facts))

  end = plan.window_end(window, case.stage_started_on())
    else return :review(for_review(plan, case, :window_not_covered(successor), facts))

  var window_end = Day.of(end)
    else return :review(for_review(plan, case, :deadline_out_of_range(successor), facts))

  if book.cut_off is some(cut_off) {
    proof window_has_an_end(plan, case, facts, successor, window_end)
    if case.stage_started_on() > cut_off {
      return :review(for_review(plan, case, :stage_after_cut_off(cut_off), facts))
    }

    // Re-filing it would either take days from it, or leave it due after the cut-off.
    if case.deadline > cut_off {
      return :review(for_review(plan, case, :deadline_after_cut_off(cut_off), facts))
    }

    window_end = min(window_end, cut_off)
  }

  deadline = max(case.deadline, window_end)
  after = Case { ..case, book: book.name, code: successor, deadline }
  :refiled(Refiled { before: case, after, window_end, facts })
}

pub fn for_review(
  plan: Plan,
  case: Case,
  take reason: Reason,
  take facts: List<Fact> = [],
) -> Review {
  last_day_to_act = match plan.new_book.cut_off {
    some(cut_off) => min(case.deadline, cut_off)
    none => case.deadline
  }

  Review { case, reason, last_day_to_act, facts }
}
