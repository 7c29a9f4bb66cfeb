// Decides one open case: where it's re-filed and when it's due, or why it goes to review.
// This isn't a pub module, so the package's users can't call anything here.

part proofs/decisions

// refile.stet's line covers this module too, but without this one `stet add` warns of its `panic`.
must not panic

import ./calendars { Day }
import ./chargebacks { Answer, Case }
import ./coverage { Searches }
import ./plan as plans { Book, Plan, Route }
import ./reports { Reason, Refiled, Review }
import ./rules
import ./splits { Branch, Fact }

pub type Outcome = refiled(Refiled) | review(Review)

// Decides an open case whose id isn't a duplicate. `migrate` calls this for each one, and
// proved.stet calls it twice for the same case, to compare plans with and without a cut-off.
pub fn decide(
  plan: Plan,
  case: Case,
  lookup: readonly fn(Str) -> Answer,
  edit searches: Searches,
) -> Outcome {
  // These are migrate's claims, for one case.
  claim if result is :refiled(entry) {
    entry.before == case
      and rules.moves_to_the_new_book(plan, entry)
      and rules.has_the_right_successor(plan, entry)
      and rules.has_looked_up_facts(plan, entry.before, entry.facts)
  }

  claim if result is :refiled(entry) {
    rules.keeps_the_later_deadline(entry)
      and rules.gives_its_window_end(plan, entry)
      and rules.has_its_full_time(plan, entry.after)
      and not rules.is_after_cut_off(plan, entry.after.deadline)
      and rules.stage_starts_in_time(plan, entry.before)
  }

  claim if result is :review(entry) {
    entry.case == case
      and entry.reason is not :duplicate_id
      and rules.has_true_reason(plan, entry)
      and rules.reports_the_lookup(plan, entry)
      and rules.has_no_earlier_reason(plan, entry)
      and rules.gives_its_last_day(plan, entry)
  }

  claim ask.calls.size == if rules.reaches_a_split(plan, case) { 1 } else { 0 }

  var facts = List<Fact>()

  // Each step fails with its reason for review, so the reasons rank in the order of the checks.
  {
    route = find_route(plan, case)
    if case.stage_started_on() < case.opened_on { fail Reason.stage_before_opening }
    successor = match route.target {
      :single(only) => only
      :split(branches) => {
        facts = look_up_facts(case, lookup)
        resolve_split(branches, facts, edit searches)
      }
    }

    whole_end = find_whole_window_end(plan, successor, case)
    proof window_has_an_end(plan, case, facts, successor, whole_end)
    check_cut_off(plan.new_book, case)
    :refiled(file_under(plan.new_book, successor, case, whole_end, facts))
  } catch reason {
    :review(for_review(plan, case, reason, facts))
  }
}

fn find_route(plan: Plan, case: Case) -> read Route fails Reason {
  if case.book != plan.old_book.name { fail :wrong_book }
  if plan.old_book.code(case.code) is none { fail :unknown_code }
  plan.mapping.first_where(route => route.old_code == case.code) else fail :unmapped_code
}

fn look_up_facts(case: Case, lookup: readonly fn(Str) -> Answer) -> List<Fact> fails Reason {
  match take ask(case.transaction, lookup) {
    :found(facts) => facts
    :unavailable(why) => fail :lookup_failed(why)
  }
}

// A claim can't name the calls of a parameter, so the lookup is only ever called through this.
pub fn ask(transaction: Str, lookup: readonly fn(Str) -> Answer) -> Answer { lookup(transaction) }

fn resolve_split(branches: [Branch], facts: [Fact], edit searches: Searches) -> Text fails Reason {
  match take splits.choose(branches, facts, edit searches) {
    :chosen(successor) => successor
    :in_doubt(doubt) => fail :in_doubt(doubt)
  }
}

// Returns the day that the case's window under this successor would end if there were no cut-off.
fn find_whole_window_end(plan: Plan, successor: Str, case: Case) -> Day fails Reason {
  proved require plans.lists(plan.new_book, successor)

  code = plan.new_book.code(successor) else panic("a plan's successors are all in its new book")
  window = code.window(case.stage) else fail :no_window(successor, case.stage)
  end = plan.whole_window_end(window, case.stage_started_on())
    else fail :window_not_covered(successor)
  Day.of(end) else fail :deadline_out_of_range(successor)
}

fn check_cut_off(book: Book, case: Case) fails Reason {
  cut_off = book.cut_off else return
  if case.stage_started_on() > cut_off { fail :stage_after_cut_off(cut_off) }

  // Re-filing it would either take days from it, or leave it due after the cut-off.
  if case.deadline > cut_off { fail :deadline_after_cut_off(cut_off) }
}

fn file_under(
  book: Book,
  take successor: Text,
  case: Case,
  whole_end: Day,
  take facts: List<Fact>,
) -> Refiled {
  window_end = book.stop_at_cut_off(whole_end)
  deadline = max(case.deadline, window_end)
  after = Case { ..case, book: book.name, code: successor, deadline }
  Refiled { before: case, after, window_end, facts }
}

pub fn for_review(
  plan: Plan,
  case: Case,
  take reason: Reason,
  take facts: List<Fact> = [],
) -> Review {
  Review { case, reason, last_day_to_act: plan.new_book.stop_at_cut_off(case.deadline), facts }
}
