// This file is only here for the proofs, and the package's users can't import it.
//
// A function that takes a closure is proved for the closures that it's given. This one asks a port
// that promises nothing, so it stands for a lookup that may answer anything, and differently each
// time.
import ./coverage { Searches }
import ./decisions
import ./refile { Answer, Book, Branch, Case, Fact, Plan, Report, Review }
import ./rules { needs_facts }
import ./splits

pub port AnyRecords {
  facts_of(transaction: Str) readonly -> Answer
}

pub fn migrate_with_any_lookup(plan: Plan, cases: [Case]) -> Report {
  // The lookup is asked once for each case that needs it, and about no other transaction.
  claim if succeeds {
    AnyRecords.facts_of.calls.size == decisions.ask.calls.size
      and decisions.ask.calls.size == cases.count(case => needs_facts(plan, cases, case))
  }

  claim before AnyRecords.facts_of(asked) {
    any case in cases { case.transaction == asked and needs_facts(plan, cases, case) }
  }

  // Those cases are decided on the lookup's whole answer, with nothing dropped, added or moved.
  claim every entry in result.refiled {
    not needs_facts(plan, cases, entry.before) or records_gave(entry.before, entry.facts)
  }

  claim every entry in result.review {
    not needs_facts(plan, cases, entry.case)
      or if entry.reason is :lookup_failed(why) {
        records_refused(entry.case, why)
      } else {
        records_gave(entry.case, entry.facts)
      }
  }

  // refile.stet's `must` lines ask for these too, but --list-claims gives those no verdict.
  claim never panics
  claim terminates

  refile.migrate(plan, cases, transaction => AnyRecords.facts_of(transaction))
}

// Decides one case with a cut-off and without, on the same answer from the lookup. The cut-off
// never makes its deadline or its last day to act later, changes its successor or its facts, or
// saves it from review.
pub fn a_cut_off_never_delays(
  cut: Plan,
  whole: Plan,
  case: Case,
  answer: Answer,
  searches: Searches,
) -> Bool {
  proved require identical(whole.old_book, cut.old_book) and identical(whole.mapping, cut.mapping)
  proved require identical(whole.new_book, Book { ..cut.new_book, cut_off: none })
  claim result

  var first = copy searches, second = copy searches
  with_it = decisions.decide(cut, case, _ => answer, edit first)
  without_it = decisions.decide(whole, case, _ => answer, edit second)

  match (with_it, without_it) {
    (:refiled(entry), :refiled(other)) => entry.after.deadline <= other.after.deadline
      and entry.after.code == other.after.code
      and entry.facts == other.facts
    (:review(entry), :refiled(other)) => entry.facts == other.facts
      and entry.last_day_to_act <= other.after.deadline
      and entry.reason is :stage_after_cut_off(_) | :deadline_after_cut_off(_)
    (:review(entry), :review(other)) => entry.last_day_to_act <= other.last_day_to_act
      and entry == Review { ..other, last_day_to_act: entry.last_day_to_act }
    (:refiled(_), :review(_)) => false
  }
}

// A choice is never one that fuller records would have made differently, as a guess could be.
// It isn't a lemma, since a claim can't edit a Searches.
pub fn more_facts_never_change_the_successor(
  branches: [Branch],
  some_facts: [Fact],
  more_facts: [Fact],
  edit searches: Searches,
) -> ProofOnly<Bool> {
  proved require every fact in some_facts { more_facts.has(fact) }
  claim result

  first = splits.choose(branches, some_facts, edit searches)
  second = splits.choose(branches, more_facts, edit searches)

  prove every branch in branches {
    if splits.rules_out(some_facts, branch) { splits.rules_out(more_facts, branch) }
  }

  if first is :chosen(successor) {
    prove if splits.is_consistent(more_facts) { splits.leaves_no_gap(more_facts, branches) }
    prove every branch in branches {
      branch.successor == successor or splits.rules_out(some_facts, branch)
    }

    prove every branch in branches {
      branch.successor == successor or splits.rules_out(more_facts, branch)
    }
  }

  proof_only(if first is :chosen(_) { second == first or not splits.is_consistent(more_facts) })
}

spec fn records_gave(case: Case, facts: [Fact]) -> Bool {
  any AnyRecords.facts_of(asked) returned :found(found) {
    asked == case.transaction and found == facts
  }
}

spec fn records_refused(case: Case, why: Str) -> Bool {
  any AnyRecords.facts_of(asked) returned :unavailable(said) {
    asked == case.transaction and said == why
  }
}
