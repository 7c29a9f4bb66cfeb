// The date that a review entry gives the team to work to.
import refile { Branch, Case, Doubt, Reason, Review }
import ./helpers {
  absent, business_book, cut_off_on, day, february_12, in_review, open_case, plan_for, present,
  refiled, with_answer, without_lookup,
}

const cut_book = cut_off_on("2027-02-12")
const no_facts = Reason.in_doubt(:missing_facts(["card_present"]))
const due_february_19 = open_case("83", "2027-01-20", "2027-02-19")

test "a case in review keeps its deadline, but its last day to act is the cut-off" {
  expect with_answer(due_february_19, :found([]), cut_book)
    == in_review(due_february_19, no_facts, act_by: february_12)
}

test "its last day to act is its deadline if the new book has no cut-off, even if the old one has" {
  plan = plan_for(business_book, each(none, some(february_12)))
  expect refile.migrate(plan, [due_february_19], _ => :found([]))
    == in_review(due_february_19, no_facts, act_by: day("2027-02-19"))
}

test "the last day to act is the earlier of the deadline and the cut-off" {
  (due, act_by) =
    each(("2027-02-11", "2027-02-11"), ("2027-02-12", "2027-02-12"), ("2027-02-13", "2027-02-12"))
  case = open_case("83", "2027-01-07", due)
  expect with_answer(case, :found([]), cut_book) == in_review(case, no_facts, act_by: day(act_by))
}

test "the cut-off is the last day to act whatever the lookup answers" {
  case = due_february_19
  expect with_answer(case, :unavailable("down"), cut_book)
    == in_review(case, :lookup_failed("down"), act_by: february_12)

  contradictory = Reason.in_doubt(:contradictory_facts(["card_present"]))
  expect with_answer(case, :found([present, absent]), cut_book)
    == in_review(case, contradictory, [present, absent], act_by: february_12)
}

test "the cut-off is the last day to act if the facts fit two successors, or none" {
  // A plan may have two branches with the same conditions.
  twins = ["10.4", "10.3"].map(successor => Branch { conditions: [absent], successor })
  (branches, doubt) = each<(List<Branch>, Doubt)>(
    (twins, :conflicting_successors("10.4", "10.3")),
    ([Branch { conditions: [present], successor: "10.3" }], :no_successor_fits),
  )

  plan = plan_for(cut_book, split_of_83: branches)
  expect refile.migrate(plan, [due_february_19], _ => :found([absent]))
    == in_review(due_february_19, :in_doubt(doubt), [absent], act_by: february_12)
}

test "the cut-off is the last day to act if a stage started too early, or has no window" {
  early = Case { ..due_february_19, stage: :arbitration(day("2027-01-19")) }
  expect without_lookup(early, cut_book)
    == in_review(early, :stage_before_opening, act_by: february_12)

  same_day = Case { ..due_february_19, stage: :arbitration(day("2027-01-20")) }
  expect with_answer(same_day, :found([absent]), cut_book)
    == in_review(same_day, :no_window("10.4", same_day.stage), [absent], act_by: february_12)
}

test "the cut-off is the last day to act for a case that the plan doesn't cover, in any book" {
  (case, reason) = each(
    (Case { ..due_february_19, code: "nonsense" }, Reason.unknown_code),
    (Case { ..due_february_19, code: "99" }, Reason.unmapped_code),
    (Case { ..due_february_19, book: "new" }, Reason.wrong_book),
    (Case { ..due_february_19, book: "another" }, Reason.wrong_book),
  )

  expect without_lookup(case, cut_book) == in_review(case, reason, act_by: february_12)
}

test "each row of a case that's listed twice has its own last day to act" {
  first = due_february_19
  (second, act_by) =
    each((first, february_12), (Case { ..first, deadline: day("2027-02-06") }, day("2027-02-06")))
  expect refile.migrate(plan_for(cut_book), [first, second], _ => :found([])).review == [
    Review { case: first, reason: :duplicate_id, last_day_to_act: february_12 },
    Review { case: second, reason: :duplicate_id, last_day_to_act: act_by },
  ]
}

test "the cut-off's own reasons give it as the last day to act, even before the stage started" {
  in_time = open_case("83", "2027-01-13", "2027-02-12")
  expect with_answer(in_time, :found([absent]), cut_book)
    == refiled(in_time, "10.4", "2027-02-12", [absent])

  (case, reason) = each(
    (open_case("83", "2027-01-14", "2027-02-13"), Reason.deadline_after_cut_off(february_12)),
    (open_case("83", "2027-02-13", "2027-03-15"), Reason.stage_after_cut_off(february_12)),
  )

  expect with_answer(case, :found([absent]), cut_book)
    == in_review(case, reason, [absent], act_by: february_12)
}
