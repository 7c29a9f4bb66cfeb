fn message(reason: Reason) -> Text { "{reason}" }

test message {
  :duplicate_id                                => "another case has the same id"
  :wrong_book                                  => "it isn't filed in the old book"
  :unknown_code                                => "its code isn't in the old book"
  :unmapped_code                               => "its code has no successor"
  :stage_before_opening                        => "its stage started before it was opened"
  :lookup_failed("down")                       => "the lookup failed: down"
  :in_doubt(:contradictory_facts(["a", "b"]))  => "contradictory facts: a, b"
  :in_doubt(:missing_facts(["a", "b"]))        => "missing facts: a, b"
  :in_doubt(:conflicting_successors("A", "B")) => "the facts fit both A and B"
  :in_doubt(:no_successor_fits)                => "the facts fit no successor"
  :no_window("A", :pre_arbitration(100))       => "A has no window for pre-arbitration"
  :no_window("A", :arbitration(100))           => "A has no window for arbitration"
  :window_not_covered("A")                     => "the calendar doesn't cover its window under A"
  :deadline_out_of_range("A")                  => "its deadline under A is after the year 9999"
  :stage_after_cut_off(20_861)                 => "its stage started after the cut-off, 2027-02-12"
  :deadline_after_cut_off(20_861)              => "its old deadline is after the cut-off, 2027-02-12"
}
