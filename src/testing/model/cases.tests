// What the comparisons have met, so that the test can tell that it reaches the hard cases.
pub type Case =
  | started
  | held_for_itself
  | held_for_another
  | held_with_a_clock
  | gave_way_with_a_clock
  | held_beside_a_late_sheet
  | held_for_a_sheet_late_further_on
  | started_beside_late_glass
  | late_with_mixed_clocks
  | late_and_partly_expired
  | late_after_a_pause
  | stranded
  | never_starts
  | never_starts_a_later_step
  | held_for_a_time
  | held_until_a_sheet_expires
  | past_a_target_only
  | held_for_its_own_margin
  | held_for_another_margin
  | held_for_a_margin_with_a_clock
  | too_urgent_for_its_margin
  | listed_while_held
  | over_a_limit_by_targets_only

pub const margin_cases: List<Case> = [
  :past_a_target_only,
  :held_for_its_own_margin,
  :held_for_another_margin,
  :held_for_a_margin_with_a_clock,
  :too_urgent_for_its_margin,
  :listed_while_held,
  :over_a_limit_by_targets_only,
]
