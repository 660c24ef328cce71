// What the comparisons have met, so that a test can tell that it reaches the hard cases.

pub type Subject = limits | margins | risks

pub table Case                     | subject: Subject {
  started                          | :limits
  held_for_itself                  | :limits
  held_for_another                 | :limits
  held_with_a_clock                | :limits
  gave_way_with_a_clock            | :limits
  held_beside_a_late_sheet         | :limits
  held_for_a_sheet_late_further_on | :limits
  started_beside_late_glass        | :limits
  late_with_mixed_clocks           | :limits
  late_and_partly_expired          | :limits
  late_after_a_pause               | :limits
  stranded                         | :limits
  never_starts                     | :limits
  never_starts_a_later_step        | :limits
  held_for_a_time                  | :limits
  held_until_a_sheet_expires       | :limits
  past_a_target_only               | :margins
  held_for_its_own_margin          | :margins
  held_for_another_margin          | :margins
  held_for_a_margin_with_a_clock   | :margins
  too_urgent_for_its_margin        | :margins
  listed_while_held                | :risks
  over_a_limit_by_targets_only     | :margins
}

pub fn expect_to_have_met(seen: Map<Case, Int>, subject: Subject) {
  for case in Case.all {
    if case.subject == subject { expect (seen.get(case) else 0) >= 30 }
  }
}
