// Why a table was refused. Callers know this type as TableCause.

pub type Cause =
  // There are no rows.
  | no_rungs
  // reading.stet finds these in the text.
  | lone_cr
  | not_a_row
  | not_a_number
  | too_many_places
  | too_large
  // building.stet finds these in the rows.
  | out_of_order
  | step_not_positive
  | end_not_a_rung
  | start_not_positive
  | pattern_not_positive
  | pattern_needs_more_places
  | pattern_has_no_rung
