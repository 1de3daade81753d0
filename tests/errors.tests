import ladder { BuildError, NotOnLadder, PlacesError, SnapError, TableCause, TableError }

fn build_message(error: BuildError) -> Text { "{error}" }

test build_message {
  :no_rungs                => "a ladder needs at least one rung"
  :step_not_positive(0)    => "the band at index 0 needs a step that's more than 0"
  :backward_band(1)        => "the band at index 1 ends below its start"
  :uneven_band(2)          => "the band at index 2 doesn't end on one of its steps"
  :overlapping_band(3)     => "the band at index 3 starts before the previous one ends"
  :start_not_positive      => "a ladder of decades has to start above 0"
  :pattern_not_positive(4) => "the pattern's number at index 4 has to be more than 0"
  :too_many_places(5)      => "a repeat of the number at index 5 has too many decimal places"
}

fn snap_message(error: SnapError) -> Text { "{error}" }

test snap_message {
  :no_rung_below => "the number is below the bottom rung"
  :no_rung_above => "the number is above the top rung"
  :overflow      => "the number or its remainder is too large for the ladder's type"
}

expect "{NotOnLadder {}}" == "the other value isn't on this ladder"

fn table_message(cause: TableCause) -> Text { "{TableError { line: 7, cause }}" }

test table_message {
  :no_rungs                  => "the table has no rungs, since there's no row on line 7 or after it"
  :lone_cr                   => "line 7 has a CR with no LF after it, but lines have to end in LF or CRLF"
  :not_a_row                 => "line 7 isn't a band, a pattern or a list"
  :not_a_number              => "line 7 has something else where a number should be"
  :too_many_places           => "a number on line 7 has too many decimal places"
  :too_large                 => "a number on line 7 is too large for the ladder's type"
  :out_of_order              => "the row on line 7 starts too low to follow the one before it"
  :step_not_positive         => "each step on line 7 has to be more than 0"
  :end_not_a_rung            => "the band on line 7 doesn't end on one of its rungs"
  :start_not_positive        => "the pattern on line 7 has to start above 0"
  :pattern_not_positive      => "each number of the pattern on line 7 has to be more than 0"
  :pattern_needs_more_places => "a rung of the pattern on line 7 has too many decimal places"
  :pattern_has_no_rung       => "the pattern on line 7 has no rung in its range"
}

fn places_message(error: PlacesError) -> Text { "{error}" }

test places_message {
  :out_of_range => "a table can only be written with 0 to 18 decimal places"
  :too_few(2)   => "the table's numbers need 2 or more decimal places"
}
