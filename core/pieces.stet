// Puts together the answer to a merge or an intersection.
//
// Each works up through its two grids a stretch at a time. Both grids repeat within a stretch, so
// the answer does too, and only its first cycle has to be worked out.

import ./grid { Grid }
import ./run { Run }
import ./stretches { Stretch }

// The part of the answer that's in one stretch. The cycle lists its rungs in the stretch's first
// period, and unlike a run's, it may be empty.
pub data Piece { stretch: Stretch, cycle: List<Int> }

pub spec fn Piece.is_well_formed(self) -> Bool {
  @cycle.is_empty() or run.is_cycle(@cycle, @stretch.start, @stretch.period)
}

pub spec fn Piece.has(self, value: Int) -> Bool {
  @stretch.start <= value < @stretch.end and @cycle.has(@stretch.fold(value))
}

// Adds a piece above all that the answer has so far.
pub fn add(edit answer: Grid, take piece: Piece) {
  proved require piece.is_well_formed() and answer.end() <= piece.stretch.start and answer.is_trim()
  claim answer.end() <= piece.stretch.end and answer.is_trim()
  claim every value: Int {
    answer.is_rung(value) == ((old answer).is_rung(value) or piece.has(value))
  }

  Piece { stretch, cycle } = take piece
  if not cycle.is_empty() { answer.push(trim_run(stretch, cycle)) }
}

// A cycle that doesn't come round again may have had its period cut to fit the stretch. Ending the
// run on its last rung keeps that from being written as a step.
fn trim_run(stretch: Stretch, take cycle: List<Int>) -> Run {
  proved require run.is_cycle(cycle, stretch.start, stretch.period)
  claim result.is_trim() and result.start == stretch.start and result.end <= stretch.end
  claim every value: Int {
    result.has(value) == (stretch.start <= value < stretch.end and cycle.has(stretch.fold(value)))
  }

  repeats = cycle[0] + stretch.period < stretch.end
  end = if repeats { stretch.end } else { i128(cycle[cycle.size - 1]) + 1 }
  Run.new(stretch.start, end, stretch.period, cycle)
}
