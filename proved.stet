// The rules that compare several calls, stated with only what a user of the package can see.
// Generic code is proved for the types that it's given, which here have two decimal places.

import ./ladder { Band, Ladder, Rung }

pub type Price = Decimal(2)

// A generic function's own claims are only proved if some code calls it, which is all this is for.
pub fn call_everything(steps: Ladder<Price>, rung: Rung<Price>, price: Price) {
  _ = Ladder<Price>.from_list([price])
  _ = Ladder<Price>.from_decades([price], price)
  _ = Ladder<Price>.from_bands([Band { from: price, step: price }])
  _ = (steps.rung(price), steps.bottom(), steps.top())
  _ = (rung.up(), rung.down(), rung.distance_to(rung))
}

pub proof fn stepping_back_returns_to_the_start(start: Rung<Price>, rungs: i128) {
  claim if start.up(rungs) is some(moved) { moved.down(rungs)?.value == start.value }
  claim if start.down(rungs) is some(moved) { moved.up(rungs)?.value == start.value }

  ladder.ranks_follow_values(start.ladder)
}

pub proof fn a_step_skips_no_rung(start: Rung<Price>, other: Price) {
  require start.ladder.has(other)
  claim if other > start.value {
    start.up() is some(next) and start.value < next.value <= other
  }

  claim if other < start.value {
    start.down() is some(next) and other <= next.value < start.value
  }

  ladder.ranks_follow_values(start.ladder)
}

pub proof fn a_move_is_that_many_single_steps(start: Rung<Price>, rungs: i128) {
  require rungs > 0
  claim start.up(rungs)?.value == start.up(rungs - 1)?.up()?.value

  ladder.ranks_follow_values(start.ladder)
}

pub proof fn only_the_distance_leads_there(start: Rung<Price>, target: Rung<Price>, rungs: i128) {
  require start.ladder.has(target.value)
  claim (start.up(rungs)?.value == target.value) == (rungs == start.distance_to(target))

  ladder.ranks_follow_values(start.ladder)
}
