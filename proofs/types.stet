// Chooses the types that the package is proved for. A generic function or rule is proved, for all
// of its arguments, at each type that some code uses it with. That's all these calls are for, so
// their arguments don't matter, and nothing runs them.

part of proved

pub type Whole = Decimal(0)
pub type Price = Decimal(2)
pub type Rate = Decimal(4)
pub type Coin = Decimal(8)
pub type Finest = Decimal(18)

pub fn use_each_type() {
  use_ladder<Whole>(0)
  use_ladder<Price>(0)
  use_ladder<Rate>(0)
  use_ladder<Coin>(0)
  use_ladder<Finest>(0)
}

fn use_ladder<D: Decimal>(value: D) {
  steps = Ladder<D>.from_list([value])
  rung = steps.bottom()
  building_always_ends<D>([], [], value, none)
  table_calls_always_end("", steps, 0)
  ladder_calls_always_end(steps, steps, steps.rungs(), value, none, none, 0)
  rung_calls_always_end(rung, rung, value, 0, :nearest)

  // No proof needs these steps, but a rule that's left out isn't proved at all.
  proof {
    every_rung_is_between_the_ends(rung.ladder, rung.value)
    the_size_counts_from_end_to_end(steps)
    stepping_back_returns_to_the_start(rung, 1)
    a_step_skips_no_rung(rung, rung.value)
    a_move_is_that_many_single_steps(rung, 1)
    only_the_distance_leads_there(rung, rung, 1)
    no_rung_is_nearer(rung.ladder, value, :nearest, rung.value)
    a_rung_in_reach_is_found(rung.ladder, rung.value, :nearest, rung.value)
    a_refusal_names_its_cause(steps, value, :nearest)
    snapping_keeps_order(steps, value, value, :nearest)
    a_sum_is_snapped(rung, value, :nearest, rung.value)
    a_difference_is_snapped(rung, value, :nearest, rung.value)
    a_sum_ends_as_a_snap_does(rung, value, value, :nearest, :overflow)
    a_limit_is_never_crossed(rung, value)
    a_table_reads_back_with_its_own_places_or_fewer(steps, 0, value)
    its_own_places_change_nothing(steps)
    a_refusal_names_the_fewest_places(steps, 0, 0)
    combining_needs_no_more_places(steps, steps, 0)
    no_change_goes_unseen(steps, steps, value)
  }

  use_pair<D, Whole>(rung, 0)
  use_pair<D, Price>(rung, 0)
  use_pair<D, Rate>(rung, 0)
  use_pair<D, Coin>(rung, 0)
  use_pair<D, Finest>(rung, 0)
}

fn use_pair<D: Decimal, F: Decimal>(rung: Rung<D>, number: F) {
  mixed_calls_always_end(rung, number, :nearest, rung.times(number, :nearest).remainder, :floor)

  // As above, these steps are what gets each rule proved.
  proof {
    a_value_stays_on_its_ladder(rung, 1, rung.value, number, :nearest)
    a_product_is_snapped(rung, number, :nearest, rung.value)
    another_type_is_snapped(rung.ladder, number, :nearest, rung.value)
    a_mixed_refusal_names_its_cause(rung, number, :nearest, :overflow)
    products_keep_order(rung, number, rung, number, :nearest)
    another_type_keeps_order(rung.ladder, number, number, :nearest)
  }
}
