// A merge that adds few rungs to an evenly spaced band should store little. A ladder's table is in
// proportion to what it stores.

import ladder { Ladder }
import ./helpers { Coin, difference, endless, written }

type Mills = Decimal(3)

fn merged<D: Decimal>(first: Ladder<D>, second: Ladder<D>, is_swapped: Bool) -> Ladder<D> {
  if is_swapped { second.merge(first) } else { first.merge(second) }
}

test "ever finer bands don't get listed because of one rung that they lack" {
  is_swapped = each(false, true)
  listed = Ladder<Coin>.from_table("at 0.12345678 10000")
  bands = List.filled_by(9, at => endless<Coin>(0, Coin.units(Int(10).pow(11 - at))))

  var from_coarse = copy listed, from_fine = copy listed
  for band in bands {
    from_coarse = merged(from_coarse, band, is_swapped)
    expect written(from_coarse).size < 1000
  }

  for band in reverse bands { from_fine = merged(from_fine, band, is_swapped) }
  expect from_coarse.size() == 9_223_372_036_854_777
  expect difference(from_coarse, from_fine) is none
}

test "nor does a band that shares all but one of a long list's rungs" {
  quarters = List.filled_by(4001, at => Mills.units(at * 250))
  listed = Ladder<Mills>.from_list(quarters + [0.005])
  text = written(merged(endless<Mills>(0, 0.01), listed, each(false, true)))
  expect text.size < 1000

  expected = Ladder<Mills>.from_table("at 0 0.005\nfrom 0.01 by 0.01")
  expect difference(Ladder<Mills>.from_table(text), expected) is none
}
