import ladder { Band, Ladder, Rung }

pub type Whole = Decimal(0)
pub type Tenths = Decimal(1)
pub type Price = Decimal(2)
pub type Mills = Decimal(3)
pub type Rate = Decimal(4)
pub type Coin = Decimal(8)
pub type Finest = Decimal(18)

pub fn rung<D: Decimal>(steps: Ladder<D>, value: D) -> Rung<D> {
  steps.rung(value) else panic("the test names a rung")
}

pub fn values<D: Decimal>(steps: Ladder<D>) -> List<D> { steps.rungs().map(found => found.value) }

pub fn prices(text: Str) -> Ladder<Price> { Ladder<Price>.from_table(text) }

// Checks that the order of the two makes no difference.
pub fn difference<D: Decimal>(left: Ladder<D>, right: Ladder<D>) -> D? {
  found = left.first_difference(right)
  expect right.first_difference(left) == found
  found
}

pub fn endless<D: Decimal>(from: D, step: D) -> Ladder<D> {
  Ladder<D>.from_bands([Band { from, step }])
}

// Reads a table that was written from a ladder, and checks that it has the same rungs.
pub fn read_back<D: Decimal>(steps: Ladder<D>, text: Str) -> Ladder<D> {
  again = Ladder<D>.from_table(text)
  expect again.size() == steps.size() and difference(again, steps) is none
  again
}

// The ladder's table, once it's been checked by reading it back.
pub fn written<D: Decimal>(steps: Ladder<D>) -> Text {
  text = steps.to_table()
  _ = read_back(steps, text)
  text
}

// The 350 odds that a betting exchange allows.
pub fn odds() -> Ladder<Price> {
  Ladder<Price>.from_bands([
    Band { from: 1.01, to: 2, step: 0.01 },
    Band { from: 2, to: 3, step: 0.02 },
    Band { from: 3, to: 4, step: 0.05 },
    Band { from: 4, to: 6, step: 0.1 },
    Band { from: 6, to: 10, step: 0.2 },
    Band { from: 10, to: 20, step: 0.5 },
    Band { from: 20, to: 30, step: 1 },
    Band { from: 30, to: 50, step: 2 },
    Band { from: 50, to: 100, step: 5 },
    Band { from: 100, to: 1000, step: 10 },
  ])
}
