import ladder { Ladder, Rung }

pub type Price = Decimal(2)
pub type Whole = Decimal(0)

pub fn rung<D: Decimal>(steps: Ladder<D>, value: D) -> Rung<D> {
  steps.rung(value) else panic("the test names a rung")
}

pub fn values<D: Decimal>(steps: Ladder<D>) -> List<D> {
  List.filled_by(
    Int(steps.size()),
    index => steps.rung_at(index)?.value else panic("it's in range"),
  )
}
