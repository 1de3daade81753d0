// Uses the package for an exchange's price ticks, and then for standard resistor values.

import ladder { Band, Ladder }

type Price = Decimal(2)
type Rate = Decimal(3)
type Ohms = Decimal(1)

fn show_prices() {
  ticks = Ladder<Price>.from_bands([
    Band { from: 0.01, to: 3, step: 0.01 },
    Band { from: 3, to: 10, step: 0.05 },
    Band { from: 10, step: 0.25 },
  ])

  bid = ticks.snap(2.98, :floor).rung
  ask = ticks.snap(3.12, :ceiling).rung
  Console.print("From a bid of {bid} to an ask of {ask} is {bid.distance_to(ask)} ticks")
  if bid.up(3) is some(better) { Console.print("Three ticks above the bid is {better}") }

  with_fee = ask.plus(0.07, :ceiling)
  Console.print("{ask} + 0.07 snaps to {with_fee.rung}, leaving {with_fee.remainder}")

  marked_up = ask.times<Rate>(1.075, :floor)
  Console.print("{ask} * 1.075 snaps to {marked_up.rung}, leaving {marked_up.remainder}")
}

fn show_resistors() {
  e6 = Ladder<Ohms>.from_decades([1, 1.5, 2.2, 3.3, 4.7, 6.8], from: 1, to: 1_000_000)
  drawer = Ladder<Ohms>.from_list([100, 470, 510, 2000, 10_000])
  Console.print("The nearest E6 resistor to 530 ohms is {e6.snap(530, :nearest).rung}")
  Console.print("With those in the drawer too, it's {e6.merge(drawer).snap(530, :nearest).rung}")
  if e6.intersect(drawer) is some(standard) {
    Console.print("The drawer's E6 values are {standard.rungs().list()}")
  }
}

fn main() {
  show_prices()
  show_resistors()
}
