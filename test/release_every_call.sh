#!/bin/sh
# Ships a new project that makes every call of the package, with no `must` line and with each that
# README.md allows. The arguments are the numbers of places to try.
set -eu

if [ $# -eq 0 ]; then set -- 0 7 18; fi

. test/support/new_project.sh

cat > "$scratch/caller" <<'END'
import local/ladder { Band, Ladder }

fn build<D: Decimal>(one: D, two: D) -> List<Ladder<D>> {
  banded = Ladder<D>.from_bands([Band { from: one, to: two, step: one }]) catch error {
    Console.print("{error}")
    return []
  }

  read = Ladder<D>.from_table(banded.to_table()) catch error {
    Console.print("{error}")
    return []
  }

  [banded, read, Ladder<D>.from_list([one]), Ladder<D>.from_decades([one, two], from: one)]
}

fn use_ladder<D: Decimal>(steps: Ladder<D>, other: Ladder<D>, value: D) {
  Console.print("{steps.size()} {steps.has(value)} {steps.bottom()} {steps.top()}")
  Console.print("{steps.rung(value) is none} {steps.rung_at(1) is none}")
  Console.print("{steps.merge(other).size()} {steps.intersect(other) is none}")
  Console.print("{steps.first_difference(other) is none}")
  Console.print(steps.to_table_with_places(1) catch error { "{error}" })
  for rung in steps.rungs(value) {
    Console.print("{rung.value} {rung.index} {rung.up() is none} {rung.down() is none}")
    _ = rung.distance_to(other.top()) catch error { Console.print("{error}") }
  }
}

fn snap_each_way<D: Decimal, F: Decimal>(steps: Ladder<D>, value: D, number: F) {
  rung = steps.snap(value, :floor).rung
  Console.print("{rung.plus(value, :nearest).remainder} {rung.minus(value, :ceiling).remainder}")
  for exact in [rung.times(number, :floor).remainder, steps.snap_decimal(number, :floor).remainder] {
    Console.print("{exact} {exact.is_zero()} {exact.units()} {exact.places()}")
    Console.print("{exact.to<F>() is none} {exact.round<D>(:half_even) is none}")
  }
}

fn use_everything<D: Decimal, F: Decimal>(one: D, two: D, number: F) {
  ladders = build(one, two)
  for steps in ladders {
    for other in ladders { use_ladder(steps, other, one) }
    snap_each_way(steps, one, number) catch error { Console.print("{error}") }
  }
}

END

# A call that's added to the package has to be added above.
calls=$(sed -n 's/^pub fn [A-Za-z]*\.\([a-z_]*\).*/\1/p' "$package/ladder.stet" "$package/core/exact.stet")
for name in $calls; do
  grep -q "\.$name[(<]" "$scratch/caller" || { echo "nothing calls $name"; exit 1; }
done

{
  for places in $(seq 0 18); do echo "pub type Places$places = Decimal($places)"; done
  echo "fn main() {"
  for places in "$@"; do echo "  use_everything<Places$places, Places$((18 - places))>(1, 2, 3)"; done
  echo "}"
} >> "$scratch/caller"

refusals=0
for mark in "" "must only panic explicitly" "must terminate"; do
  { echo "$mark"; cat "$scratch/caller"; } > src/main.stet
  if stet release; then out/main > /dev/null; else refusals=$((refusals + 1)); fi
done

test $refusals -eq 0
