#!/bin/sh
# Ships a new project that reads a table and snaps a number. A caller's release checks the package's
# generic code again at the caller's types, which none of the package's own checks do.
set -eu

. test/support/new_project.sh

# Takes a number of places, and what the release should print.
check() {
  cat > src/main.stet <<END
import local/ladder { Ladder }

type Price = Decimal($1)

fn main() {
  ticks = Ladder<Price>.from_table("from 0.01 by 0.01")
  Console.print("{ticks.snap(1.5, :floor).rung}")
}
END

  stet release
  test "$(out/main)" = "$2"
}

check 2 1.50
check 6 1.500000
