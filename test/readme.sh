#!/bin/sh
# Runs README.md's examples in a new project. The other tests can't see code that only fails in a
# project with no Decimal yet.
set -eu

. test/support/new_project.sh

# Prints README.md's code blocks in one language.
blocks() {
  awk -v opening='```'"$1" '/^```/ { is_wanted = ($0 == opening); next } is_wanted' "$package/README.md"
}

blocks stet > src/main.stet
grep -q '^test ' src/main.stet
stet test

stet run src/main.stet > "$scratch/printed"
blocks text | diff - "$scratch/printed"
