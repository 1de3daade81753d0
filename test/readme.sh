#!/bin/sh
# Does what README.md tells a new user to do: adds the package to an empty project, and runs the
# example there. The other tests can't see code that only fails in a project with no Decimal yet.
set -eu

package=$PWD
scratch=$(mktemp -d)
trap 'rm -rf "$scratch"' EXIT

cd "$scratch"
stet new user tool empty
cd user
stet add "$package" local/ladder

awk '/^```/ { is_example = ($0 == "```stet"); next } is_example' "$package/README.md" > src/main.tests
grep -q '^test ' src/main.tests
stet test
