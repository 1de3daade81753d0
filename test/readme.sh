#!/bin/sh
# Runs README.md's examples in a new project. The other tests can't see code that only fails in a
# project with no Decimal yet.
set -eu

. test/support/new_project.sh

awk '/^```/ { is_example = ($0 == "```stet"); next } is_example' "$package/README.md" > src/main.tests
grep -q '^test ' src/main.tests
stet test
