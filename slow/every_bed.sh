#!/bin/sh
# Sets all 49,995 beds, and checks that each is still the puzzle that it has always been. It takes a
# few minutes, so run it by hand after a change to the setter, the solver or the toolchain.
set -e
cd "$(dirname "$0")/.."
mkdir -p tmp
trap 'rm -f tmp/every_bed.tests' EXIT

# The tests are written out here, since the gate would run a .tests file even in this folder.
{
  echo 'import ../site/src/levels'
  echo 'import ../site/src/pinned { fingerprint }'
  while read -r level expected; do
    cat <<TEST

test "every $level bed is unchanged" {
  set_time_limit(30m)
  expect fingerprint(:$level, List.filled_by(levels.last_number, i => i + 1)) == "$expected"
}
TEST
  done <<FINGERPRINTS
window 9f8db1c7b28a3cf4
cottage fe6b7f4931733252
kitchen 9ba6f9a3e54b8274
cloister a1abd175e8fc9c3a
abbey d58bd55c0a4a78f8
FINGERPRINTS
} > tmp/every_bed.tests

stet test --optimized tmp/every_bed.tests
