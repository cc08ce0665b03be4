#!/bin/sh
# Ships the README's example in each way, with and without `must not panic`. It takes some minutes,
# so the gate leaves it out. Run it from the package's folder.
set -eu
. test/support/caller.sh

for first_line in "" "must not panic"; do
  for command in "release" "release --fresh" "prove --thorough"; do
    echo "== stet $command, with the first line '$first_line'"
    { echo "$first_line"; readme_block stet; } | in_new_caller $command
  done
done
