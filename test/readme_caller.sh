#!/bin/sh
# The README's example can be released as a program of its own, with an empty cache, and prints
# what the README shows.
set -eu
. test/support/caller.sh

readme_block stet | in_new_caller release

"$scratch"/*/caller/out/main > "$scratch/printed"
readme_block text | diff - "$scratch/printed"
