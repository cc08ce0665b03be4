#!/bin/sh
# The README's example can be released as a program of its own, with an empty cache.
set -eu
. test/support/caller.sh

readme_example | in_new_caller release
