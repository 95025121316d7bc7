#!/bin/sh
set -e

# Tests run vector code a lane at a time. Only an optimized build has the real instructions, and on
# x86-64 it has them in two widths.
stet build bench/check.stet --quiet -o tmp/check
tmp/check
stet build bench/check.stet --quiet --no-avx512 -o tmp/check-narrow
tmp/check-narrow
