#!/bin/sh
set -e

# Tests run vector code a lane at a time. Only an optimized build has the real instructions, and on
# x86-64 it has them in two widths.
stet build test/optimized/vectors.stet --quiet -o tmp/check-vectors
tmp/check-vectors
stet build test/optimized/vectors.stet --quiet --no-avx512 -o tmp/check-vectors-narrow
tmp/check-vectors-narrow
