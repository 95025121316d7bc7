#!/bin/sh
set -e

# On x86-64 the vector instructions come in two widths. test/vectors.sh tries the widest there is.
stet build test/optimized/vectors.stet --quiet --no-avx512 -o tmp/check-vectors-narrow
tmp/check-vectors-narrow
