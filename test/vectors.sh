#!/bin/sh
set -e

# Tests run vector code a lane at a time. Only an optimized build has the real instructions.
stet build test/optimized/vectors.stet --quiet -o tmp/check-vectors
tmp/check-vectors
