#!/bin/sh
set -e

stet build test/optimized/holes.stet --quiet -o tmp/check-holes
tmp/check-holes
