#!/bin/sh
set -e

stet build test/optimized/reading.stet --quiet -o tmp/check-reading
tmp/check-reading
