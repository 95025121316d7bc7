#!/bin/sh
set -e

stet build test/optimized/boms.stet --quiet -o tmp/check-boms
tmp/check-boms
