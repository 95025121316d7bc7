#!/bin/sh
set -e

stet build bench/check_holes.stet --quiet -o tmp/check-holes
tmp/check-holes
