#!/bin/sh
set -e

stet build bench/check_boms.stet --quiet -o tmp/check-boms
tmp/check-boms
