#!/bin/sh
set -e

stet build bench/check_reading.stet --quiet -o tmp/check-reading
tmp/check-reading
