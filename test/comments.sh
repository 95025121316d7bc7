#!/bin/sh
set -e

stet build test/optimized/comments.stet --quiet -o tmp/check-comments
tmp/check-comments
