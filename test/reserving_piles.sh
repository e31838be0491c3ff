#!/bin/sh
# Checking reservations takes longer, so these labs run on an optimized build.
set -e
stet build test/piles.stet -o tmp/piles
tmp/piles 0 300 reserving
