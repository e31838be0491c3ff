#!/bin/sh
# These labs run on an optimized build, like those that only reserve.
set -e
stet build test/piles.stet -o tmp/changing_piles
tmp/changing_piles 0 300 reserving changing
