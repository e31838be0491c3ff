#!/bin/sh
# A script in Stet isn't optimized, and this one is about speed.
set -e
stet build bench/habits.stet -o tmp/habits
tmp/habits
