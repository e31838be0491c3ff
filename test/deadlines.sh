#!/bin/sh
# A script in Stet isn't optimized, and this one is about speed.
set -e
stet build bench/deadlines.stet -o tmp/deadlines
tmp/deadlines
