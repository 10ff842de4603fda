#!/bin/sh
# A script in Stet isn't optimized, and would take three times as long as a user's program does.
set -e
stet build bench/contests.stet -o tmp/contests
tmp/contests
