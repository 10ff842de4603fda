#!/bin/sh
# Runs test/timed/contests.stet in an optimized build. A script in Stet isn't optimized, and would
# take three times as long as a user's program does.
#
# The `main` is written here, since `stet test` takes any file under test/ that has one for a script.
set -e
mkdir -p tmp
cat > tmp/contests.stet <<'END'
import /test/timed/contests

fn main() { contests.check_all() }
END
stet build tmp/contests.stet -o tmp/contests
tmp/contests
