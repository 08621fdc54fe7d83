#!/bin/sh
# Only an optimized build has the vector code, so this makes one.
set -e
stet build checks/every_tick.stet -o tmp/test-every-tick
tmp/test-every-tick
