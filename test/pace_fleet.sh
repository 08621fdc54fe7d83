#!/bin/sh
# Handing a whole fleet over takes about as long as a tick that stops the same bonds.
set -e
stet build checks/pace.stet -o tmp/test-pace-fleet
STET_CORES=1 tmp/test-pace-fleet fleet
