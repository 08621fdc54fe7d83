#!/bin/sh
# Fewer series never take much longer.
set -e
stet build checks/pace.stet -o tmp/test-pace-few
STET_CORES=1 tmp/test-pace-few few
