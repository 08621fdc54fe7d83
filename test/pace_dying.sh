#!/bin/sh
# Series that die away don't stall a watcher.
set -e
stet build checks/pace.stet -o tmp/test-pace-dying
STET_CORES=1 tmp/test-pace-dying dying
