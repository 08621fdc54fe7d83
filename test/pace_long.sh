#!/bin/sh
# A tick takes about as long at a week's window as at an hour's.
set -e
stet build checks/pace.stet -o tmp/test-pace-long
STET_CORES=1 tmp/test-pace-long long
