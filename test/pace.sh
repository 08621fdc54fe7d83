#!/bin/sh
# Other scripts run beside this one, and would upset the times of loops that use all cores.
set -e
stet build checks/pace.stet -o tmp/test-pace
STET_CORES=1 tmp/test-pace
