#!/bin/sh
# A watcher gives the very same answers on any number of cores. Tests run parallel loops in order,
# so this takes a built program.
set -e
stet build checks/digest.stet -o tmp/test-digest

expected=$(STET_CORES=1 tmp/test-digest)
for cores in 2 3 4 8; do
  found=$(STET_CORES=$cores tmp/test-digest)
  if [ "$found" != "$expected" ]; then
    printf 'on one core:\n%s\non %s:\n%s\n' "$expected" "$cores" "$found"
    exit 1
  fi
done
