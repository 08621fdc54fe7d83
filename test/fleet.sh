#!/bin/sh
# Runs the largest fleets through an optimized build. The expected tallies are from the package as it
# was before it was tuned, when it searched afresh at every tick.
set -e
stet build bench/fleet/main.stet -o tmp/test-fleet

expect_tally() {
  tally=$(tmp/test-fleet $1)
  if [ "$tally" != "Tally { $2 }, and $3 bonds at the end" ]; then
    echo "fleet $1 printed: $tally"
    exit 1
  fi
}

expect_tally "5000 360 0.9 2000" \
  "starts: 850146, stops: 786192, bond_ticks: 73396302, ids: 12503981521" 63954
expect_tally "20000 360 0.9 460" \
  "starts: 1712740, stops: 758015, bond_ticks: 27195419, ids: 96610258142" 954725
expect_tally "5000 3600 0.9 4200" \
  "starts: 30122, stops: 6533, bond_ticks: 1482215, ids: 47873417973" 23589

# These lose 1% of their readings, which the second gets a tick late. Their tallies are from the
# package as it was when it surveyed afresh after each late reading.
expect_tally "5000 360 0.9 2000 0.01 5 36 0" \
  "starts: 887113, stops: 818399, bond_ticks: 70503855, ids: 85740988321" 68714
expect_tally "5000 360 0.9 2000 0.01 5 36 1" \
  "starts: 888514, stops: 819789, bond_ticks: 70490214, ids: 12241384845" 68725
