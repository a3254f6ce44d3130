#!/bin/sh
# Busy clusters of other shapes than dense.sh's have jobs that end all the time. Planning mustn't
# get slow in any of them. The hour that's simulated has 120 ends.
. "$(dirname "$0")/common.sh"

# Each shape is the number of machines, the jobs on each, and a list of quirks.
for shape in '60 250' '100 100 replicas' '100 100 sizes arrivals'; do
  write_night churn $shape
  run_within 30 --for 1h --delay 200ms
done
