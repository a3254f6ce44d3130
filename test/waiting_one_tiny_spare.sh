#!/bin/sh
# Thousands of jobs wait among 1,000 machines, and the one that's been released is too small for
# them. Whether it has a startup should change neither the output nor, by much, the time.
. "$(dirname "$0")/common.sh"

for kind in replicas trickle; do
  write_night waiting_one_tiny_spare $kind
  seconds=$(time_baseline)

  write_night waiting_one_tiny_spare $kind 3m
  run_within $((2 * seconds))
  cmp baseline out
done
