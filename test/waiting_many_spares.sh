#!/bin/sh
# 2,000 jobs of uneven sizes wait beside 700 machines, and can rent none of 300 that have been
# released. Whatever the reason for that, waiting should cost next to nothing.
. "$(dirname "$0")/common.sh"

for kind in lopsided late busy; do
  write_night waiting_many_spares $kind
  run_within 25 --for 4h --final
  expect_count 2000 "$(grep '^Never ran: ' out | tr , '\n' | wc -l)" 'jobs never to run'
done
