#!/bin/sh
# 1,000 half-full machines shrink to 500, a burst of 5,000 jobs needs all of them back for a while,
# and 4,000 jobs that fit nowhere pile up.
. "$(dirname "$0")/common.sh"

write_night regrow
run_within 120 --final

grep -qx 'Rented again: 500' out || fail "expected 500 rentals, but got: $(grep Rented out)"
if grep -q burst out; then fail "some of the burst never ran"; fi
expect_count 500 "$(grep -c 'is released$' out)" 'machines to go again'
