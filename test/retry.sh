#!/bin/sh
# The cheaper half of 1,000 machines is cut off just as it takes the first of 5,000 jobs. Those 500
# jobs are tried again, and run twice until the machines are back.
. "$(dirname "$0")/common.sh"

write_night retry
run_within 120 --retry-after 2m --final --log --loss 0 --duplicates 0 --delay 1ms

grep ' runs ' out | grep -o 'new[0-9]*' > running
expect_count 500 "$(grep -c ' is tried again: ' out)" retries
expect_count 5500 "$(grep -c ' is placed on ' out)" placements
expect_count 5000 "$(wc -l < running)" 'copies at the end'
expect_count 5000 "$(sort -u running | wc -l)" 'different jobs at the end'
