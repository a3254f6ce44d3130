#!/bin/sh
# 5,000 new jobs pile up, since 1,000 machines are too full for them. No machine can be released, so
# there's none to rent.
. "$(dirname "$0")/common.sh"

write_night waiting_no_spares
run_within 90

waiting=$(grep -c '^  new.* has too little room (and 999 more like it)' out || true)
expect_count 5000 "$waiting" 'jobs to be waiting'
