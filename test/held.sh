#!/bin/sh
# 5,000 large jobs wait beside 1,000 machines, while waves of small ones come and go. Each small job
# is held for its machine's answer, unless the large ones need a label that no machine has. That
# should change neither which jobs run nor, by much, the time.
. "$(dirname "$0")/common.sh"

write_night held gpu
seconds=$(time_baseline --for 4h --final)

write_night held
run_within $((2 * seconds)) --for 4h --final
if grep -q small out; then fail "some small jobs never ran"; fi
cmp baseline out
