#!/bin/sh
# 100 machines run 10,000 jobs of uneven sizes, and 500 of those end. Each end calls for a new plan,
# in which the search gives up on nearly every machine.
. "$(dirname "$0")/common.sh"

write_night dense
run_within 45  # It should take half a minute at most. The rest is for a slow machine.

cents=$(sed -n '1s/.* saved \$\([0-9]*\)\.\([0-9]*\) .*/\1\2/p' out)
[ "$cents" -ge 33384 ] || fail "expected to save within 1% of \$337.21, but got: $(head -1 out)"
