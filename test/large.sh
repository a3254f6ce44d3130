#!/bin/sh
# 1,000 half-full machines with 10,000 jobs shrink, over a bad network. Exactly half of them can go.
. "$(dirname "$0")/common.sh"

write_night large
run_within unlimited --for 1h --loss 20 --duplicates 20

for expected in 'Released 500 of 1,000 machines' 'now costs $500.00.' 'Jobs moved: 5000.'; do
  grep -qF "$expected" out || fail "expected '$expected', but got: $(head -2 out; tail -2 out)"
done

blamed=$(grep -c "j[0-9]* can't move: .* has too little room (and 498 more like it)" out || true)
expect_count 500 "$blamed" 'machines with a job to blame'
