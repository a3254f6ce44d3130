#!/bin/sh
# Shrinks 1,000 half-full machines with 10,000 jobs, over a bad network. Exactly half of them can go.
set -eu

awk 'BEGIN {
  printf "{\"machines\": ["
  for (m = 0; m < 1000; m++)
    printf "%s{\"name\": \"m%d\", \"price\": 1, \"cpu\": 20, \"memory\": 40}\n", m ? "," : "", m
  printf "], \"jobs\": ["
  for (j = 0; j < 10000; j++)
    printf "%s{\"name\": \"j%d\", \"cpu\": 1, \"memory\": 2, \"on\": \"m%d\"}\n", j ? "," : "", j, j % 1000
  print "]}"
}' > large.json

"$PROGRAM" large.json --for 1h --loss 20 --duplicates 20 > out
for expected in 'Released 500 of 1,000 machines' 'now costs $500.00.' 'Jobs moved: 5000.'; do
  grep -qF "$expected" out || { echo "expected '$expected', but got: $(head -2 out; tail -2 out)"; exit 1; }
done

blamed=$(grep -c "j[0-9]* can't move: .* has too little room (and 498 more like it)" out)
[ "$blamed" = 500 ] || { echo "expected a job to blame on 500 machines, but got $blamed"; exit 1; }
