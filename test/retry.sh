#!/bin/sh
# Simulates a night in which the cheaper half of 1,000 machines is cut off just as it takes the first
# of 5,000 jobs. Those 500 jobs are tried again, and run twice until the machines are back.
set -eu

awk 'BEGIN {
  outage = "{\"from\": \"605002ms\", \"until\": \"7h\"}"
  printf "{\"machines\": ["
  for (m = 0; m < 1000; m++)
    printf "%s{\"name\": \"m%d\", \"price\": %d, \"cpu\": 20, \"memory\": 40, \"outages\": [%s]}\n",
      m ? "," : "", m, m < 500 ? 1 : 2, m < 500 ? outage : ""
  printf "], \"jobs\": ["
  for (j = 0; j < 10000; j++)
    printf "%s{\"name\": \"j%d\", \"cpu\": 1, \"memory\": 2, \"on\": \"m%d\", \"pinned\": true}\n", j ? "," : "", j, j % 1000
  for (j = 0; j < 5000; j++)
    printf ",{\"name\": \"new%d\", \"cpu\": 1, \"memory\": 2, \"arrives\": \"605s\"}\n", j
  print "]}"
}' > retry.json

timeout 120 "$PROGRAM" retry.json --retry-after 2m --final --log --loss 0 --duplicates 0 --delay 1ms > out ||
  { echo "it failed, or took over 120 s"; exit 1; }

expect_count() {
  [ "$2" -eq "$1" ] || { echo "expected $1 $3, but got $2"; exit 1; }
}

grep ' runs ' out | grep -o 'new[0-9]*' > running
expect_count 500 "$(grep -c ' is tried again: ' out)" retries
expect_count 5500 "$(grep -c ' is placed on ' out)" placements
expect_count 5000 "$(wc -l < running)" 'copies at the end'
expect_count 5000 "$(sort -u running | wc -l)" 'different jobs at the end'
