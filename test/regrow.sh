#!/bin/sh
# Simulates a night in which 1,000 half-full machines shrink to 500, a burst of 5,000 jobs needs all
# of them back for a while, and 4,000 jobs that fit nowhere pile up.
set -eu

awk 'BEGIN {
  printf "{\"machines\": ["
  for (m = 0; m < 1000; m++)
    printf "%s{\"name\": \"m%d\", \"price\": 1, \"cpu\": 20, \"memory\": 40, \"startup\": \"3m\"}\n", m ? "," : "", m
  printf "], \"jobs\": ["
  for (j = 0; j < 10000; j++)
    printf "%s{\"name\": \"j%d\", \"cpu\": 1, \"memory\": 2, \"on\": \"m%d\"}\n", j ? "," : "", j, j % 1000
  for (j = 0; j < 5000; j++)
    printf ",{\"name\": \"burst%d\", \"cpu\": 2, \"memory\": 2, \"arrives\": \"20m\", \"ends\": \"40m\"}\n", j
  for (j = 0; j < 4000; j++)
    printf ",{\"name\": \"gpu%d\", \"cpu\": 2, \"memory\": 2, \"needs\": [\"gpu\"], \"arrives\": \"%ds\"}\n", j, 5 * j
  print "]}"
}' > regrow.json

timeout 120 "$PROGRAM" regrow.json --final > out || { echo "it failed, or took over 120 s"; exit 1; }

grep -qx 'Rented again: 500' out || { echo "expected 500 rentals, but got: $(grep Rented out)"; exit 1; }
if grep -q burst out; then echo "some of the burst never ran"; exit 1; fi

released=$(grep -c 'is released$' out)
[ "$released" = 500 ] || { echo "expected 500 machines to go again, but got $released"; exit 1; }
