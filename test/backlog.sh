#!/bin/sh
# Simulates a night in which 5,000 new jobs pile up, since 1,000 machines are too full for them.
set -eu

awk 'BEGIN {
  printf "{\"machines\": ["
  for (m = 0; m < 1000; m++)
    printf "%s{\"name\": \"m%d\", \"price\": 1, \"cpu\": 20, \"memory\": 40}\n", m ? "," : "", m
  printf "], \"jobs\": ["
  for (j = 0; j < 10000; j++)
    printf "%s{\"name\": \"j%d\", \"cpu\": 2, \"memory\": 2, \"on\": \"m%d\"}\n", j ? "," : "", j, j % 1000
  for (j = 0; j < 5000; j++)
    printf ",{\"name\": \"new%d\", \"cpu\": 2, \"memory\": 2, \"arrives\": \"%ds\"}\n", j, 5 * j
  print "]}"
}' > backlog.json

timeout 90 "$PROGRAM" backlog.json > out || { echo "it failed, or took over 90 s"; exit 1; }

waiting=$(grep -c "^  new.* has too little room (and 999 more like it)" out)
[ "$waiting" = 5000 ] || { echo "expected 5000 jobs to be waiting, but got $waiting"; exit 1; }
