#!/bin/sh
# Simulates 5,000 large jobs that wait beside 1,000 machines, while waves of small ones come and go.
# Each small job is held for its machine's answer, unless the large ones need a label that no
# machine has. That should change neither which jobs run nor, by much, the time.
set -eu

# The argument is the list of labels that the large jobs need.
write_night() {
  python3 - "$1" > held.json <<'END'
import json, sys
machines = [dict(name=f"m{i}", price=1, cpu=20, memory=40) for i in range(1000)]
jobs = [dict(name=f"j{i}", on=f"m{i % 1000}", cpu=2, memory=2, pinned=True) for i in range(9000)]
jobs += [dict(name=f"large{i}", arrives="2m", cpu=10, memory=2, needs=json.loads(sys.argv[1])) for i in range(5000)]
jobs += [dict(name=f"small{wave}-{i}", arrives=f"{10 + 9 * wave}m", ends=f"{15 + 9 * wave}m", cpu=1, memory=1)
         for wave in range(25) for i in range(1000)]
print(json.dumps(dict(machines=machines, jobs=jobs)))
END
}

write_night '["gpu"]'
limit=$(python3 - "$PROGRAM" <<'END'
import math, os, subprocess, sys
subprocess.run([sys.argv[1], "held.json", "--for", "4h", "--final"], stdout=open("plain", "w"), check=True)
print(2 * math.ceil(os.times().children_user))
END
)

write_night '[]'
(ulimit -t "$limit"; "$PROGRAM" held.json --for 4h --final > out) ||
  { echo "it failed, or took over twice as long with jobs held"; exit 1; }
if grep -q small out; then echo "some small jobs never ran"; exit 1; fi
cmp plain out
