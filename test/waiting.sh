#!/bin/sh
# Simulates 2,000 jobs of uneven sizes that wait beside 1,000 machines, with other reasons than
# idle.sh's for renting none. However that comes about, waiting should cost next to nothing.
set -eu

expect_quick() {
  python3 - "$1" > waiting.json <<'END'
import json, random, sys
kind, r = sys.argv[1], random.Random(1)
web = dict(group="web", apart_from=["web"])
machines = [dict(name=f"m{i}", price=1, cpu=1000, memory=1000) for i in range(700)]
jobs = [dict(name=f"web{i}", on=f"m{i}", cpu=1, memory=1, **web) for i in range(700)]
new = [dict(name=f"new{i}", arrives="5m", cpu=r.randint(100, 900), memory=r.randint(100, 900), **web)
       for i in range(2000)]

if kind == "lopsided":  # Each released machine has enough of one thing, but not of the other.
    spares = [dict(cpu=1000 + i if i % 2 else 9, memory=9 if i % 2 else 1000 + i) for i in range(300)]
elif kind == "late":  # None would be ready in time.
    spares = [dict(cpu=1000, memory=1000, startup="9h")] * 300
    for i, job in enumerate(new): job["ends"] = f"{8 * 3600 + i}s"
else:  # Behind the others, small jobs rent machines and let them go all night.
    spares = [dict(cpu=9, memory=9, labels=["gpu"])] * 300
    new += [dict(name=f"train{i}", cpu=9, memory=9, needs=["gpu"], arrives=f"{10 + 2 * i}m", ends=f"{15 + 2 * i}m")
            for i in range(110)]

machines += [dict(name=f"spare{i}", price=2, startup="3m") | spare for i, spare in enumerate(spares)]
print(json.dumps(dict(machines=machines, jobs=jobs + new)))
END

  (ulimit -t 25; "$PROGRAM" waiting.json --for 4h --final > out) || { echo "$1: it failed, or took over 25 s of CPU"; exit 1; }
  waiting=$(grep '^Never ran: ' out | tr , '\n' | wc -l)
  [ "$waiting" = 2000 ] || { echo "$1: expected 2000 jobs never to run, but got $waiting"; exit 1; }
}

expect_quick lopsided
expect_quick late
expect_quick busy
