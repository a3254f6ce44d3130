#!/bin/sh
# Simulates nights in which thousands of jobs wait among 1,000 machines, and can't rent the one that's
# been released. Whether that one has a startup should change neither the output nor the time.
set -eu

# The arguments are the kind of night, and any more fields of the machine that's released.
write_night() {
  python3 - "$@" > night.json <<'END'
import json, sys
kind, spare = sys.argv[1], json.loads(sys.argv[2])
machines = [dict(name=f"m{i}", price=1, cpu=20, memory=40) for i in range(1000)]
machines += [dict(name="tiny", price=1, cpu=1, memory=1) | spare]
if kind == "replicas":
    size, web = dict(cpu=1, memory=2), dict(group="web", apart_from=["web"])
    jobs = [dict(name=f"j{i}", on=f"m{i % 1000}", **size) for i in range(9000)]
    jobs += [dict(name=f"web{i}", on=f"m{i}", **size, **web) for i in range(1000)]
    jobs += [dict(name=f"new{i}", arrives="10m", **size, **web) for i in range(1000)]
else:
    jobs = [dict(name=f"j{i}", on=f"m{i % 1000}", cpu=1 + i % 2, memory=4 - 2 * (i % 2)) for i in range(10000)]
    jobs += [dict(name=f"new{i}", arrives=f"{5 * i}s", cpu=2, memory=2) for i in range(5000)]
print(json.dumps(dict(machines=machines, jobs=jobs)))
END
}

# Runs the night into this file, and prints the seconds of CPU that it took, rounded up.
time_night() {
  python3 - "$PROGRAM" "$1" <<'END'
import math, os, subprocess, sys
subprocess.run([sys.argv[1], "night.json"], stdout=open(sys.argv[2], "w"), check=True)
print(math.ceil(os.times().children_user))
END
}

for kind in replicas trickle; do
  write_night $kind '{}'
  limit=$((2 * $(time_night plain)))
  write_night $kind '{"startup": "3m"}'
  (ulimit -t $limit; "$PROGRAM" night.json > out) || { echo "$kind: it failed, or took over twice as long with a startup"; exit 1; }
  cmp plain out
done
