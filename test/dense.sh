#!/bin/sh
# Simulates a night in which 100 machines run 10,000 jobs of uneven sizes, and 500 of those end. Each
# end calls for a new plan, in which the search gives up on nearly every machine.
set -eu

python3 - > dense.json <<'END'
import json, random
r = random.Random(1)
machines = [dict(name=f"m{i}", price=1, cpu=32000, memory=128000) for i in range(100)]
jobs = [dict(name=f"j{i}", on=f"m{i % 100}", cpu=r.randint(36, 324), memory=4 * r.randint(36, 324))
        for i in range(10000)]
for job in r.sample(jobs, 500): job["ends"] = f"{r.randint(60, 28800)}s"
print(json.dumps(dict(machines=machines, jobs=jobs)))
END

# It should take half a minute at most. The rest is for a slow machine.
(ulimit -t 45; "$PROGRAM" dense.json > out) || { echo "it failed, or took over 45 s of CPU"; exit 1; }

cents=$(sed -n '1s/.* saved \$\([0-9]*\)\.\([0-9]*\) .*/\1\2/p' out)
[ "$cents" -ge 33384 ] || { echo "expected to save within 1% of \$337.21, but got: $(head -1 out)"; exit 1; }
