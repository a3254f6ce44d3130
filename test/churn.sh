#!/bin/sh
# Simulates busy clusters of other shapes than dense.sh's, whose jobs end all the time. Planning
# mustn't get slow in any of them. The hour that's simulated has 120 ends.
set -eu

# The arguments are the number of machines, the jobs on each, and a list of quirks.
expect_quick() {
  python3 - "$@" > churn.json <<'END'
import json, random, sys
machine_count, job_count, quirks = int(sys.argv[1]), int(sys.argv[2]), sys.argv[3:]
r = random.Random(machine_count)
machines, jobs = [], []

def add_job(**place):
    name = f"service-{len(jobs)}"
    jobs.append(dict(name=name, cpu=r.randint(36, 324), memory=4 * r.randint(36, 324), **place))

for m in range(machine_count):
    count = job_count * (m % 3 + 1) // 2 if "sizes" in quirks else job_count
    machines.append(dict(name=f"m{m}", price=count / 100, cpu=320 * count, memory=1280 * count))
    for slot in range(count):
        add_job(on=f"m{m}")
        if "replicas" in quirks:
            group = f"replicas-{m // 3}-{slot}"
            jobs[-1].update(group=group, **dict(apart_from=[group]) if slot % 2 else {})

for job in r.sample(jobs, 120): job["ends"] = f"{r.randint(60, 3600)}s"
if "arrivals" in quirks:
    for _ in range(60): add_job(arrives=f"{r.randint(60, 3600)}s")
print(json.dumps(dict(machines=machines, jobs=jobs)))
END

  (ulimit -t 30; "$PROGRAM" churn.json --for 1h --delay 200ms > out) ||
    { echo "$*: it failed, or took over 30 s of CPU"; exit 1; }
}

expect_quick 60 250
expect_quick 100 100 replicas
expect_quick 100 100 sizes arrivals
