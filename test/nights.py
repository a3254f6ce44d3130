"""Prints a large scenario for the scripts in this folder: python3 nights.py NIGHT [ARGUMENT...]

Each night is named for the script that runs it, which says what it shows.
"""
import json
import random
import sys

WEB = dict(group="web", apart_from=["web"])


def machines(count=1000, **fields):
    return [dict(name=f"m{i}", price=1, cpu=20, memory=40) | fields for i in range(count)]


def residents(count, **fields):
    """Jobs that are dealt out in turn to 1,000 machines."""
    return [dict(name=f"j{i}", on=f"m{i % 1000}", **fields) for i in range(count)]


def burst(name, count, arrives, **fields):
    return [dict(name=f"{name}{i}", arrives=arrives, **fields) for i in range(count)]


def trickle(name, count, **fields):
    """Jobs that arrive one every 5 s."""
    return [dict(name=f"{name}{i}", arrives=f"{5 * i}s", **fields) for i in range(count)]


def uneven_size(rng):
    return dict(cpu=rng.randint(36, 324), memory=4 * rng.randint(36, 324))


def large():
    return machines(), residents(10000, cpu=1, memory=2)


def dense():
    rng = random.Random(1)
    jobs = [dict(name=f"j{i}", on=f"m{i % 100}", **uneven_size(rng)) for i in range(10000)]
    for job in rng.sample(jobs, 500):
        job["ends"] = f"{rng.randint(60, 28800)}s"
    return machines(100, cpu=32000, memory=128000), jobs


def churn(machine_count, jobs_each, *quirks):
    machine_count, jobs_each = int(machine_count), int(jobs_each)
    rng = random.Random(machine_count)
    hosts, jobs = [], []

    def add_job(**place):
        jobs.append(dict(name=f"service-{len(jobs)}", **uneven_size(rng), **place))

    for m in range(machine_count):
        count = jobs_each * (m % 3 + 1) // 2 if "sizes" in quirks else jobs_each
        hosts.append(dict(name=f"m{m}", price=count / 100, cpu=320 * count, memory=1280 * count))
        for slot in range(count):
            add_job(on=f"m{m}")
            if "replicas" in quirks:
                group = jobs[-1]["group"] = f"replicas-{m // 3}-{slot}"
                if slot % 2:
                    jobs[-1]["apart_from"] = [group]

    for job in rng.sample(jobs, 120):
        job["ends"] = f"{rng.randint(60, 3600)}s"
    if "arrivals" in quirks:
        for _ in range(60):
            add_job(arrives=f"{rng.randint(60, 3600)}s")
    return hosts, jobs


def regrow():
    jobs = residents(10000, cpu=1, memory=2)
    jobs += burst("burst", 5000, "20m", ends="40m", cpu=2, memory=2)
    jobs += trickle("gpu", 4000, cpu=2, memory=2, needs=["gpu"])
    return machines(startup="3m"), jobs


def retry():
    hosts = machines(price=2, outages=[])
    for host in hosts[:500]:
        host.update(price=1, outages=[{"from": "605002ms", "until": "7h"}])

    jobs = residents(10000, cpu=1, memory=2, pinned=True)
    return hosts, jobs + burst("new", 5000, "605s", cpu=1, memory=2)


def held(*needs):
    """The arguments are the labels that the large jobs need."""
    jobs = residents(9000, cpu=2, memory=2, pinned=True)
    jobs += burst("large", 5000, "2m", cpu=10, memory=2, needs=needs)
    for wave in range(25):
        minute = 10 + 9 * wave
        jobs += burst(f"small{wave}-", 1000, f"{minute}m", ends=f"{minute + 5}m", cpu=1, memory=1)
    return machines(), jobs


def waiting_no_spares():
    return machines(), residents(10000, cpu=2, memory=2) + trickle("new", 5000, cpu=2, memory=2)


def waiting_one_tiny_spare(kind, startup=None):
    tiny = dict(name="tiny", price=1, cpu=1, memory=1)
    if startup:
        tiny["startup"] = startup

    if kind == "replicas":  # There's room, but every machine already runs a replica.
        size = dict(cpu=1, memory=2)
        jobs = residents(9000, **size)
        jobs += [dict(name=f"web{i}", on=f"m{i}", **size, **WEB) for i in range(1000)]
        jobs += burst("new", 1000, "10m", **size, **WEB)
    elif kind == "trickle":  # Half of the machines have no memory left, and the rest have no CPU.
        jobs = residents(10000, cpu=1, memory=4)
        for job in jobs[1::2]:
            job.update(cpu=2, memory=2)
        jobs += trickle("new", 5000, cpu=2, memory=2)
    return machines() + [tiny], jobs


def waiting_many_spares(kind):
    rng = random.Random(1)
    running = [dict(name=f"web{i}", on=f"m{i}", cpu=1, memory=1, **WEB) for i in range(700)]
    new = burst("new", 2000, "5m", **WEB)
    for job in new:
        job.update(cpu=rng.randint(100, 900), memory=rng.randint(100, 900))

    if kind == "lopsided":  # Each spare has enough of one thing, but not of the other.
        sizes = [(1000 + i, 9) if i % 2 else (9, 1000 + i) for i in range(300)]
        spares = [dict(cpu=cpu, memory=memory) for cpu, memory in sizes]
    elif kind == "late":  # None would be ready in time.
        spares = [dict(cpu=1000, memory=1000, startup="9h")] * 300
        for i, job in enumerate(new):
            job["ends"] = f"{8 * 3600 + i}s"
    elif kind == "busy":  # Behind the others, small jobs rent spares and let them go all night.
        spares = [dict(cpu=9, memory=9, labels=["gpu"])] * 300
        for i in range(110):
            times = dict(arrives=f"{10 + 2 * i}m", ends=f"{15 + 2 * i}m")
            new.append(dict(name=f"train{i}", cpu=9, memory=9, needs=["gpu"], **times))

    hosts = machines(700, cpu=1000, memory=1000)
    hosts += [dict(name=f"spare{i}", price=2, startup="3m") | each for i, each in enumerate(spares)]
    return hosts, running + new


if __name__ == "__main__":
    hosts, jobs = globals()[sys.argv[1]](*sys.argv[2:])
    print(json.dumps(dict(machines=hosts, jobs=jobs)))
