# Reviews

## 2027-01-07, of 3f0db2f (after `--retry-after`)
One bug, which is about speed. No wrong answer, lost job or panic was found.

### What was tried
- 28,678 random clusters of 2 to 9 machines, through the built program, with up to 80% loss, delays
  up to 2 m, and repeated outages that begin near an arrival or end near a retry. 12,183 had a retry.
  Each was cut short at three times, and checked for room, restrictions, lost jobs and the money. On
  the usable networks, the end was also checked for jobs that ran twice or waited needlessly, and for
  machines that were kept for no reason.
- An eighth of those ran without `--retry-after`, and printed just what the version before it did.
- Empty, cut-short and odd scenarios, the largest sizes and prices, the edges of each option, and a
  full disk.
- Nights of 1,000 machines with 70% loss, with a third cut off for good, with uneven sizes, and with
  backlogs, and 5,000 jobs on 10 machines. All took under 20 s, except those below.

### Bug: a night takes minutes when jobs are waiting and any machine could be rented again
Here 1,000 machines each run a replica of `web`, and 1,000 more replicas arrive with nowhere to go.
One more machine, `tiny`, is too small for any job. It's released at once and never rented again.

    python3 - > replicas.json <<'EOF'
    import json
    machines = [dict(name=f"m{i}", price=1, cpu=20, memory=40) for i in range(1000)]
    machines += [dict(name="tiny", price=1, cpu=1, memory=1, startup="3m")]
    size, web = dict(cpu=1, memory=2), dict(group="web", apart_from=["web"])
    jobs = [dict(name=f"j{i}", on=f"m{i % 1000}", **size) for i in range(9000)]
    jobs += [dict(name=f"web{i}", on=f"m{i}", **size, **web) for i in range(1000)]
    jobs += [dict(name=f"new{i}", arrives="10m", **size, **web) for i in range(1000)]
    print(json.dumps(dict(machines=machines, jobs=jobs)))
    EOF
    time tmp/main replicas.json

- **Right:** seconds. README.md gives about half a minute for 1,000 machines and 11,000 jobs, as
  here. No job ends, and nothing changes after 0:10:00. Without `tiny`'s `startup`, it takes 6 s.
- **Seen:** 174 s, for the same output byte for byte.

It also happens with no rule to stay apart. Fill the even machines with ten jobs of 1 CPU and 4
memory, and the odd ones with ten of 2 CPU and 2 memory. Let 5,000 jobs of 2 CPU and 2 memory arrive,
one every 5 s. That takes 63 s, and 9 s without `tiny`'s `startup`, again with the same output.

### For the owner to decide
The first three were seen with `--retry-after 2m --loss 0 --duplicates 0 --delay 1ms`. Machines have
4 CPUs, and `cheap` has a pinned job of 1 CPU and is cut off for good.
1. **Should a job that's tried again keep its turn for room, as it does for renting?** Today it goes
   behind later jobs. `web` (3 CPUs, needs `ssd`) is sent to `cheap` as that's cut off at 10m. `late`
   (3 CPUs) arrives at 11m30s and rents `fast`, the only other machine with `ssd`, which starts up in
   3m. At 12m `web` counts on `fast`, being older, so `plain` is rented for `late`. But `late` is then
   placed on `fast`, `plain` is released unused, and **`web` never runs.** With `--retry-after 60s`,
   both run. `late` also goes first when a job's end frees the room.
2. **A machine may be released just before the retry that needs it** (open in NOTES.md). `web` is
   sent to `cheap` at 10m, and the last job on `dear`, which has no `startup`, ends at 10m20s. `dear`
   is released at 0:11:01, and `web`, tried again at 0:12:00, never runs. With 60s, it does.
3. **A pinned job can run twice all night** (open in NOTES.md). `web` arrives at 605s, and `cheap` is
   cut off 2 ms later. `dear` is rented and paid for, to run a second copy.
4. **The search often gives up on a tight fit,** as README.md allows. With 20 jobs of 10 to 99 CPUs
   that exactly fill five free machines, a $5 machine was kept in 36 of 40 tries. The report said so.
5. **"Longest wait" leaves out the jobs that never ran.** In 1 it's "0:03:03, for late", though `web`
   had waited nearly eight hours. `web` is listed under "Jobs that never ran".

## 2027-01-07, of 1255dde (the same code, where the review above didn't look)
One more bug, again about speed. No wrong answer, lost job or panic was found.

### What was tried
- 12,562 random clusters of 10 to 40 machines, with up to 280 jobs, bursts, jobs that last seconds or
  have no size, and machines that are cut off again and again. 10,818 rented again, and 2,719 had a
  retry. Each was checked at a random moment for room, restrictions, lost jobs, and the clashes that
  the report names. Once it was quiet, it was also checked for second copies, needless waits, blamed
  jobs that could move, and drains or rentals that never settle.
- Nights of 20 to 1,000 machines with 10 to 250 jobs each, of uneven sizes, that end or arrive all
  night. A stream of short jobs aimed at a drain's destination. One drain of 2,000 jobs.
- Odd prices and times, repeated keys, a byte order mark, the same scenario twice, a link, a pipe, a
  folder, and the program piped into itself.

### Bug: a night of 100 machines takes six minutes when some of their jobs end
Here 100 machines, a little over half full, each run 100 jobs of uneven sizes. About one job ends each
minute. Unlike in the bug above, no job arrives or waits, and no machine has a `startup`.

    python3 - > dense.json <<'EOF'
    import json, random
    r = random.Random(1)
    machines = [dict(name=f"m{i}", price=1, cpu=32000, memory=128000) for i in range(100)]
    jobs = [dict(name=f"j{i}", on=f"m{i % 100}", cpu=r.randint(36, 324), memory=4 * r.randint(36, 324))
            for i in range(10000)]
    for job in r.sample(jobs, 500): job["ends"] = f"{r.randint(60, 28800)}s"
    print(json.dumps(dict(machines=machines, jobs=jobs)))
    EOF
    time tmp/main dense.json

- **Right:** seconds. README.md gives about half a minute for 1,000 machines and 11,000 jobs, and
  warns of minutes only at 25,000 jobs with thousands ending. This is smaller than both. With 1,000
  machines and jobs ten times as large, 500 of them ending, it takes 23 s.
- **Seen:** 364 s, to release 45 machines. With no `ends`, it takes 6 s and releases 41.

With 5,000 jobs twice as large, it takes over 100 s. It also took about six minutes with three sizes
of machine, and jobs that arrive as well as end.

### For the owner to decide
All were seen with the default options.
1. **Should a job that arrives at once wait to hear from the cheaper machines?** Today it takes the
   cheapest that has answered so far, as NOTES.md allows, and if it's pinned it stays. Take two empty
   machines, `gpu` at $2.50 and then `cheap` at $0.10, and one pinned job with neither `on` nor
   `arrives`. For 29 of the seeds from 1 to 100, such as 4, **the job runs on `gpu` all night and
   `cheap` is released,** which costs $20.00 where $0.80 would do. With no loss, it's still 18.
2. **The search gives up on a loose fit too,** and not just a tight one, as in 4 above. Four empty,
   free machines have 16,000 CPU and 64,000 memory each. A $5 machine runs 16 jobs of 2,000 CPU and
   1,000 + i memory, and 24 of 250 CPU and 6,000 + i memory, where i counts from 0. Dealing them out
   in turn fits, and **leaves over a third of the room free,** yet the machine is kept all night. The
   report says that the search gave up. Without the "+ i", it's released at 0:03:08.
3. **Should an empty machine have to wait for another machine's drain?** A $30 machine's only job
   needs its label, and ends at 30s. The machine is released at 0:00:48. But if a $0.20 machine with
   110 jobs is being drained meanwhile, it's released at 0:09:06, or at 0:43:25 with `--loss 50`.
   Neither README.md nor NOTES.md says that no drain begins until all of the last plan's are over.
