# Reviews

## 2027-01-07, of 3f0db2f (after `--retry-after`)
One bug, which is about speed. No wrong answer, lost job or panic was found.

### What was tried
- 28,678 random clusters of 2 to 9 machines, through the built program, with up to 80% loss, delays
  up to 2 m, and repeated outages that begin near an arrival or end near a retry. 12,183 had a retry.
  Each was cut short at three times, and checked for room, restrictions, lost jobs and the money. On
  the usable networks, the end was also checked for jobs that ran twice or waited needlessly, and for
  machines that were kept for no reason.
- An eighth of those ran without `--retry-after`, and printed just what the version before it did.
- Empty, cut-short and odd scenarios, the largest sizes and prices, the edges of each option, and a
  full disk.
- Nights of 1,000 machines with 70% loss, with a third cut off for good, with uneven sizes, and with
  backlogs, and 5,000 jobs on 10 machines. All took under 20 s, except those below.

### Bug: a night takes minutes when jobs are waiting and any machine could be rented again
Here 1,000 machines each run a replica of `web`, and 1,000 more replicas arrive with nowhere to go.
One more machine, `tiny`, is too small for any job. It's released at once and never rented again.

    python3 - > replicas.json <<'EOF'
    import json
    machines = [dict(name=f"m{i}", price=1, cpu=20, memory=40) for i in range(1000)]
    machines += [dict(name="tiny", price=1, cpu=1, memory=1, startup="3m")]
    size, web = dict(cpu=1, memory=2), dict(group="web", apart_from=["web"])
    jobs = [dict(name=f"j{i}", on=f"m{i % 1000}", **size) for i in range(9000)]
    jobs += [dict(name=f"web{i}", on=f"m{i}", **size, **web) for i in range(1000)]
    jobs += [dict(name=f"new{i}", arrives="10m", **size, **web) for i in range(1000)]
    print(json.dumps(dict(machines=machines, jobs=jobs)))
    EOF
    time tmp/main replicas.json

- **Right:** seconds. README.md gives about half a minute for 1,000 machines and 11,000 jobs, as
  here. No job ends, and nothing changes after 0:10:00. Without `tiny`'s `startup`, it takes 6 s.
- **Seen:** 174 s, for the same output byte for byte.

It also happens with no rule to stay apart. Fill the even machines with ten jobs of 1 CPU and 4
memory, and the odd ones with ten of 2 CPU and 2 memory. Let 5,000 jobs of 2 CPU and 2 memory arrive,
one every 5 s. That takes 63 s, and 9 s without `tiny`'s `startup`, again with the same output.

### For the owner to decide
The first three were seen with `--retry-after 2m --loss 0 --duplicates 0 --delay 1ms`. Machines have
4 CPUs, and `cheap` has a pinned job of 1 CPU and is cut off for good.
1. **Should a job that's tried again keep its turn for room, as it does for renting?** Today it goes
   behind later jobs. `web` (3 CPUs, needs `ssd`) is sent to `cheap` as that's cut off at 10m. `late`
   (3 CPUs) arrives at 11m30s and rents `fast`, the only other machine with `ssd`, which starts up in
   3m. At 12m `web` counts on `fast`, being older, so `plain` is rented for `late`. But `late` is then
   placed on `fast`, `plain` is released unused, and **`web` never runs.** With `--retry-after 60s`,
   both run. `late` also goes first when a job's end frees the room.
2. **A machine may be released just before the retry that needs it** (open in NOTES.md). `web` is
   sent to `cheap` at 10m, and the last job on `dear`, which has no `startup`, ends at 10m20s. `dear`
   is released at 0:11:01, and `web`, tried again at 0:12:00, never runs. With 60s, it does.
3. **A pinned job can run twice all night** (open in NOTES.md). `web` arrives at 605s, and `cheap` is
   cut off 2 ms later. `dear` is rented and paid for, to run a second copy.
4. **The search often gives up on a tight fit,** as README.md allows. With 20 jobs of 10 to 99 CPUs
   that exactly fill five free machines, a $5 machine was kept in 36 of 40 tries. The report said so.
5. **"Longest wait" leaves out the jobs that never ran.** In 1 it's "0:03:03, for late", though `web`
   had waited nearly eight hours. `web` is listed under "Jobs that never ran".
