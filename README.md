# shrink

Half-empty rented machines cost money all night. This command simulates an autoscaler that moves
their jobs elsewhere and releases them, and that rents them again when new jobs have nowhere to run.
Its messages cross a network that loses, repeats, delays and reorders them.

You describe a cluster in a file, which is called a scenario. The command reports the money that was
saved, and the job that keeps each remaining machine alive. It touches no real machine.

## A first run
This is examples/small.json. The job `db` must never move, the two `web` jobs must stay apart, and
`backup` turns up two hours into the night.

```json
{
  "machines": [
    {"name": "base", "price": 0.10, "cpu": 4, "memory": 16},
    {"name": "edge", "price": 0.20, "cpu": 2, "memory": 8},
    {"name": "spare", "price": 0.80, "cpu": 8, "memory": 32, "startup": "3m"}
  ],
  "jobs": [
    {"name": "db", "cpu": 2, "memory": 8, "on": "base", "pinned": true},
    {"name": "web-1", "cpu": 1, "memory": 2, "on": "base", "group": "web", "apart_from": ["web"]},
    {"name": "web-2", "cpu": 2, "memory": 2, "on": "edge", "group": "web", "apart_from": ["web"]},
    {"name": "mail", "cpu": 1, "memory": 2, "on": "spare"},
    {"name": "backup", "cpu": 8, "memory": 8, "arrives": "2h", "ends": "3h"}
  ]
}
```

Build the command with `stet build`, and then simulate eight hours:

```
$ tmp/main examples/small.json
Released 1 of 3 machines, and saved $5.59 in 8:00:00.
The cluster cost $1.10 an hour, and now costs $0.30.

Released:
  spare  $0.80/h  at 3:00:17

Rented again:
  spare  $0.80/h  at 2:00:01 for backup

Still rented:
  base  $0.10/h  db is pinned
  edge  $0.20/h  web-2 can't move: base runs web-1, and they must stay apart

Drains: 2 begun, 0 backed out. Jobs moved: 1.
Messages: 56940 sent, 5776 lost, 2584 duplicated.
Longest wait: 0:03:06, for backup.
```

To see how that came about, add `--log`, which first prints every event. Emptying a machine is
called draining it. To compare runs, add `--final`, which replaces the report with where things
ended up, in the scenario's order. It also lists any jobs that never ran.

```
$ tmp/main examples/small.json --log --final
0:00:06  draining spare: mail to base
0:00:09  mail moves to base
0:00:11  spare is released
2:00:00  backup arrives
2:00:01  spare is rented again for backup
2:03:01  spare is ready
2:03:06  backup is placed on spare
3:00:16  draining spare: it's empty
3:00:17  spare is released

base runs db, web-1, mail
edge runs web-2
spare is released
Rented again: 1
```

The saving counts only the time that machines were unrented. The report's first line and "Released"
cover the machines that are unrented at the end. If any machine was rented again, the report ends
with the longest that a new job waited, which counts only the jobs that ran.

examples/night.json is a larger scenario. With `--log --for 2m`, it shows a new job taking the room
that two drains counted on.

## Options
The command reads the scenario from standard input if you name no file.

| Option | What it sets | Default |
|-|-|-|
| `--for TIME` | How much time to simulate | `8h` |
| `--loss N` | The percentage of messages that are lost | 10 |
| `--duplicates N` | The percentage of messages that arrive twice | 5 |
| `--delay TIME` | The longest that a message takes | `1s` |
| `--seed N` | Which messages go wrong. The same seed gives the same run | 1 |
| `--retry-after TIME` | How long a new job waits for a machine that doesn't answer. It must be 60 s or more | Forever |

It exits with 1 for a mistake in the scenario, 2 for a wrong option or a file that can't be read,
and 3 if the output couldn't be written.

## The scenario
A scenario is JSON, with a list of `machines` and a list of `jobs`. Sizes are whole numbers in any
unit. Times count from the start of the run, as in `"90s"` or `"2h30m"`.

| A machine has | |
|-|-|
| `name`, `cpu`, `memory` | Required |
| `price` | Required. Dollars an hour, to four places |
| `labels` | What it offers, such as `["ssd"]` |
| `outages` | When no message reaches or leaves it, as in `[{"from": "1h", "until": "2h"}]`. Without `until`, that's for good. They apply only while it's rented, start-up included |
| `startup` | How long it takes to be ready when it's rented again, such as `"3m"` or `"0s"`. Without this, a release is final |

| A job has | |
|-|-|
| `name`, `cpu`, `memory` | Required |
| `on` or `arrives` | The machine that it starts on, or when it turns up as new demand. With neither, it arrives at once |
| `ends` | When it exits, if it does, whether it has waited, run or moved until then |
| `needs` | The labels that its machine must have |
| `group` | A name that several jobs can share |
| `apart_from` | The jobs and groups that it won't share a machine with. Name its own group to spread replicas |
| `pinned` | `true` if it must never move |

## What happens in a run
**Machines are drained and released** when their jobs fit elsewhere. Any machine may go, even the
last one, unless it costs nothing. Only the jobs of those machines are moved, and others aren't
shuffled to make room. Moves are free. Billing stops at the moment of release, with no minimum
period, and resumes when the provider accepts a request to rent the machine again.

**A new job goes to the cheapest machine that has room.** If none has, the job waits its turn, and
any drain that's in its way backs out. If it has no machine to count on, it rents the cheapest
released one that it fits and that has a `startup`.

**A job that's sent to a machine just as that's cut off waits for it,** however long that takes,
since it may be running there. With `--retry-after 2m`, it's tried again once its order has gone
unanswered for two minutes, and the log says `web is tried again: cheap isn't answering`. It's then
like any other new job, pinned or not, and it's tried as often as needed. If only the answer was
lost, **the job runs twice until the silent machine is back,** and then the earlier copy is stopped.
Room is kept for the next try meanwhile, so savings may come later.

NOTES.md has the finer rules.

## Limits
- The planner is greedy, so it may miss the cheapest cluster.
- A search for places gives up after taking back 2,000 choices, and the report says so. That can
  happen even where plenty of room is free.
- No drain begins until the last plan's are over, so an empty machine may stay billed that long.
- A machine that never answers after its start-up stays billed, since it can't confirm that it's
  empty.
- The scheduler takes the cheapest ready machine, so one job may take the room that was rented for
  another, which then rents again or waits.

A night of 1,000 machines and 11,000 jobs takes about half a minute to simulate, and one of 100
machines and 10,000 jobs, 500 of which end, takes about as long. With 25,000 jobs and thousands of
them ending, it takes minutes, since each change calls for a new plan. Renting 500 machines for a
burst of 5,000 jobs adds a few seconds, and so do thousands of jobs that wait all night.

## How the code fits together
src/simulation.stet runs four kinds of node, which know each other only through the messages in
src/messages.stet.
- **Each machine** (src/machine.stet) has the last word on what it runs and reserves.
- **The scheduler** (src/scheduler.stet) places new jobs without asking the autoscaler. It keeps a
  record of each machine (src/hosts.stet) and each new job (src/newcomers.stet), and gives out room
  in order of first arrival (src/turns.stet). To try a job again, it withdraws the old order and
  numbers the new try.
- **The autoscaler** (src/autoscaler.stet) plans which machines can go together (src/planner.stet),
  and drains them side by side. A drain (src/drain.stet) closes its machine, reserves a place for
  every job, and starts each job there before it stops the old copy. Plans and drains both leave
  room for the jobs that may yet be tried again (src/standby.stet). The autoscaler also stops a
  job's earlier tries (src/tries.stet), and rents machines for waiting jobs (src/growing.stet, which
  chooses them by src/renting.stet).
- **The provider** (src/provider.stet) takes a machine back, or rents it out again, when the
  autoscaler says so. A machine's rentals are numbered, and each message says which it belongs to.

## Running the checks
```
stet test                        # runs the tests, with few random cases
stet prove --thorough            # proves the claims
stet test --thorough --scripts   # runs the tests in full, and then the scripts in test/
```

The last two must pass before a change lands, and take a few minutes. The scripts need `python3`,
version 3.9 or later, which writes their large nights (test/nights.py). Their time limits are for
the optimized program, so some fail without `--thorough`.

A module's own tests are beside it. The tests of the rules in NOTES.md are in src/rules/, where each
file names its rule. They compare the program with src/model.tests, src/witness.tests,
src/audit.tests and src/reasons.tests, which are written apart from it on purpose.

## What is proved, and what is only tested
The proofs are about one part at a time. They show that no machine is overbooked, that no placement
breaks a restriction, and that a release needs the machine's word that it's empty and closed. That
the parts add up is only tested, and so are the promises that no job is lost or left running twice,
that jobs keep their turns, and that the report is true.

**Proved of a machine,** for any orders:
- Its running jobs and reservations together never exceed its CPU or its memory, so two drains
  can't hold the same room.
- No job runs or is reserved on it if it lacks the job's labels, or beside a job that it must stay
  apart from, whichever of the two asked for that.
- It refuses an order only when it has to: it's closed, the job doesn't fit, a job to reserve for
  is pinned, or a job to start has no reservation. A refused order changes no job or reservation.
- Withdrawing an order to run a job changes no job. The answer says whether the machine had
  already taken it.
- An accepted order does what it says: a reservation holds the room, a start runs the job, a stop
  ends it, and closing and reopening take effect. It does nothing else, except that a new job may
  take reserved room when it doesn't fit otherwise. Which reservations it then takes is only tested.
- A running job leaves it only by a stop for that job, or when the job's time is up.
- An order that reaches it twice, or after a later one from the same sender, changes nothing, and a
  repeated answer accepts or refuses as the first did.
- It confirms that it may be released exactly when it's empty and closed, and the scheduler has
  shown that it heard about the last job that the machine took from it. A release can't be sent
  without that confirmation. A closed machine gains no job, and stays closed until told to reopen.

**Proved of a drain,** for any replies:
- It stops a job only when another machine says that it has started that job.
- If it's waiting for that answer, it stops the old copy when the answer comes, even after backing
  out. That other replies never make it give up waiting is only tested.
- Backing out orders the machine reopened and every reservation given back.
- It releases only on its own machine's confirmation, and then gives no more orders.

**Proved of a plan,** for a cluster of any size, as the autoscaler last heard of it:
- Its drains never count on the same spare room. Each machine can take all the jobs that are sent
  to it at once and keep its own, with every label and every rule to stay apart honored.
- Each drain empties a different machine that costs money, and has a move for each of its jobs. No
  pinned job moves, and no job is sent to a machine that the plan empties.
- A plan with no drains would meet all that. That the planner finds drains is only tested.

**Proved of the search for places,** which both the planner and the report use:
- It reserves one place for each job, on the machines that it was offered, or else changes nothing.
- The job that it blames is one that it was asked to place. If it calls that job pinned, or says
  that it fits on none of those machines, that's so. If it says that the job fits, but not along
  with others, it's only proved that the job fits alone.

**Proved of the provider,** for any requests:
- It releases a machine exactly when the confirmation is from the rental that's still going.
- It rents a machine exactly when that's released, has a start-up time, and the request is for its
  next rental. So one request never rents it twice.
- The unpaid time that it records runs from the release to the moment that it accepts, and the
  machine is due one start-up time later. Turning those records into the saving is only tested.

**Proved of choosing a machine for a waiting job,** among the machines that the job is shown:
- The job rents nothing if it can count on a machine that's rented or asked for. It's left with no
  machine only if none will do.
- The machine has room for it beside the jobs that chose earlier, honors every restriction, and is
  ready before the job ends.
- What it rents is the cheapest that will do, the first listed on a tie, and is taken off the offer.
- A waiting job is passed over as hopeless exactly when none of those machines will do, though
  that's remembered from one time to the next.
- Which jobs choose, in what order, and which machines they're shown are only tested.

**Proved of trying a job again:**
- Withdrawing a job's order takes back that order, and leaves the machine's other orders alone.
- A copy of a job is picked to be stopped exactly when a later try is known to have started, so the
  latest try is never picked. Finding the copies, learning which tries have started, and sending the
  stops are only tested.
- If a destination passes the check that lets a drain go on, none of its reservations keeps out a
  job that may yet be tried again, unless that very job is moving there. Which jobs and destinations
  are checked, and that plans leave room, are only tested.

**Also proved:**
- The autoscaler and the scheduler ignore a reply, or word of a release, from another rental of a
  machine. That an earlier rental's orders never reach the machine is only tested.
- An older list of waiting jobs never replaces a newer one.
- A machine's reply is ignored if its order has been counted as answered, so old news doesn't
  replace new. Keeping that count is only tested.
- Adding up prices and times into the money saved is exact, and rounds down to a cent.

Most of these hold of calls that return. That none of them panics or runs forever is only tested.

**Checked at run time:**
- Every release checks that the machine is still empty and closed at that moment.
- Every plan checks that its machines hold no reservations, and that no machine or job is listed
  twice.

**Only tested:**
- The parts add up. Random clusters of two to five machines run on networks from perfect to
  dead, with new jobs, jobs that end, free machines, and outages that may last for good. After each
  step, a separate model checks capacity and restrictions, and that no job was lost. At the end,
  the machines that can be reached may have no job running twice, and nothing closed or reserved.
- New jobs come first. Random clusters get a burst of them, and no move or release may take the
  room of one that was already waiting. With `--retry-after`, that includes a job that was sent into
  an outage, which has to keep every machine that it fits, even from a drain in mid-course.
- Waiting jobs keep their turn. The scheduler runs against random machines that refuse orders,
  are cut off or become ready, and no job may get room that an earlier one is waiting for. It also
  runs on networks from perfect to dead, while jobs are stopped and moved in behind its back, and no
  job may take a place that a waiting one has had since it arrived. With real drains and retries,
  and in the first minute, that's tested by example.
- A job waits for the cheaper machines' first answers. That's watched on any network, and on a
  perfect one the time and place of its start are compared with a plain model.
- The cluster grows when it should. Random clusters with start-up times get the same checks,
  and at the end no job may be waiting that could rent a machine, unless it was sent into an outage.
  A burst's rentals are compared with a plain model, and old rentals' messages are delivered again.
- `--retry-after` works. Random clusters get the same checks, with outages that begin just
  before or after a job starts. At the end, no job may be waiting that a machine could take or be
  rented for, even if it was sent into an outage. Until an order is slow to be answered, or if every
  job ends before its retry, a run must have the log and message counts of one without the option.
  When a job is tried again is tested by example.
- No other machine could go too, and jobs that are said not to fit together really don't.
  These are compared with trying every way, on small clusters.
- The report is true. Random runs are cut short at many moments, and compared with an
  onlooker's account of the real machines: the money, the times of release and rental, the reason
  for keeping each machine, the jobs that never ran and why, the longest wait, and the log's
  placements, moves, releases and rentals. The log's reasons for backing out are what the autoscaler
  believed, and are tested by example, as is `--final`.
- Examples show which machines the autoscaler gives the planner, when it backs a drain out, where
  the scheduler puts a new job, and how the scenario is read.
- Scripts in test/ time nights of up to 1,000 machines, with jobs that end, wait or are held.
