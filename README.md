# shrink

Simulates an autoscaler that empties a cluster's spare machines and releases them, over a network
that loses, repeats, delays and reorders messages. It reports the money saved, and the job that
keeps each remaining machine alive.

    stet build
    tmp/main examples/night.json
    tmp/main examples/night.json --log --for 2m
    tmp/main examples/night.json --loss 50 --duplicates 50 --delay 5s --seed 7

The first run prints this. The second shows a new job taking the room that two drains counted on.

    Released 4 of 7 machines, and saved $24.68 in 8:00:00.
    The cluster cost $5.60 an hour, and now costs $1.50.

    Released:
      medium-2  $0.40/h  at 0:00:17
      large-2   $0.80/h  at 0:00:24
      medium-1  $0.40/h  at 1:30:22
      gpu       $2.50/h  at 3:00:13

    Still rented:
      large-1  $0.80/h  search can't move: small-1 has too little room; store has too little room
      small-1  $0.20/h  web-2 can't move: large-1 runs web-1, and they must stay apart; store runs web-3, and they must stay apart
      store    $0.50/h  postgres is pinned

    Drains: 6 begun, 2 backed out. Jobs moved: 7.
    Messages: 72274 sent, 10764 lost, 3316 duplicated.

`--help` lists the options. The same seed gives the same run. It exits with 1 for a mistake in the
scenario, 2 for a wrong option or a file that can't be read, and 3 if the output couldn't be written.

## The scenario
It's JSON, with a list of `machines` and a list of `jobs`. Sizes are whole numbers in any unit.
Times count from the start of the run, as in `"90s"` or `"2h30m"`.

| A machine has | |
|-|-|
| `name`, `cpu`, `memory` | Required |
| `price` | Required. Dollars an hour, to four places |
| `labels` | What it offers, such as `["ssd"]` |
| `outages` | When no message reaches or leaves it, as in `[{"from": "1h", "until": "2h"}]`. Without `until`, that's for good |

| A job has | |
|-|-|
| `name`, `cpu`, `memory` | Required |
| `on` or `arrives` | The machine that it starts on, or when it turns up as new demand. With neither, it arrives at once |
| `ends` | When it exits, if it does |
| `needs` | The labels that its machine must have |
| `group` | A name that several jobs can share |
| `apart_from` | The jobs and groups that it won't share a machine with. Name its own group to spread replicas |
| `pinned` | `true` if it must never move |

## How it works
The nodes know each other only through messages.
- **Each machine** (src/machine.stet) has the last word on what it runs and reserves.
- **The scheduler** (src/scheduler.stet) places new jobs without asking the autoscaler.
- **The autoscaler** (src/autoscaler.stet) plans which machines can go together (src/planner.stet),
  and drains them side by side. A drain (src/drain.stet) closes its machine, reserves a place for
  every job, and starts each job there before it stops the old copy. It backs out if it loses a
  place, a waiting job needs the machine, or a machine stops answering.
- **The provider** (in src/simulation.stet) takes a machine back when the autoscaler says so.

The planner is greedy, so it may miss the cheapest cluster. A search for places that takes too long
gives up, and the report says so. Released machines aren't rented again. NOTES.md has the finer rules.

A night of 1,000 machines and 11,000 jobs takes about half a minute to simulate.

## How sure it is
**Proved,** for any orders and replies:
- A machine's running jobs and reservations together never exceed its CPU or its memory, so two
  drains can't hold the same room.
- No job runs or is reserved on a machine that lacks its labels, or beside a job that it must stay
  apart from, whichever of the two asked for that. A machine refuses to reserve for a pinned job.
- A release can only be sent with a status that says that the machine is empty and closed. A closed
  machine gains no job, and stays closed until it's told to reopen. A drain that has reached its
  release gives no more orders.
- An order takes a running job off a machine only if it's a stop for that job. A drain gives a stop
  only on another machine's word that it has started the job.
- An order that reaches a machine twice, or after a later one from the same sender, changes nothing.
- Backing out orders the machine reopened and every reservation given back.
- Adding up prices and times into the money saved is exact, and rounds down to a cent.

**Checked on every release,** at run time: the machine is still empty and closed at that moment.

**Only tested:**
- That those parts add up. Random clusters run through lost and repeated messages, outages and new
  jobs. After each step, a separate model checks capacity and restrictions, and that no job was lost.
  At the end, no job may be running twice, and nothing may be left closed or reserved.
- That a plan's moves all fit at once, that no other machine could go too, and that a blamed job
  can't move. These are compared with trying every way, on small clusters.
- Reading the scenario, the times of release that the savings come from, and the report's wording.
