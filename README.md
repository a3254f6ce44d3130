# shrink

Simulates an autoscaler that empties a cluster's spare machines and releases them, over a network
that loses, repeats, delays and reorders messages. It rents machines again when new jobs have
nowhere to run. It reports the money saved, and the job that keeps each remaining machine alive.

    stet build
    tmp/main examples/night.json
    tmp/main examples/night.json --log --for 2m
    tmp/main examples/night.json --loss 50 --duplicates 50 --delay 5s --seed 7

The first run prints this. The second shows a new job taking the room that two drains counted on.

    Released 4 of 7 machines, and saved $24.67 in 8:00:00.
    The cluster cost $5.60 an hour, and now costs $1.50.

    Released:
      medium-2  $0.40/h  at 0:00:16
      large-2   $0.80/h  at 0:00:25
      medium-1  $0.40/h  at 1:30:31
      gpu       $2.50/h  at 3:00:14

    Still rented:
      large-1  $0.80/h  search can't move: small-1 has too little room; store has too little room
      small-1  $0.20/h  web-2 can't move: large-1 runs web-1, and they must stay apart; store runs web-3, and they must stay apart
      store    $0.50/h  postgres is pinned

    Drains: 6 begun, 2 backed out. Jobs moved: 7.
    Messages: 72196 sent, 10756 lost, 3313 duplicated.

If machines were rented again, a section "Rented again" says when and for which job, and the report
ends with the longest that a new job waited, which counts only jobs that ran. The saving counts only
the time that machines were unrented, and the first line and "Released" cover those that are
unrented at the end.

To compare runs, `--final` prints only where things ended up, in the scenario's order:

    base runs db, web
    big is released
    small is starting up
    spare runs no job
    Rented again: 1
    Never ran: mail

A new job goes to the cheapest machine that has room. In the first 60 s of the run, it waits until
every cheaper machine that's still rented has answered, unless it ends by then. No machine that it
would fit on is released meanwhile.

A waiting job keeps its turn. If it would fit on a machine by the time that a later job arrives, the
later one doesn't take that place, however the room came free. To be sure of that, the later job is
held until its machine has answered afresh, which usually takes a second or two. If that machine is
cut off, it takes a minute, and the jobs behind it may be held too. It can still use room that no
earlier job can, or that's left beside them. Room that's been given to a job isn't taken back, even
for an earlier one that's then refused elsewhere. And a job that ends in the first minute may use a
dearer machine that an earlier one can't take yet.

A new job that's sent to a machine just as that's cut off waits for it, however long that takes. To
limit the wait, give `--retry-after` a time of 60 s or more, as in `--retry-after 2m`. If the order
is still unanswered that long after it was first sent, the log says
`web is tried again: cheap isn't answering`. The job is then like any other new one, pinned or not:
it goes to the cheapest machine that answers and has room, or waits, cancels a drain or rents a
machine. It's tried as often as needed, and keeps its first arrival time. If only the answer was
lost, **the job runs twice until the silent machine is back,** and then the earlier copy is stopped.
Until the order is answered or the job is tried again, no machine that it would fit on is released,
and drains leave room for it there, so savings may come later. That begins within seconds of the
order. The room is kept only against savings: **a later job may take the room that's kept for a next
try.** Nothing is kept for a job that will have ended by its retry.

`--help` lists the options. The same seed gives the same run. It exits with 1 for a mistake in the
scenario, 2 for a wrong option or a file that can't be read, and 3 if the output couldn't be
written.

## The scenario
It's JSON, with a list of `machines` and a list of `jobs`. Sizes are whole numbers in any unit.
Times count from the start of the run, as in `"90s"` or `"2h30m"`.

| A machine has | |
|-|-|
| `name`, `cpu`, `memory` | Required |
| `price` | Required. Dollars an hour, to four places |
| `labels` | What it offers, such as `["ssd"]` |
| `outages` | When no message reaches or leaves it, as in `[{"from": "1h", "until": "2h"}]`. Without `until`, that's for good. They apply whenever it's rented |
| `startup` | How long it takes to be ready when it's rented again, such as `"3m"` or `"0s"`. Without this, a release is final |

| A job has | |
|-|-|
| `name`, `cpu`, `memory` | Required |
| `on` or `arrives` | The machine that it starts on, or when it turns up as new demand. With neither, it arrives at once |
| `ends` | When it exits, if it does |
| `needs` | The labels that its machine must have |
| `group` | A name that several jobs can share |
| `apart_from` | The jobs and groups that it won't share a machine with. Name its own group to spread replicas |
| `pinned` | `true` if it must never move |

## How it works
The nodes know each other only through messages.
- **Each machine** (src/machine.stet) has the last word on what it runs and reserves.
- **The scheduler** (src/scheduler.stet) places new jobs in order of first arrival, without asking
  the autoscaler. To try a job again, it withdraws the old order and numbers the new try. If several
  tries start, the autoscaler stops all but the latest (src/tries.stet), so one node gives every
  stop.
- **The autoscaler** (src/autoscaler.stet) plans which machines can go together (src/planner.stet),
  and drains them side by side. A drain (src/drain.stet) closes its machine, reserves a place for
  every job, and starts each job there before it stops the old copy. Before its first move and
  before the release, it waits for any new jobs that are still on their way. It backs out if it
  loses a place, a waiting job needs the room, or a machine stops answering. Plans and drains both
  leave room for the jobs that may yet be tried again (src/standby.stet).
- **The autoscaler also rents** (src/growing.stet). It takes the waiting jobs in order of arrival.
  Each counts on a machine that's rented or asked for, if one has room, and otherwise gets the
  cheapest released machine that it fits (src/renting.stet). It tells the scheduler of each rental.
- **The provider** (src/provider.stet) takes a machine back, or rents it out again, when the
  autoscaler says so. A machine's rentals are numbered, and each message says which it belongs to.

Shrinking has three limits:
- The planner is greedy, so it may miss the cheapest cluster.
- A search for places that takes too long gives up, and the report says so. That can happen even
  where plenty of room is free.
- No drain begins until the last plan's are over, so an empty machine may stay billed that long.

Renting has two:
- A machine that never answers after its start-up stays billed, since it can't confirm that it's
  empty.
- The scheduler takes the cheapest ready machine, so one job may take the room that was rented for
  another, which then rents again or waits.

NOTES.md has the finer rules.

A night of 1,000 machines and 11,000 jobs takes about half a minute to simulate, and one of 100
machines and 10,000 jobs, 500 of which end, takes less. With 25,000 jobs and thousands of them
ending, it takes minutes, since each change calls for a new plan. Renting 500 machines for a burst
of 5,000 jobs adds a few seconds, and so do thousands of jobs that wait all night.

## How sure it is
The proofs are about one part at a time. That the parts add up is only tested, and so is the promise
that no job is lost or left running twice.

**Proved of a machine,** for any orders:
- Its running jobs and reservations together never exceed its CPU or its memory, so two drains
  can't hold the same room.
- No job runs or is reserved on it if it lacks the job's labels, or beside a job that it must stay
  apart from, whichever of the two asked for that.
- It refuses an order only when it has to: it's closed, the job doesn't fit, a job to reserve for
  is pinned, or a job to start has no reservation. A refused order changes no job or reservation.
- Withdrawing an order to run a job changes no job. The answer says whether the machine had
  already taken it.
- An accepted order does what it says: a reservation holds the room, a start runs the job, a stop
  ends it, and closing and reopening take effect. It does nothing else, except that a new job may
  take reserved room when it doesn't fit otherwise. Which reservations it then takes is only tested.
- A running job leaves it only by a stop for that job, or when the job's time is up.
- An order that reaches it twice, or after a later one from the same sender, changes nothing, and a
  repeated answer accepts or refuses as the first did.
- It confirms that it may be released exactly when it's empty and closed, and the scheduler has
  shown that it heard about the last job that the machine took from it. A release can't be sent
  without that confirmation. A closed machine gains no job, and stays closed until told to reopen.

**Proved of a drain,** for any replies:
- It stops a job only when another machine says that it has started that job.
- If it's waiting for that answer, it stops the old copy when the answer comes, even after backing
  out. That other replies never make it give up waiting is only tested.
- Backing out orders the machine reopened and every reservation given back.
- It releases only on its own machine's confirmation, and then gives no more orders.

**Proved of a plan,** for a cluster of any size, as the autoscaler last heard of it:
- Its drains never count on the same spare room. Each machine can take all the jobs that are sent
  to it at once and keep its own, with every label and every rule to stay apart honored.
- Each drain empties a different machine that costs money, and has a move for each of its jobs. No
  pinned job moves, and no job is sent to a machine that the plan empties.
- A plan with no drains would meet all that. That the planner finds drains is only tested.

**Proved of the search for places,** which both the planner and the report use:
- It reserves one place for each job, on the machines that it was offered, or else changes nothing.
- The job that it blames is one that it was asked to place. If it calls that job pinned, or says
  that it fits on none of those machines, that's so. If it says that the job fits, but not along
  with others, it's only proved that the job fits alone.

**Proved of the provider,** for any requests:
- It releases a machine exactly when the confirmation is from the rental that's still going.
- It rents a machine exactly when that's released, has a start-up time, and the request is for its
  next rental. So one request never rents it twice.
- The unpaid time that it records runs from the release to the moment that it accepts, and the
  machine is due one start-up time later. Turning those records into the saving is only tested.

**Proved of choosing a machine for a waiting job,** among the machines that the job is shown:
- The job rents nothing if it can count on a machine that's rented or asked for. It's left with no
  machine only if none will do.
- The machine has room for it beside the jobs that chose earlier, honors every restriction, and is
  ready before the job ends.
- What it rents is the cheapest that will do, the first listed on a tie, and is taken off the offer.
- A waiting job is passed over as hopeless exactly when none of those machines will do, though
  that's remembered from one time to the next.
- Which jobs choose, in what order, and which machines they're shown are only tested.

**Proved of trying a job again:**
- Withdrawing a job's order takes back that order, and leaves the machine's other orders alone.
- A copy of a job is picked to be stopped exactly when a later try is known to have started, so the
  latest try is never picked. Finding the copies, learning which tries have started, and sending the
  stops are only tested.
- If a destination passes the check that lets a drain go on, none of its reservations keeps out a
  job that may yet be tried again, unless that very job is moving there. Which jobs and destinations
  are checked, and that plans leave room, are only tested.

**Also proved:**
- The autoscaler and the scheduler ignore a reply, or word of a release, from another rental of a
  machine. That an earlier rental's orders never reach the machine is only tested.
- An older list of waiting jobs never replaces a newer one.
- A machine's reply is ignored if its order has been counted as answered, so old news doesn't
  replace new. Keeping that count is only tested.
- Adding up prices and times into the money saved is exact, and rounds down to a cent.

Most of these hold of calls that return. That none of them panics or runs forever is only tested.

**Checked at run time:**
- On every release, that the machine is still empty and closed at that moment.
- On every plan, that its machines hold no reservations, and that no machine or job is listed twice.

**Only tested:**
- That the parts add up. Random clusters of two to five machines run on networks from perfect to
  dead, with new jobs, jobs that end, free machines, and outages that may last for good. After each
  step, a separate model checks capacity and restrictions, and that no job was lost. At the end,
  the machines that can be reached may have no job running twice, and nothing closed or reserved.
- That new jobs come first. Random clusters get a burst of them, and no move or release may take the
  room of one that was already waiting. With `--retry-after`, that includes a job that was sent into
  an outage, which has to keep every machine that it fits, even from a drain in mid-course.
- That waiting jobs keep their turn. The scheduler runs against random machines that refuse orders,
  are cut off or become ready, and no job may get room that an earlier one is waiting for. It also
  runs on networks from perfect to dead, while jobs are stopped and moved in behind its back, and no
  job may take a place that a waiting one has had since it arrived. With real drains and retries,
  and in the first minute, that's tested by example.
- That a job waits for the cheaper machines' first answers. That's watched on any network, and on a
  perfect one the time and place of its start are compared with a plain model.
- That the cluster grows when it should. Random clusters with start-up times get the same checks,
  and at the end no job may be waiting that could rent a machine, unless it was sent into an outage.
  A burst's rentals are compared with a plain model, and old rentals' messages are delivered again.
- That `--retry-after` works. Random clusters get the same checks, with outages that begin just
  before or after a job starts. At the end, no job may be waiting that a machine could take or be
  rented for, even if it was sent into an outage. Until an order is slow to be answered, or if every
  job ends before its retry, a run must have the log and message counts of one without the option.
  When a job is tried again is tested by example.
- That no other machine could go too, and that jobs which are said not to fit together really
  don't. These are compared with trying every way, on small clusters.
- That the report is true. Random runs are cut short at many moments, and compared with an
  onlooker's account of the real machines: the money, the times of release and rental, the reason
  for keeping each machine, the jobs that never ran and why, the longest wait, and the log's
  placements, moves, releases and rentals. The log's reasons for backing out are what the autoscaler
  believed, and are tested by example, as is `--final`.
- Which machines the autoscaler gives the planner, when it backs a drain out, where the scheduler
  puts a new job, and reading the scenario.
- Speed. Scripts in test/ time nights of up to 1,000 machines, with jobs that end, wait or are held.
