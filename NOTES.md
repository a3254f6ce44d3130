# Notes

## Rules that must always hold
1. Two drains never count on the same spare capacity, and no machine is promised more than it has.
2. A machine is released only after it confirms, in that same rental, that it's empty and refuses
   new jobs.
3. Every move honors placement restrictions, including those of jobs already at the destination.
4. No job is lost, and none is left running twice, whatever happens to the messages.
5. New jobs come before savings. A drain that's in their way backs out, and leaves no machine closed
   and no room reserved. A job that may yet be tried again counts as a new job.
6. The report is true: the money was really saved, and the job that it blames really can't move,
   unless it says that the search gave up. Every moment rented is paid for, start-up included.
7. No late or repeated message from one rental of a machine affects another, and one request never
   rents it twice.
8. Once messages get through, no job waits with nothing to count on while a machine that it could
   rent stays released.
9. With `--retry-after`, no new job goes on waiting for a silent machine past that time, while
   another machine could take it or be rented for it.
10. Room goes out in order of arrival. No waiting job loses room to one that arrived after that room
    came free, whatever happens to the messages. This has a limit: a waiting job that's sent to a
    real place, and then loses it to a drain or an outage, may find that a later job has taken its
    other room.
11. In the first minute, no job that outlasts it takes a dearer machine just because a cheaper one
    hasn't answered yet.

## Other rules that a user would notice

### Time and silence
- Jobs arrive, and are tried again, on whole seconds. Nodes repeat an unanswered order every 2 s,
  and poll each machine 10 s after its last answer. The autoscaler plans drains at most every 10 s.
  It chooses rentals when the waiting jobs change, when a machine is released or given up on, and
  every 10 s.
- A machine is *silent* once it has left an order unanswered for 60 s. A drain that's waiting for it
  backs out, and until it answers, plans leave it out and no waiting job counts on it. Nor does
  a job count on a machine that one was taken back from, until that answers the scheduler, or on one
  that has yet to answer 60 s after it should be ready.
- No node crashes or loses its memory, and no job is put at risk. So a job runs twice while it
  moves, and rule 4's "none is left running twice" and rule 5's cleaning up wait for a machine
  that's cut off, even forever. If that's a destination that was just told to start a job, the
  source reopens but stays out of plans, and the report says that its drain is unfinished.

### Placing a new job
- A job takes reserved room only if there's no other, and never displaces a running job. The
  scheduler goes by what it last heard. But before a job is passed over for a later one, and when a
  wait for first answers is over, the room of any job whose `ends` has passed counts as free.
- In the first minute, a job that outlasts it waits for every cheaper machine's first answer, even
  one that it wouldn't fit on. It doesn't wait for one that's been released or rented again.
  Meanwhile it counts as waiting, but keeps no turn for the dearer machines, so a job that ends
  within that minute may use their room.
- Turns, for room and for renting, go by first arrival and then as listed. A job that's refused,
  held or tried again keeps its turn, and those that were sent behind a refused one are placed
  afresh. A later job may use room that no earlier one can, or that's left beside them. Room that's
  been given isn't taken back, even for an earlier job that's then refused elsewhere.
- A job is *held* back from its machine while an earlier one, which would fit there if it were
  empty, may still need the place. That usually takes a second or two, but lasts until a machine
  that's cut off is silent. It's so while the earlier job is:
  - waiting, until this machine gives an answer that was asked for after the later job arrived, or
    was last turned away or tried again;
  - held itself;
  - on its way to another machine that has yet to show a place for it, unless it was never held and
    has waited for nothing but first answers.

### Drains and new jobs
- A waiting job cancels the drain of every machine that it would fit on, and keeps those machines
  out of plans until it's running. It also cancels a drain that has yet to move its first job, if it
  would fit on one of the destinations. Jobs that have already moved stay where they are.
- A job that's held or on its way cancels no drain unless it has had to wait, but drains pause for
  it. A drain moves nothing until every job that had arrived when its places were reserved is
  running, has found no room, or has room kept for its next try. An empty machine isn't released
  until every job that had arrived when it confirmed is running, or wouldn't fit on it. A later job
  gets that room only if it's there first.
- Once the machine that a job was sent to is silent, no drain pauses or backs out for that job,
  unless it will be tried again.

### Trying a job again
- A job that will last until its retry has room kept on every machine that it fits, once its own
  machine has left an order unanswered for 5 s. None of those is released, and a drain backs out,
  even in mid-course, if it would empty one or if its reservations are in the job's way. A machine
  that can't hold all such jobs at once takes no moves. In those first 5 s, a move or release that
  was cleared before the job arrived goes ahead. The room is kept only against savings, so a later
  job may take it.
- The time to a retry counts from when the order was first sent, and a job that has ended isn't
  tried again. The old order is withdrawn, so a machine that missed it doesn't start the job on its
  return. If that machine says that it did take the job, the job stops waiting, and any later order
  for it is withdrawn too.
- If several tries have started, the latest stays. Once the autoscaler knows that it has started, it
  stops the others before it next plans drains. A copy whose move is unanswered is stopped only
  after that answer.

### Renting
- A waiting job counts on a rented machine that answers, the cheapest first, or else on one that's
  been asked for, the earliest first. It may count on reserved room, or on a machine that's being
  drained, until the release is sent. Of equally cheap machines, it rents the first listed.
- A job neither rents nor counts on a machine that wouldn't be ready before it ends. Until the
  provider's answer is heard, the whole start-up is taken to lie ahead.
- A job rents nothing if it's on its way to a machine, or if the autoscaler has seen any try of it
  running, even on a machine that's now silent.
- A request to rent is repeated every second until it's answered, even if its job has since ended or
  found room. The machine is then released like any other that isn't needed.
- A machine that's starting up takes no job or reservation, and holds up no drain. It's left out of
  plans until its second answer, about 10 s after it's ready, since the first comes before its jobs.

### The report and the log
- Another drain's reservation can be why a job can't move, but never why a new job didn't run. A
  ready machine that's cut off or being drained isn't one that a waiting job fits.
- A job that ends while its order is on the way isn't logged or counted as placed or moved. No stop
  is logged, whether it ends a move or an earlier try.
- A wait runs from the job's `arrives` until it first runs, even if nobody heard that it did. Waits
  are compared before they're rounded to seconds.
