# Notes

## Open questions
- **Should the autoscaler rent machines again?** SPEC.md only speaks of shrinking, so it doesn't. A
  job that arrives after the machine it needed was released waits, and the report names it. No room
  is kept spare either, so once a cluster has shrunk, most new jobs may never run.
- **May a job run twice while it moves?** Here it may: it starts at its destination before it stops
  at its source, so that it's never down. Pin a job that can't stand that.
- **Can nodes crash?** SPEC.md only makes the messages unreliable. A machine can be cut off for any
  length of time, but no node loses its memory.
- **What if a machine is cut off for good in the middle of a move?** Nobody can then stop a copy
  there, or learn whether one started. Here the job is never risked, so rule 4's "none is left
  running twice" and rule 5's cleaning up wait until that machine answers, even if that's forever.
- **What if a machine is cut off for good just as a new job is sent to it?** Here the job waits
  forever, even if another machine has room, and that machine may be released. It could be sent
  elsewhere after a time, but then it might run twice.
- **How hard should the search for places try?** Here it gives up after taking back 2,000 choices.
  With twenty jobs and a tight fit, that often keeps a machine whose jobs could all move. A longer
  search would save more, and make large clusters slower to simulate.
- **Should a new job avoid reserved room that the scheduler hasn't heard of?** Here it doesn't, so
  it can cancel a drain though a dearer machine had room. A machine could refuse it the first time,
  which would delay the job.

## Rules that must always hold
1. Two drains never count on the same spare capacity, and no machine is promised more than it has.
2. A machine is released only after it confirms that it's empty and refuses new jobs.
3. Every move honors placement restrictions, including those of jobs already at the destination.
4. No job is lost, and none is left running twice, whatever happens to the messages.
5. New jobs come before savings. A drain that's in their way backs out, and leaves no machine closed
   and no room reserved.
6. The report is true: the money was really saved, and the job that it blames really can't move,
   unless it says that the search gave up.

## Other rules that a user would notice
- A new job goes to the cheapest machine that has room, and takes reserved room only if there's no
  other. Both go by what the scheduler last heard. It never displaces a running job.
- When a drain backs out, the jobs that have already moved stay where they are.
- A drain backs out if the machine that it's waiting for hasn't answered for 60 s. That machine is
  left out of plans until it answers again.
- A waiting job cancels the drain of every machine that it would fit on, and keeps those machines
  out of plans until it's running. It also cancels a drain that has yet to move its first job, if it
  would fit on one of the destinations.
- A drain moves no job until every job that had arrived when its places were reserved is running, or
  has found no room. A job that arrives later gets the reserved room only if it's there first.
- An empty machine isn't released until every job that had arrived when it confirmed is running, or
  wouldn't fit on it. A job that arrives in the seconds after that can't count on it.
- A job that was sent to a machine which then fell silent waits for that machine, since it may be
  running there, and no drain waits or backs out for it. For the same reason, a moved job's old copy
  runs until its machine is reachable.
- A machine's outages end when it's released, since the provider answers for it from then on.
- If a destination falls silent just as a job is told to start there, the source reopens, but stays
  out of plans until the destination answers. The report says that its drain is unfinished.
- Only the jobs of machines that are being emptied are moved. Others aren't shuffled to make room.
- A machine that costs nothing is never drained. Any other may go, even the last one.
- Jobs arrive on the next whole second. Nodes repeat an unanswered order every 2 s, and poll each
  machine 10 s after its last answer. The autoscaler plans at most every 10 s.
- A job's `ends` is a time on the clock, whether it has waited, run or moved until then.
- A job that ends while its order is on the way isn't logged or counted as placed or moved.
- In the report, another drain's reservation can be why a job can't move, but never why a new job
  didn't run.
- Billing stops at the moment of release, with no minimum period, and a move costs nothing.
