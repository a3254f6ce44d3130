# Notes

## Rules that must always hold
1. Two drains never count on the same spare capacity, and no machine is promised more than it has.
2. A machine is released only after it confirms, in that same rental, that it's empty and refuses
   new jobs.
3. Every move honors placement restrictions, including those of jobs already at the destination.
4. No job is lost, and none is left running twice, whatever happens to the messages.
5. New jobs come before savings. A drain that's in their way backs out, and leaves no machine closed
   and no room reserved. A job that may yet be tried again counts as a new job.
6. The report is true: the money was really saved, and the job that it blames really can't move,
   unless it says that the search gave up. Every moment rented is paid for, start-up included.
7. No late or repeated message from one rental of a machine affects another, and one request never
   rents it twice.
8. Once messages get through, no job waits with nothing to count on while a machine that it could
   rent stays released.
9. With `--retry-after`, no new job goes on waiting for a silent machine past that time, while
   another machine could take it or be rented for it.
10. Room goes out in order of arrival. No waiting job loses room to one that arrived after that room
    came free, whatever happens to the messages. This has a limit: a waiting job that's sent to a
    real place, and then loses it to a drain or an outage, may find that a later job has taken its
    other room.
11. In the first minute, no job that outlasts it takes a dearer machine just because a cheaper one
    hasn't answered yet.

## Other rules that a user would notice
- A job may run twice while it moves: it starts at its destination before it stops at its source.
- Nodes don't crash. A machine can be cut off for any length of time, but no node loses its memory.
- A job is never risked when a machine is cut off in the middle of a move. So rule 4's "none is left
  running twice" and rule 5's cleaning up wait until that machine answers, even if that's forever.
- Nobody can tell a lost order from a lost answer, so a job that's tried again, even a pinned one,
  may run twice until the silent machine answers. Rule 4 waits for that too.
- The search for places gives up after taking back 2,000 choices.
- A new job goes to the cheapest machine that has room, and takes reserved room only if there's no
  other. Both go by what the scheduler last heard. It never displaces a running job.
- In the first minute, a job waits for a cheaper machine's first answer even if it wouldn't fit
  there, since only the answer says so. It doesn't wait for one of the same price, or for one that's
  been rented again. Meanwhile it counts as waiting, and a job that ends within that minute may use
  the dearer machine's room.
- Room goes to waiting jobs in order of first arrival, then as listed. A job that's refused or tried
  again keeps its turn, and the jobs that were queued behind a refused one are placed afresh. Room
  that's been given to a job isn't taken back for an earlier one that's then refused elsewhere.
- If a waiting job would fit on a machine with nothing on it, a later job is sent there only on an
  answer that was asked for after it arrived, or was last turned away or tried again. It's held
  until then, or until the machine has been silent for 60 s. In the first minute, that leaves out a
  machine which the waiting job may not take yet.
- A job is also held while an earlier one that would fit on its empty machine is being held. So it
  is while such a job is on its way to another machine that has yet to show a place for it, unless
  that job was never held and has waited for nothing but first answers.
- A held job keeps its turn to rent, and drains wait for it as for a job that's on its way. Being
  held doesn't make it cancel a drain.
- Before a job is passed over for a later one, the room of any job whose `ends` has passed counts as
  free, even if its machine has yet to say so. So it does when the wait for a first answer is over.
- When a drain backs out, the jobs that have already moved stay where they are.
- A drain backs out if the machine that it's waiting for hasn't answered for 60 s. That machine is
  left out of plans until it answers again.
- A waiting job cancels the drain of every machine that it would fit on, and keeps those machines
  out of plans until it's running. It also cancels a drain that has yet to move its first job, if it
  would fit on one of the destinations.
- A drain moves no job until every job that had arrived when its places were reserved is running, or
  has found no room, or has a place kept for its next try. A job that arrives later gets the
  reserved room only if it's there first.
- An empty machine isn't released until every job that had arrived when it confirmed is running, or
  wouldn't fit on it. A job that arrives in the seconds after that can't count on it.
- A job that was sent to a machine which then fell silent waits for that machine, since it may be
  running there. Unless it will be tried again, no drain waits or backs out for it after those 60 s.
  A moved job's old copy runs until its machine is reachable.
- A job that will be tried again keeps a place on every machine that it fits, once its own machine
  has left an order unanswered for 5 s. A drain backs out, even in mid-course, if the job would fit
  on its machine, or if its reservations are in the job's way. A machine that can't hold all such
  jobs at once takes no moves. Until then, a move or release that was cleared before the job
  arrived goes ahead.
- A job is tried again on a whole second, and not if it has ended. Its old order is withdrawn, so a
  machine that missed it doesn't start the job on its return.
- If the old machine then says that it did take the job, the job stops waiting, and any later order
  for it is withdrawn too.
- If several tries of a job have started, the latest stays. The autoscaler stops the others before
  it next plans drains, once it knows that the latest has started. Like the stop that ends a move,
  that isn't logged. A copy whose move is unanswered is stopped only after that answer.
- No job counts on a machine that a job was taken back from, until it answers the scheduler.
- A machine's outages apply only while it's rented, start-up included. While it's released, the
  provider answers for it.
- If a destination falls silent just as a job is told to start there, the source reopens, but stays
  out of plans until the destination answers. The report says that its drain is unfinished.
- Only the jobs of machines that are being emptied are moved. Others aren't shuffled to make room.
- A machine that costs nothing is never drained. Any other may go, even the last one.
- Jobs arrive on the next whole second. Nodes repeat an unanswered order every 2 s, and poll each
  machine 10 s after its last answer. The autoscaler plans drains at most every 10 s. It chooses
  rentals when the waiting jobs change, when a machine is released or given up on, and every 10 s.
- A job's `ends` is a time on the clock, whether it has waited, run or moved until then.
- A job that ends while its order is on the way isn't logged or counted as placed or moved.
- In the report, another drain's reservation can be why a job can't move, but never why a new job
  didn't run.
- Billing stops at the moment of release, with no minimum period, and a move costs nothing. It
  resumes when the provider accepts a request to rent the machine again.
- Only a machine with a `startup` is rented again. Until that time has passed, it takes no job or
  reservation, isn't drained, and holds up no other machine's drain.
- A machine that's rented again is left out of plans until its second answer, about 10 s after it's
  ready, since the first comes before its jobs do.
- Waiting jobs choose rentals in order of first arrival. Each counts on a rented machine that
  answers, the cheapest first, or else on one that's been asked for, the earliest first. Otherwise
  it rents the cheapest released machine that it fits, the first listed on a tie.
- A job may count on reserved room, or on a machine that's being drained, until the release is sent.
- A job neither rents nor counts on a machine that wouldn't be ready before it ends. Until the
  provider's answer is heard, the whole start-up is taken to lie ahead.
- A job that's known to be running, or is on its way to a machine, rents nothing, even if that
  machine has fallen silent. So a job that's tried again rents nothing if the autoscaler has seen an
  earlier try running.
- Jobs stop counting on a machine that's still silent 60 s after it should be ready.
- A request to rent is repeated every second until it's answered, even if its job has since ended
  or found room. The machine is then released like any other that isn't needed.
- In the report, a ready machine that's cut off or being drained isn't one that a waiting job fits.
- A wait runs from the job's `arrives` until it first runs, even if nobody heard that it did. Waits
  are compared before they're rounded to seconds.
