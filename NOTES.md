# Notes

## Open questions
- **Should the autoscaler rent machines again?** SPEC.md only speaks of shrinking, so it doesn't. A
  job that arrives after the machine it needed was released waits, and the report names it.
- **May a job run twice while it moves?** Here it may: it starts at its destination before it stops
  at its source, so that it's never down. Pin a job that can't stand that.
- **Can nodes crash?** SPEC.md only makes the messages unreliable. A machine can be cut off for any
  length of time, but no node loses its memory.

## Rules that must always hold
1. Two drains never count on the same spare capacity, and no machine is promised more than it has.
2. A machine is released only after it confirms that it's empty and refuses new jobs.
3. Every move honors placement restrictions, including those of jobs already at the destination.
4. No job is lost, and none is left running twice, whatever happens to the messages.
5. New jobs come before savings. A drain that's in their way backs out, and leaves no machine closed
   and no room reserved.
6. The report is true: the money was really saved, and the job that it blames really can't move.
