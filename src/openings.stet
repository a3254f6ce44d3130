// Which waiting jobs some machine could run. Both draining and renting ask that.
import ./jobs { SharedJob }
import ./machine { MachineId }
import ./rooms { Room, has_place_for }

// The room that a machine has for waiting jobs, from the time that it's ready.
pub data Opening { machine: MachineId, room: Room, ready_at: Duration = 0s }

pub spec fn can_run(opening: Opening, job: SharedJob) -> Bool {
  has_place_for(opening.room, job) and not (job.ends is some(end) and end <= opening.ready_at)
}

pub fn Opening.suits(self, job: SharedJob) -> Bool {
  claim result == can_run(self, job)

  @room.fits(job) and not job.has_ended(@ready_at)
}

// Thousands of jobs may wait all night for room that no machine has. This remembers them, so that
// they're only checked again against the machines that have changed. It remembers just its last
// call, so each list of machines needs a sieve of its own.
pub type Sieve { checked: Map<MachineId, Opening> = Map(), hopeless: Map<Text, SharedJob> = Map() }
  claim every _, job in @hopeless {
    every _, each in @checked { not can_run(each, job) }
  }

pub fn Sieve.new() -> Sieve { Sieve {} }

// Leaves out the jobs that none of these machines could run, and keeps the order of the rest.
pub fn Sieve.sift(edit self, jobs: [SharedJob], openings: [Opening]) -> List<SharedJob> {
  claim result == jobs.filter(job => any each in openings { can_run(each, job) })

  changed = openings.filter(
    each => not (@checked.get(each.machine) is some(before)
      and before.room == each.room
      and before.ready_at <= each.ready_at)
  )

  var kept = List<SharedJob>(), hopeless = Map<Text, SharedJob>()
  for at, job in jobs {
    invariant kept == jobs[..at].filter(job => any each in openings { can_run(each, job) })
    invariant every _, left_out in hopeless {
      every each in openings { not can_run(each, left_out) }
    }

    unchecked = if @hopeless.get(job.name) == job { changed[..] } else { openings }
    if unchecked.any(each => each.suits(job)) { kept.push(job) } else { hopeless[job.name] = job }
  }

  self = Sieve { checked: Map.of(openings, each => (each.machine, each)), hopeless }
  kept
}
