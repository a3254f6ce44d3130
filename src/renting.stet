// Works out which machine each waiting job can count on, and which machines to rent for the rest.
import ./jobs { SharedJob }
import ./machine { MachineId }
import ./money { Price }
import ./rooms { Room, Slot, has_place_for, is_same_machine }

// A machine as a waiting job sees it. Its room includes the jobs that already count on it.
pub data Prospect { machine: MachineId, price: Price, room: Room, ready_at: Duration }

pub type Choice = counts_on(MachineId) | rents(MachineId) | waits

pub data Pool {
  coming: List<Prospect>,    // Rented or asked for, in the order that jobs should try them.
  released: List<Prospect>,  // As they'd be if they were asked for now.
}

spec fn can_run(prospect: Prospect, job: SharedJob) -> Bool {
  has_place_for(prospect.room, job) and not (job.ends is some(end) and end <= prospect.ready_at)
}

pub fn Prospect.suits(self, job: SharedJob) -> Bool {
  claim result == can_run(self, job)

  @room.fits(job) and not job.has_ended(@ready_at)
}

// The same machine, with this job's room taken.
spec fn has_taken(before: Prospect, after: Prospect, job: SharedJob) -> Bool {
  can_run(before, job)
    and after.machine == before.machine
    and after.ready_at == before.ready_at
    and is_same_machine(after.room, before.room)
    and after.room.slots == before.room.slots + [Slot { job, is_reserved: false }]
}

// None of the others that could run the job is cheaper, or as cheap and listed earlier.
spec fn is_best(chosen: Prospect, others: [Prospect], job: SharedJob) -> Bool {
  every other in others {
    not can_run(other, job)
      or chosen.price < other.price
      or (chosen.price == other.price and chosen.machine <= other.machine)
  }
}

// Finds room for the next waiting job, beside the jobs that have chosen before it.
pub fn Pool.choose(edit self, job: SharedJob) -> Choice {
  spec coming = old @coming
  spec released = old @released

  // Nothing is rented for a job that has a machine to count on, and no job waits that could rent.
  claim (result is :counts_on(_)) == any each in coming { can_run(each, job) }
  claim if result == :waits {
    self == old self and every each in released { not can_run(each, job) }
  }

  claim if result is :counts_on(id) {
    @released == released and any at in 0..coming.size {
      coming[at].machine == id
        and @coming.size == coming.size
        and has_taken(coming[at], @coming[at], job)
        and every other in 0..coming.size { other == at or @coming[other] == coming[other] }
    }
  }

  // It rents the cheapest that will do, which later jobs can count on but can't rent again.
  claim if result is :rents(id) {
    any at in 0..released.size {
      released[at].machine == id
        and @released == released.without(at)
        and @coming.size == coming.size + 1
        and @coming[..coming.size] == coming
        and has_taken(released[at], @coming[coming.size], job)
        and is_best(released[at], released, job)
    }
  }

  slot = Slot { job, is_reserved: false }
  if @coming.find_where(each => each.suits(job)) is some(at) {
    _ = @coming[at].room.add(slot)
    return :counts_on(@coming[at].machine)
  }

  var chosen = @released.remove(cheapest(@released, job) else return :waits)
  id = chosen.machine
  _ = chosen.room.add(slot)
  @coming.push(chosen)
  :rents(id)
}

// Thousands of jobs may wait all night for room that no machine has. This remembers them, so that
// they're only tried again on the machines that have changed.
pub type Sieve { tried: Map<MachineId, Prospect> = Map(), hopeless: Map<Text, SharedJob> = Map() }
  claim every _, job in @hopeless {
    every _, each in @tried { not can_run(each, job) }
  }

pub fn Sieve.new() -> Sieve { Sieve {} }

// Leaves out the jobs that none of these machines could run, and keeps the order of the rest.
pub fn Sieve.sift(edit self, jobs: [SharedJob], prospects: [Prospect]) -> List<SharedJob> {
  claim result == jobs.filter(job => any each in prospects { can_run(each, job) })

  changed = prospects.filter(
    each => not (@tried.get(each.machine) is some(before)
      and before.room == each.room
      and before.ready_at <= each.ready_at)
  )

  var kept = List<SharedJob>(), hopeless = Map<Text, SharedJob>()
  for at, job in jobs {
    invariant kept == jobs[..at].filter(job => any each in prospects { can_run(each, job) })
    invariant every _, left_out in hopeless {
      every each in prospects { not can_run(each, left_out) }
    }

    untried = if @hopeless.get(job.name) == job { changed[..] } else { prospects }
    if untried.any(each => each.suits(job)) { kept.push(job) } else { hopeless[job.name] = job }
  }

  self = Sieve { tried: Map.of(prospects, each => (each.machine, each)), hopeless }
  kept
}

spec fn is_cheapest(found: Int?, prospects: [Prospect], job: SharedJob) -> Bool {
  if found is some(at) {
    0 <= at < prospects.size
      and can_run(prospects[at], job)
      and is_best(prospects[at], prospects, job)
  } else {
    every each in prospects { not can_run(each, job) }
  }
}

// Returns its position.
fn cheapest(prospects: [Prospect], job: SharedJob) -> Int? {
  claim is_cheapest(result, prospects, job)

  var best: Int? = none
  for at, each in prospects {
    if not each.suits(job) { continue }
    if best is some(rival) and not each.is_cheaper_than(prospects[rival]) { continue }
    best = at
  }

  best
}

// On a tie, the one that's listed first wins.
fn Prospect.is_cheaper_than(self, other: Prospect) -> Bool {
  @price < other.price or (@price == other.price and @machine < other.machine)
}
