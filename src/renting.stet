// Works out which machine each waiting job can count on, and which machines to rent for the rest.
import ./jobs { SharedJob }
import ./machine { MachineId }
import ./money { Price }
import ./openings { Opening, can_run }
import ./rooms { Slot, is_same_machine }

// A released machine, as it would be if it were asked for now.
pub data Prospect { opening: Opening, price: Price }

pub type Choice = counts_on(MachineId) | rents(MachineId) | waits

pub data Pool {
  // Rented or asked for, in the order that jobs should try them. Their rooms include the jobs that
  // already count on them.
  coming: List<Opening>,

  released: List<Prospect>,
}

// The same machine, with this job's room taken.
spec fn has_taken(before: Opening, after: Opening, job: SharedJob) -> Bool {
  can_run(before, job)
    and after.machine == before.machine
    and after.ready_at == before.ready_at
    and is_same_machine(after.room, before.room)
    and after.room.slots == before.room.slots + [Slot { job, is_reserved: false }]
}

// None of the others that could run the job is cheaper, or as cheap and listed earlier.
spec fn is_best(chosen: Prospect, others: [Prospect], job: SharedJob) -> Bool {
  every other in others {
    not can_run(other.opening, job)
      or chosen.price < other.price
      or (chosen.price == other.price and chosen.opening.machine <= other.opening.machine)
  }
}

// Finds room for the next waiting job, beside the jobs that have chosen before it.
pub fn Pool.choose(edit self, job: SharedJob) -> Choice {
  spec coming = old @coming
  spec released = old @released

  // Nothing is rented for a job that has a machine to count on, and no job waits that could rent.
  claim (result is :counts_on(_)) == any each in coming { can_run(each, job) }
  claim if result == :waits {
    self == old self and every each in released { not can_run(each.opening, job) }
  }

  claim if result is :counts_on(id) {
    @released == released and any at in 0..coming.size {
      coming[at].machine == id
        and @coming.size == coming.size
        and has_taken(coming[at], @coming[at], job)
        and every other in 0..coming.size { other == at or @coming[other] == coming[other] }
    }
  }

  // It rents the cheapest that will do, which later jobs can count on but can't rent again.
  claim if result is :rents(id) {
    any at in 0..released.size {
      released[at].opening.machine == id
        and @released == released.without(at)
        and @coming.size == coming.size + 1
        and @coming[..coming.size] == coming
        and has_taken(released[at].opening, @coming[coming.size], job)
        and is_best(released[at], released, job)
    }
  }

  slot = Slot { job, is_reserved: false }
  if @coming.find_where(each => each.suits(job)) is some(at) {
    _ = @coming[at].room.add(slot)
    return :counts_on(@coming[at].machine)
  }

  var chosen = @released.remove(cheapest(@released, job) else return :waits).opening
  id = chosen.machine
  _ = chosen.room.add(slot)
  @coming.push(chosen)
  :rents(id)
}

spec fn is_cheapest(found: Int?, prospects: [Prospect], job: SharedJob) -> Bool {
  if found is some(at) {
    0 <= at < prospects.size
      and can_run(prospects[at].opening, job)
      and is_best(prospects[at], prospects, job)
  } else {
    every each in prospects { not can_run(each.opening, job) }
  }
}

// Returns its position.
fn cheapest(prospects: [Prospect], job: SharedJob) -> Int? {
  claim is_cheapest(result, prospects, job)

  var best: Int? = none
  for at, each in prospects {
    if not each.opening.suits(job) { continue }
    if best is some(rival) and not each.is_cheaper_than(prospects[rival]) { continue }
    best = at
  }

  best
}

// On a tie, the one that's listed first wins.
fn Prospect.is_cheaper_than(self, other: Prospect) -> Bool {
  @price < other.price or (@price == other.price and @opening.machine < other.opening.machine)
}
