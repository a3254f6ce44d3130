// Works out which machines can be emptied together, and where each of their jobs goes.
import ./jobs { SharedJob }
import ./machine { MachineId }
import ./packing { pack }
import ./rooms { Room }

pub type Dollars = Decimal(4)
pub type Price = Dollars where it >= 0, "can't be negative"  // For one hour.

// When a machine's jobs don't fit beside the moves that are already planned, a plan of up to this
// many moves is searched again from scratch.
const max_repacked_jobs = 40

// A machine that may be emptied, or may take jobs.
pub data Site { id: MachineId, price: Price, room: Room }

pub data Move { job: SharedJob, to: MachineId }
pub data Evacuation { source: MachineId, moves: List<Move> }

// Choosing the best set is NP-hard. This tries the dearest machines first, then those that are
// dearest for the work that they do, and keeps the plan that saves more.
pub fn plan(sites: [Site]) -> List<Evacuation> {
  require sites.all(site => not site.room.has_reservations())

  loads = loads_of(sites)
  positions = List.filled_by(sites.size, at => at)
  by_price = draft(sites, positions.sorted_by(at => (-sites[at].price, loads[at])))

  // Whether any one machine can be emptied doesn't depend on the order.
  if by_price.emptied.is_empty() { return [] }

  by_waste = draft(sites, positions.sorted_by(at => load_per_price(loads[at], sites[at].price)))
  best = if by_waste.saving(sites) > by_price.saving(sites) { by_waste } else { by_price }
  best.evacuations(sites)
}

// How much of the cluster's CPU and memory each machine's jobs use.
fn loads_of(sites: [Site]) -> List<F64> {
  cpu = max(sites.sum(site => F64(site.room.cpu)), 1.0)
  memory = max(sites.sum(site => F64(site.room.memory)), 1.0)
  sites.map(
    site => site.room.slots.sum(slot => F64(slot.job.cpu) / cpu + F64(slot.job.memory) / memory)
  )
}

fn load_per_price(load: F64, price: Price) -> F64 {
  if price == 0 { F64.infinity() } else { load / F64(price.units) }
}

// A plan in the making. Its numbers are positions in the list of sites. All its moves are reserved
// in the one list of rooms, so no two can count on the same space.
data Draft {
  rooms: List<Room>,
  untouched: List<Room>,  // The same rooms with no moves reserved.
  kept: List<Int>,
  emptied: List<Int> = [],
}

// Empties every machine that it can, in this order, and sends jobs to the last ones first.
fn draft(sites: [Site], order: [Int]) -> Draft {
  untouched = sites.map(site => site.room)
  var made = Draft { rooms: untouched, untouched, kept: order.reversed() }
  for at in order {
    if sites[at].price > 0 { made.try_to_empty(sites, at) }
  }

  made
}

fn Draft.try_to_empty(edit self, sites: [Site], at: Int) {
  others = @kept.filter(other => other != at)
  if not @has_space_in_total(at, others) { return }

  // This includes the jobs that were to move here, which go straight to another place instead.
  if pack(edit @rooms, others, @rooms[at].jobs()) is not none {
    moves_count = (@emptied + [at]).sum(source => sites[source].room.slots.size)
    if @emptied.is_empty() or moves_count > max_repacked_jobs { return }

    moving = (@emptied + [at]).flat_map(source => sites[source].room.jobs())
    if pack(edit @untouched, others, moving) is not none { return }
    @rooms = replace(edit @untouched, sites.map(site => site.room))
  }

  @kept = others
  @emptied.push(at)
}

// A quick test, which spares a cluster that's already full from most searches.
fn Draft.has_space_in_total(self, at: Int, others: [Int]) -> Bool {
  source = @rooms[at]
  source.cpu - source.free_cpu <= others.sum(other => i128(@rooms[other].free_cpu))
    and source.memory - source.free_memory <= others.sum(other => i128(@rooms[other].free_memory))
}

fn Draft.saving(self, sites: [Site]) -> Dollars { @emptied.sum(at => Dollars(sites[at].price)) }

fn Draft.evacuations(self, sites: [Site]) -> List<Evacuation> {
  var destinations = Map<Text, MachineId>()
  for at in @kept {
    for slot in @rooms[at].slots {
      if slot.is_reserved { destinations[slot.job.name] = sites[at].id }
    }
  }

  @emptied.map(at => Evacuation {
    source: sites[at].id,
    moves: sites[at].room.jobs().map(job => Move { job, to: destinations[job.name] }),
  })
}
