// Works out which machines can be emptied together, and where each of their jobs goes.
part proofs/planner

import ./jobs { SharedJob, objects_to }
import ./machine { MachineId }
import ./money { Dollars, Price }
import ./packing { is_reserved_in, only_reserves, pack }
import ./rooms { Room, Slot, has_place_for, is_same_machine }

// When a machine's jobs don't fit beside the moves that are already planned, a plan of up to this
// many moves is searched again from scratch.
const max_repacked_jobs = 40

// A machine that may be emptied, or may take jobs.
pub data Site { id: MachineId, price: Price, room: Room }

pub data Move { job: SharedJob, to: MachineId }
pub data Evacuation { source: MachineId, moves: List<Move> }

// Each drain empties a different machine that costs money, and has a move for each of its jobs.
pub spec fn empties_its_sources(sites: [Site], evacuations: [Evacuation]) -> Bool {
  evacuations.all_distinct(each => each.source) and every each in evacuations {
    any site in sites {
      site.id == each.source
        and site.price > 0
        and each.moves.map(move => move.job) == site.room.slots.map(slot => slot.job)
    }
  }
}

// No pinned job moves, and every move is to a machine that stays.
pub spec fn moves_to_kept_machines(sites: [Site], evacuations: [Evacuation]) -> Bool {
  every move in evacuations.flat_map(each => each.moves) {
    not move.job.is_pinned
      and (any site in sites { site.id == move.to })
      and every each in evacuations { each.source != move.to }
  }
}

// The machine can take all the jobs that these moves send it, at once, and keep its own.
pub spec fn can_take(site: Site, moves: [Move]) -> Bool {
  room = site.room
  incoming = moves.filter(move => move.to == site.id)
  room.slots.sum(slot => slot.job.cpu) + incoming.sum(move => move.job.cpu) <= room.cpu
    and room.slots.sum(slot => slot.job.memory) + incoming.sum(move => move.job.memory)
      <= room.memory
    and every move in incoming {
      has_place_for(room, move.job) and every other in incoming {
        other.job.name == move.job.name or not objects_to(move.job, other.job)
      }
    }
}

// Choosing the best set is NP-hard. This tries the dearest machines first, then those that are
// dearest for the work that they do, and keeps the plan that saves more.
pub fn plan(sites: [Site]) -> List<Evacuation> {
  require sites.all(site => not site.room.has_reservations())
  require has_no_repeats(sites)

  claim empties_its_sources(sites, result)
  claim moves_to_kept_machines(sites, result)

  // Two drains never count on the same spare room, and no restriction is broken when all are done.
  claim every site in sites { can_take(site, result.flat_map(each => each.moves)) }

  loads = loads_of(sites)
  positions = List.filled_by(sites.size, at => at)
  by_price = draft(sites, positions.sorted_by(at => (-sites[at].price, loads[at])))

  // Whether any one machine can be emptied depends on the order only if a search gives up.
  if by_price.emptied.is_empty() and not by_price.has_given_up { return [] }

  best = if by_price.emptied.is_empty() {
    // This offers the places in the report's order, so the report can't find a way that we didn't.
    draft(sites, positions.reversed())
  } else {
    by_waste = draft(sites, positions.sorted_by(at => load_per_price(loads[at], sites[at].price)))
    if by_waste.saving(sites) > by_price.saving(sites) { by_waste } else { by_price }
  }

  evacuations = best.evacuations(sites)
  proof sources_are_emptied(sites, best, evacuations)
  proof moves_all_fit(sites, best, evacuations)
  evacuations
}

// No machine is listed twice, and no job is on two machines. A plan finds its jobs by name, so it
// would send both copies of a job to the room that it had reserved for one.
fn has_no_repeats(sites: [Site]) -> Bool {
  claim if result { is_listed_once(sites) }

  var homes = Map<Text, MachineId>()
  for site in sites {
    for slot in site.room.slots { homes[slot.job.name] = site.id }
  }

  Set.of(sites.map(site => site.id)).size == sites.size
    and sites.all(site => site.room.slots.all(slot => homes[slot.job.name] == site.id))
}

// How much of the cluster's CPU and memory each machine's jobs use.
fn loads_of(sites: [Site]) -> List<F64> {
  cpu = max(sites.sum(site => F64(site.room.cpu)), 1.0)
  memory = max(sites.sum(site => F64(site.room.memory)), 1.0)
  sites.map(
    site => site.room.slots.sum(slot => F64(slot.job.cpu) / cpu + F64(slot.job.memory) / memory)
  )
}

fn load_per_price(load: F64, price: Price) -> F64 {
  if price == 0 { F64.infinity() } else { load / F64(price.units) }
}

// A plan in the making. Its numbers are positions in the list of sites. All its moves are reserved
// in the one list of rooms, so no two can count on the same space.
data Draft {
  rooms: List<Room>,
  untouched: List<Room>,  // The same rooms with no moves reserved.
  kept: List<Int>,
  emptied: List<Int> = [],
  has_given_up: Bool = false,
}

// Empties every machine that it can, in this order, and sends jobs to the last ones first.
fn draft(sites: [Site], order: [Int]) -> Draft {
  proved require order.all_distinct(at => at) and every at in order { 0 <= at < sites.size }
  claim is_sound(result, sites)

  untouched = sites.map(site => site.room)
  var made = Draft { rooms: untouched, untouched, kept: order.reversed() }
  for done, at in order {
    invariant is_sound(made, sites)
    invariant every source in made.emptied { order[..done].has(source) }

    if sites[at].price > 0 { made.try_to_empty(sites, at) }
  }

  made
}

fn Draft.try_to_empty(edit self, sites: [Site], at: Int) {
  proved require is_sound(self, sites)
  proved require 0 <= at < sites.size and sites[at].price > 0 and not @emptied.has(at)
  claim is_sound(self, sites)
  claim @emptied == old @emptied or @emptied == old @emptied + [at]

  spec before = self
  others = @kept.filter(other => other != at)
  if not @has_space_in_total(at, others) { return }

  // This includes the jobs that were to move here, which go straight to another place instead.
  leaving = @rooms[at].jobs()
  if pack(edit @rooms, others, leaving) is some(obstacle) {
    if obstacle.cause is :gave_up(_) { @has_given_up = true }
    moves_count = (@emptied + [at]).sum(source => sites[source].room.slots.size)
    if @emptied.is_empty() or moves_count > max_repacked_jobs { return }

    moving = (@emptied + [at]).flat_map(source => sites[source].room.jobs())
    if pack(edit @untouched, others, moving) is not none { return }
    @rooms = replace(edit @untouched, sites.map(site => site.room))
    proof repacked(sites, @rooms, others, @emptied + [at], moving)
  } else {
    proof packed_beside(sites, before, at, @rooms, others, leaving)
  }

  @kept = others
  @emptied.push(at)
}

// A quick test, which spares a cluster that's already full from most searches.
fn Draft.has_space_in_total(self, at: Int, others: [Int]) -> Bool {
  source = @rooms[at]
  source.cpu - source.free_cpu <= others.sum(other => i128(@rooms[other].free_cpu))
    and source.memory - source.free_memory <= others.sum(other => i128(@rooms[other].free_memory))
}

fn Draft.saving(self, sites: [Site]) -> Dollars { @emptied.sum(at => Dollars(sites[at].price)) }

fn Draft.evacuations(self, sites: [Site]) -> List<Evacuation> {
  proved require is_sound(self, sites)
  claim is_written_from(result, self, sites)

  destinations = @destinations(sites)
  @emptied.map(at => Evacuation {
    source: sites[at].id,
    moves: sites[at].room.jobs().map(job => Move { job, to: destinations[job.name] }),
  })
}

// The machine that has a reservation for each job, by the job's name.
fn Draft.destinations(self, sites: [Site]) -> Map<Text, MachineId> {
  claim every name, id in result { is_expected(self, sites, name, id) }

  var destinations = Map<Text, MachineId>()
  for at in @kept {
    for slot in @rooms[at].slots {
      if slot.is_reserved { destinations[slot.job.name] = sites[at].id }
    }
  }

  destinations
}
