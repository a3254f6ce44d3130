// What a run achieved, judged from the real machines and not from what any node believes.
import ./jobs { SharedJob }
import ./machine { MachineId }
import ./money { Price }
import ./packing { Obstacle, pack }
import ./rooms { Misfit }
import ./simulation { Simulation }

// Why a machine is still rented.
pub type Keeper =
  | blocked(Obstacle)
  | starting
  | cut_off
  | draining
  | wanted_for(SharedJob)
  | costs_nothing
  | not_tried

// Why a machine can't take a job.
pub type Refusal = misfit(Misfit) | starting | cut_off | draining | reserved

pub data Remaining { machine: MachineId, keeper: Keeper }

pub fn rented(world: Simulation) -> List<MachineId> {
  world.machines
    .map(host => host.status.machine)
    .filter(id => not world.provider.released_at.has(id))
}

pub fn remaining(world: Simulation) -> List<Remaining> {
  var rooms = world.machines.map(host => host.status.room)

  // The planner falls back on this order of places, so it finds any way that's found here.
  open = rented(world).filter(id => unavailable(world, id) is none)
  reserved = reserved_jobs(world)
  waiting = never_ran(world).filter(job => not job.has_ended(world.now))
  rented(world).map(id => {
    others = open.filter(other => other != id)
    keeper: Keeper = if unavailable(world, id) is some(refusal) {
      match refusal {
        :starting => :starting
        :cut_off => :cut_off
        else => :draining
      }
    } else if running_on(world, id).any(job => reserved.has((job.name, job.retries))) {
      :draining  // It's still backing out. A job isn't blamed for being in its own way.
    } else if pack(edit rooms, others, running_on(world, id)) is some(obstacle) {
      :blocked(obstacle)
    } else {
      rooms = world.machines.map(host => host.status.room)  // Forget the reservations just made.
      unblocked_keeper(world, id, waiting)
    }

    Remaining { machine: id, keeper }
  })
}

// The name and try of each job that has a reservation on a machine that can be reached.
fn reserved_jobs(world: Simulation) -> Set<(Text, Int)> {
  reachable = rented(world).filter(id => not world.network.is_cut_off(id, world.now))
  slots = reachable.flat_map(id => world.machines[id].status.room.slots)
  Set.of(slots.filter(slot => slot.is_reserved).map(slot => (slot.job.name, slot.job.retries)))
}

fn unblocked_keeper(world: Simulation, id: MachineId, waiting: [SharedJob]) -> Keeper {
  if world.scenario.machines[id].price == 0 { return :costs_nothing }

  // The autoscaler's news may be old, so its reason is given only if it's still true.
  job = world.autoscaler.job_keeping(id) else return :not_tried
  is_waiting = waiting.any(each => each.name == job.name)
  if is_waiting and can_take_new(world, id, job) { :wanted_for(job) } else { :not_tried }
}

pub fn running_on(world: Simulation, id: MachineId) -> List<SharedJob> {
  world.machines[id].status.room.without_reservations().jobs()
}

fn unavailable(world: Simulation, id: MachineId) -> Refusal? {
  if world.provider.is_starting(id, world.now) { return :starting }
  if world.network.is_cut_off(id, world.now) { return :cut_off }
  has_drain = world.autoscaler.drains.any(each => each.source == id and each.stage != :canceled)
  if world.machines[id].status.is_closed or has_drain { :draining } else { none }
}

// Returns none if the job could move to the machine. A misfit is only about the jobs running there.
pub fn refusal(world: Simulation, id: MachineId, job: SharedJob) -> Refusal? {
  room = world.machines[id].status.room
  misfit = if room.has_reservations() {
    room.without_reservations().misfit(job)
  } else {
    room.misfit(job)
  }

  if misfit is some(reason) { return :misfit(reason) }
  if unavailable(world, id) is some(reason) { return reason }
  if room.fits(job) { none } else { :reserved }
}

// Unlike a job that moves, a new one may take reserved room.
pub fn can_take_new(world: Simulation, id: MachineId, job: SharedJob) -> Bool {
  refusal(world, id, job) is none | some(:reserved)
}

// The jobs that arrived, but that no machine took before they ended or the run did.
pub fn never_ran(world: Simulation) -> List<SharedJob> {
  var placed = Set<Text>()
  for entry in world.log {
    if entry.event is :placed(name, _) { placed.add(name) }
  }

  arrived = world.scenario.arrivals.filter(arrival => arrival.at <= world.now).map(each => each.job)
  arrived.filter(job => not placed.has(job.name))
}

pub data Wait { job: Text, length: Duration }

// The longest that a new job took from arrival until it first ran. A tie goes to the first listed.
pub fn longest_wait(world: Simulation) -> Wait? {
  var arrived_at = Map.of(world.scenario.arrivals, arrival => (arrival.job.name, arrival.at))
  waits = world.log.filter_map(entry => {
    :placed(job, _) = entry.event else return none
    Wait { job, length: entry.at - (try arrived_at.swap_remove(job)) }
  })

  waits.min_by(wait => (-wait.length, world.scenario.job_positions[wait.job]))
}

// A machine's price, and how long it has gone unpaid.
pub data Saving { price: Price, unrented: Duration }

// Each stretch of time between a release and the next rental, or the end of the run.
pub fn savings(world: Simulation) -> List<Saving> {
  machines = world.scenario.machines
  past = world.provider.renewals.map(each => Saving {
    price: machines[each.machine].price,
    unrented: each.at - each.released_at,
  })

  past + world.provider.released_at.map((id, at) => Saving {
    price: machines[id].price,
    unrented: world.now - at,
  })
}

// A price's units are hundredths of a cent, and there are 3.6e9 microseconds in an hour.
const price_micros_per_cent = 100 * 3_600_000_000

// The total is exact until it's rounded down to a cent, so it's never overstated.
pub fn cents_saved(items: [Saving]) -> i128 {
  require items.all(item => item.unrented >= 0s)
  spec exact = items.sum(item => item.price.units * item.unrented.micros())
  claim result * 360_000_000_000 <= exact < (result + 1) * 360_000_000_000

  items.sum(item => i128(item.price.units) * item.unrented.micros()) / price_micros_per_cent
}
