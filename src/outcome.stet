// What a run achieved, judged from the real machines and not from what any node believes.
import ./jobs { SharedJob }
import ./machine { MachineId }
import ./packing { Obstacle, pack }
import ./planner { Price }
import ./rooms { Misfit }
import ./simulation { Simulation }

// Why a machine is still rented.
pub type Keeper =
  | blocked(Obstacle)
  | cut_off
  | draining
  | wanted_for(SharedJob)
  | costs_nothing
  | not_tried

// Why a machine can't take a job.
pub type Refusal = misfit(Misfit) | cut_off | draining

pub data Remaining { machine: MachineId, keeper: Keeper }

pub fn rented(world: Simulation) -> List<MachineId> {
  world.machines.map(host => host.status.machine).filter(id => not world.released_at.has(id))
}

pub fn remaining(world: Simulation) -> List<Remaining> {
  var rooms = world.machines.map(host => host.status.room)
  open = rented(world).filter(id => unavailable(world, id) is none)
  rented(world).map(id => {
    others = open.filter(other => other != id)
    keeper: Keeper = if unavailable(world, id) is some(refusal) {
      if refusal == :cut_off { :cut_off } else { :draining }
    } else if pack(edit rooms, others, running_on(world, id)) is some(obstacle) {
      :blocked(obstacle)
    } else {
      rooms = world.machines.map(host => host.status.room)  // Forget the reservations just made.
      unblocked_keeper(world, id)
    }

    Remaining { machine: id, keeper }
  })
}

fn unblocked_keeper(world: Simulation, id: MachineId) -> Keeper {
  if world.scenario.machines[id].price == 0 { return :costs_nothing }
  if world.autoscaler.waiting_job_for(id) is some(job) { :wanted_for(job) } else { :not_tried }
}

pub fn running_on(world: Simulation, id: MachineId) -> List<SharedJob> {
  world.machines[id].status.room.without_reservations().jobs()
}

fn unavailable(world: Simulation, id: MachineId) -> Refusal? {
  if world.network.is_cut_off(id, world.now) { return :cut_off }
  if world.machines[id].status.is_closed or world.autoscaler.drains.any(each => each.source == id) {
    return :draining
  }

  none
}

// Returns none if the machine could take the job.
pub fn refusal(world: Simulation, id: MachineId, job: SharedJob) -> Refusal? {
  if world.machines[id].status.room.misfit(job) is some(misfit) { return :misfit(misfit) }
  unavailable(world, id)
}

// The jobs that arrived, but that no machine took before they ended or the run did.
pub fn never_ran(world: Simulation) -> List<SharedJob> {
  var placed = Set<Text>()
  for entry in world.log {
    if entry.event is :placed(name, _) { placed.add(name) }
  }

  arrived = world.scenario.arrivals.filter(arrival => arrival.at <= world.now).map(each => each.job)
  arrived.filter(job => not placed.has(job.name))
}

// A machine's price, and how long it has gone unpaid.
pub data Saving { price: Price, unrented: Duration }

pub fn savings(world: Simulation) -> List<Saving> {
  world.released_at.map((id, at) => Saving {
    price: world.scenario.machines[id].price,
    unrented: world.now - at,
  })
}

// A price's units are hundredths of a cent, and there are 3.6e9 microseconds in an hour.
const price_micros_per_cent = 100 * 3_600_000_000

// The total is exact until it's rounded down to a cent, so it's never overstated.
pub fn cents_saved(items: [Saving]) -> i128 {
  require items.all(item => item.unrented >= 0s)
  spec exact = items.sum(item => item.price.units * item.unrented.micros())
  claim result * 360_000_000_000 <= exact < (result + 1) * 360_000_000_000

  items.sum(item => i128(item.price.units) * item.unrented.micros()) / price_micros_per_cent
}
