// An onlooker's account of a run, kept by looking at the real machines after every step. It reads
// neither the log nor what any node believes, so the report can be compared with it.
import ./jobs { SharedJob }
import ./machine { MachineId }
import ./simulation { Entry, Simulation }

pub data Witness {
  // Each time that a job was placed or moved, or a machine came or went.
  history: List<Entry> = [],
  running: List<List<SharedJob>>,  // On each machine.
  ever_ran: List<SharedJob>,
  rented: List<MachineId>,
  starting: Map<MachineId, Duration> = Map(),  // When each will be ready.
  now: Duration = 0s,
  billed: i128 = 0,  // In hundredths of a cent an hour, times milliseconds.
}

pub fn Witness.new(world: Simulation) -> Witness {
  running = world.scenario.machines.map(listed => listed.room.slots.map(slot => slot.job))
  Witness {
    running,
    ever_ran: running.flat_map(jobs => jobs),
    rented: List.filled_by(running.size, id => id),
  }
}

pub fn is_over(job: SharedJob, now: Duration) -> Bool { job.ends is some(end) and now >= end }

pub fn Witness.look(edit self, world: Simulation) {
  @billed += i128(@hourly_cost(world)) * (world.now - @now).ms()
  @now = world.now
  for id, listed in world.scenario.machines {
    if @rented.has(id) or world.provider.released_at.has(id) { continue }

    // An onlooker can't tell which job it's for.
    @history.push(Entry { at: @now, event: :rented(id, "") })
    @starting[id] = @now + (listed.startup else panic("it can't be rented without a start-up time"))
    @rented = (@rented + [id]).sorted()
  }

  for id, at in copy @starting {
    slots = world.machines[id].status.room.slots
    expect slots.is_empty() and not world.machines[id].status.is_closed
    if at <= @now {
      @history.push(Entry { at, event: :ready(id) })
      @starting.swap_remove(id)
    }
  }

  for id in copy @rented {
    slots = world.machines[id].status.room.slots
    running = slots.filter(slot => not slot.is_reserved and not is_over(slot.job, @now))
    for slot in running {
      if @running[id].has(slot.job) { continue }
      if @ever_ran.has(slot.job) {
        @history.push(Entry { at: @now, event: :moved(slot.job.name, id) })
      } else {
        @history.push(Entry { at: @now, event: :placed(slot.job.name, id) })
        @ever_ran.push(slot.job)
      }
    }

    @running[id] = running.map(slot => slot.job)
    if world.provider.released_at.has(id) {
      @history.push(Entry { at: @now, event: :released(id) })
      @rented.retain(other => other != id)
    }
  }
}

// In hundredths of a cent.
pub fn Witness.hourly_cost(self, world: Simulation) -> Int {
  @rented.sum(id => world.scenario.machines[id].price.units)
}

// What the whole cluster would have cost, less what was billed, in whole cents.
pub fn Witness.cents_saved(self, world: Simulation) -> i128 {
  unshrunk = world.scenario.machines.sum(listed => i128(listed.price.units)) * @now.ms()
  (unshrunk - @billed) / 100 / 3_600_000
}

// The jobs that have turned up, but have never been seen running.
pub fn Witness.never_ran(self, world: Simulation) -> List<SharedJob> {
  due = world.scenario.arrivals.filter(arrival => arrival.at <= @now).map(arrival => arrival.job)
  due.filter(job => not @ever_ran.any(other => other.name == job.name))
}
