// Checks the rules in NOTES.md against the real machines, as a whole simulation runs.
import ./audit { expect_true_report }
import ./jobs { SharedJob }
import ./machine { Machine, MachineId }
import ./model { can_all_move, may_run_together }
import ./samples { contents }
import ./simulation { Simulation, step }
import ./witness { Witness, is_over }

pub fn rented_machines(world: Simulation) -> List<Machine> {
  world.machines.filter(host => not world.provider.released_at.has(host.status.machine))
}

pub fn running_jobs(world: Simulation) -> List<SharedJob> {
  slots = rented_machines(world).flat_map(host => host.status.room.slots)
  slots
    .filter(slot => not slot.is_reserved and not slot.job.has_ended(world.now))
    .map(slot => slot.job)
}

fn runs_later_try(world: Simulation, earlier: SharedJob) -> Bool {
  running_jobs(world).any(each => each.name == earlier.name and each.retries > earlier.retries)
}

// What each machine holds, or "gone" if it's released.
pub fn layout(world: Simulation) -> List<Text> {
  world.machines.map(host => if world.provider.released_at.has(host.status.machine) {
    "gone"
  } else {
    contents(host.status.room)
  })
}

// Runs until this time. After every step, it checks capacity and restrictions, that released
// machines are empty and closed, and that no job was lost.
pub fn run_checked(edit world: Simulation, until: Duration) {
  var before = world.machines.map(host => host.status)
  var released_count = world.provider.released_at.size
  var alive = running_jobs(world)
  while step(edit world, until) {
    if released_count == world.provider.released_at.size
        and world.machines.all(host => host.status == before[host.status.machine]) {
      continue
    }

    for id, host in world.machines {
      expect may_run_together(host.status.room, host.status.room.jobs())
      if world.scenario.machines[id].price == 0 { expect not host.status.is_closed }
      if world.provider.released_at.has(id) {
        expect host.status.is_closed and host.status.room.slots.is_empty()
      }

      for held in before[id].room.jobs() {
        if held.is_pinned {
          expect held.has_ended(world.now)
            or host.status.room.jobs().has(held)
            or runs_later_try(world, held)
        }
      }
    }

    still_alive = running_jobs(world)
    expect alive.all(
      each => each.has_ended(world.now) or still_alive.has(each) or runs_later_try(world, each)
    )
    alive = still_alive
    before = world.machines.map(host => host.status)
    released_count = world.provider.released_at.size
  }

  world.run(until)
}

// Runs until this time, and checks the report that would be printed then.
pub fn run_audited(edit world: Simulation, edit seen: Witness, until: Duration) {
  while step(edit world, until) { seen.look(world) }

  world.run(until)
  seen.look(world)
  expect_true_report(world, seen)
}

// What must be true once the messages have had time to get there. If no machine is cut off for
// good, nothing is let off.
pub fn expect_at_rest(world: Simulation, is_retrying: Bool = false) {
  cut_off = rented_machines(world)
    .map(host => host.status.machine)
    .filter(id => world.network.is_cut_off(id, world.now))
  reachable = rented_machines(world)
    .map(host => host.status)
    .filter(status => not cut_off.has(status.machine))

  // A drain can only be left wondering whether a job started on a machine that's cut off.
  expect world.autoscaler.drains.all(
    each => each.stage is :unsure(at) and cut_off.has(each.moves[at].to)
  )

  running =
    reachable.flat_map(status => status.room.jobs()).filter(each => not each.has_ended(world.now))
  expect running.all(each => running.count(other => other.name == each.name) == 1)
  for status in reachable {
    expect not status.is_closed and status.room.slots.all(slot => not slot.is_reserved)
  }

  free =
    reachable.filter(status => world.autoscaler.drains.all(each => each.source != status.machine))
  for status in free {
    others = free.filter(other => other.machine != status.machine).map(other => other.room)
    expect world.scenario.machines[status.machine].price == 0
      or not can_all_move(status.room.jobs(), others)
  }

  // A job that would fit, or could rent a machine, is running. Without retries, one may still be on
  // its way to each cut-off machine.
  var stranded_count = 0
  for arrival in world.scenario.arrivals {
    job_name = arrival.job.name
    placements = world.log.count(entry => entry.event is :placed(name, _) and name == job_name)
    retries = world.log.count(entry => entry.event is :tried_again(name, _) and name == job_name)
    expect placements <= 1 + retries and (is_retrying or retries == 0)
    if placements == 0
        and not arrival.job.has_ended(world.now)
        and (could_rent_for(world, arrival.job)
          or reachable.any(
            status => may_run_together(status.room, status.room.jobs() + [arrival.job])
          )) {
      stranded_count += 1
    }
  }

  expect stranded_count <= if is_retrying { 0 } else { cut_off.size }
}

fn could_rent_for(world: Simulation, waiting: SharedJob) -> Bool {
  world.provider.released_at.any((id, _) => {
    listed = world.scenario.machines[id]
    listed.startup is some(startup)
      and not is_over(waiting, world.now + startup)
      and may_run_together(listed.room, [waiting])
  })
}

// The jobs that had arrived by this time, and are still waiting to run.
fn waiting_since(world: Simulation, seen: Witness, time: Duration) -> List<SharedJob> {
  arrived =
    world.scenario.arrivals.filter(arrival => arrival.at <= time).map(arrival => arrival.job)
  seen.never_ran(world).filter(each => arrived.has(each) and not is_over(each, world.now))
}

pub fn expect_no_wanted_machine_goes(take world: Simulation) {
  var seen = Witness(world), emptied_at = Map<MachineId, Duration>()
  while step(edit world, 5m) {
    for id in seen.rented {
      status = world.machines[id].status
      if world.provider.released_at.has(id) {
        waiting = waiting_since(world, seen, emptied_at[id])
        expect waiting.filter(each => may_run_together(status.room, [each])) == []
      } else if status.is_closed and status.room.slots.is_empty() {
        _ = emptied_at.get_or_insert(id, world.now)
      } else {
        emptied_at.swap_remove(id)
      }
    }

    seen.look(world)
  }
}

// When a move's drain began, and every job that has run at its destination since.
data Outset { began: Duration, to: MachineId, residents: List<SharedJob> = [] }

pub fn expect_no_wanted_room_goes(take world: Simulation) {
  var seen = Witness(world), outsets = Map<Text, Outset>(), logged_count = 0
  while step(edit world, 3m) {
    seen.look(world)
    for entry in world.log[logged_count..] {
      if entry.event is :drain_began(plan) {
        for move in plan.moves {
          outsets[move.job.name] = Outset { began: entry.at, to: move.to }
        }
      }

      :moved(name, to) = entry.event else continue
      space = world.machines[to].status.room
      shut_out = waiting_since(world, seen, outsets[name].began).filter(
        each => may_run_together(space, outsets[name].residents + [each])
          and not may_run_together(space, seen.running[to] + [each])
      )

      expect shut_out == []
    }

    logged_count = world.log.size
    for at in 0..outsets.size {
      edit outset = outsets.value_at(at)
      for resident in seen.running[outset.to] { outset.residents.push_unique(resident) }
    }
  }
}
