// Rule 6: the report is true. main.tests has its exact words, and outcome.tests each of its
// reasons.
import random
import ../checks { layout, rented_machines, run_audited }
import ../clusters { Kind, cluster, random_cluster, random_world, rented_by_hand }
import ../model { can_all_move }
import ../network { Outage }
import ../outcome
import ../report
import ../rooms { Room }
import ../samples { anchored, calm, job, random_faults, random_time, room, stormy }
import ../scenario { Arrival }
import ../simulation { Simulation }
import ../witness { Witness }

test "a job that ends on its way to a machine isn't said to have moved or been placed" {
  rooms: List<Room> = [room(4, [job("a", 1, ends: 1004ms)]), anchored(4)]

  // Each order is sent while its job is alive, and is carried out just after.
  arrivals: List<Arrival> = [Arrival { at: 5s, job: job("brief", 1, ends: 5001ms) }]
  var world = Simulation(cluster(rooms, arrivals), calm), seen = Witness(world)
  run_audited(edit world, edit seen, 1004ms)
  expect layout(world) == ["", "anchor a?"]
  run_audited(edit world, edit seen, 1m)
  expect layout(world) == ["gone", "anchor"]
  expect not world.log.any(entry => entry.event is :moved(_, _) | :placed(_, _))
}

test "the report names a machine that's starting up, even if it's cut off" {
  var world = rented_by_hand([Outage { machine: 0, from: 1m, until: none }])
  world.run(160s)
  text = report.summary(world)
  expect text.contains("\nRented again:\n  m0  $36.00/h  at 0:01:40 for web\n")
  expect text.contains("\nStill rented:\n  m0  $36.00/h  it's starting up\n")
  expect text.contains("  web  it would fit on m0, which is starting up\n")
  expect not text.contains("Released:") and not text.contains("Longest wait")
}

// Random clusters

test "wherever a run is cut short, the job that's blamed really can't move" (seed: u32) {
  set_time_limit(120s)
  var rng = random.new(seed)
  var world = Simulation(random_cluster(edit rng), stormy(seed))
  for stop in 0..20 {
    world.run(7300ms * stop)
    text = report.summary(world)
    for kept in outcome.remaining(world) {
      :blocked(obstacle) = kept.keeper else continue
      slots = world.machines[kept.machine].status.room.slots
      running = slots.filter(slot => not slot.is_reserved).map(slot => slot.job)
      others = rented_machines(world)
        .map(host => host.status)
        .filter(
          status => status.machine != kept.machine
            and not status.is_closed
            and not world.network.is_cut_off(status.machine, world.now)
            and world.autoscaler.drains.all(each => each.source != status.machine)
        )

      companions = if obstacle.cause is :crowded_out(ahead) { ahead } else { [] }
      blamed = companions + [obstacle.job]
      expect blamed.all(each => running.has(each))
      expect text.lines().any(
        line => line.words().first() == "m{kept.machine}"
          and line.words().get(2) == obstacle.job.name
      )
      expect not can_all_move(blamed, others.map(status => status.room))
    }
  }
}

fn audit_at_random_stops(kind: Kind, seed: u32) {
  var rng = random.new(seed)
  faults = random_faults(edit rng)
  var world = random_world(kind, edit rng, faults)
  var seen = Witness(world)
  while world.now < kind.audit {
    // A cluster that only shrinks is stopped most often at first, when most is going on.
    gap = if kind == :shrinking {
      random_time(edit rng, 2s + world.now / 2)
    } else {
      1ms * rng.below(20_000)
    }

    run_audited(edit world, edit seen, world.now + gap)
  }
}

test "on any network, wherever a run is cut short, the report says what really happened" (
  seed: u32,
) {
  set_time_limit(120s)
  audit_at_random_stops(:shrinking, seed)
}

test "wherever a run that rents machines is cut short, the report says what really happened" (
  seed: u32,
) {
  set_time_limit(120s)
  audit_at_random_stops(:growing, seed)
}

test "with retries, wherever a run is cut short, the report says what really happened" (seed: u32) {
  set_time_limit(120s)
  audit_at_random_stops(:retrying, seed)
}

test "a machine isn't said to be draining because another try of its job is moving" {
  audit_at_random_stops(:retrying, each<u32>(2370466004, 107))
}
