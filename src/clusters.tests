// The clusters that the tests of more than one rule simulate.
import random
import ./autoscaler { Autoscaler }
import ./checks { run_checked }
import ./jobs { Job }
import ./machine { MachineId }
import ./money { Dollars }
import ./network { Faults, Outage }
import ./provider { Ask }
import ./rooms { Room }
import ./samples {
  anchored, calm, job, job_names, job_positions, random_job, random_rooms, random_time, room,
}
import ./scenario { Arrival, ListedMachine, Scenario }
import ./scheduler { RetryTime }
import ./simulation { Simulation, replace_autoscaler, send }

// The first machine costs the most.
pub fn cluster(
  rooms: [Room],
  take arrivals: List<Arrival> = [],
  take outages: List<Outage> = [],
) -> Scenario {
  machines = List.filled_by(rooms.size, id => ListedMachine {
    name: "m{id}",
    price: Dollars.units(rooms.size - id),
    room: rooms[id],
  })

  Scenario { machines, job_positions: job_positions(rooms, arrivals), arrivals, outages }
}

pub fn with_startups(take setting: Scenario, startup: Duration) -> Scenario {
  for edit listed in setting.machines { listed.startup = startup }

  setting
}

// Cuts off a machine just as a job is sent to it on a calm network. That loses the order, or else
// only the answer.
pub fn outage_at(
  machine: MachineId,
  sent_at: Duration,
  has_started: Bool,
  until: Duration?,
) -> Outage {
  Outage { machine, from: sent_at + if has_started { 2ms } else { 0s }, until }
}

// Job a moves from machine 0 to machine 1, one of which is cut off for good. The drain begins at
// 1 s, and takes eight messages of 1 ms each.
pub fn cut_off_during_move(
  machine: MachineId,
  first_lost: Int,
  retry_after: RetryTime? = none,
) -> Simulation {
  rooms: List<Room> = [room(4, [job("a", 1)]), anchored(4)]
  outage = Outage { machine, from: 1s + 1ms * first_lost, until: none }
  var world = Simulation(cluster(rooms, outages: [outage]), calm, retry_after)
  run_checked(edit world, 5m)
  world
}

// Machine 0 costs a cent a second and takes 1m to start. It's released, and then asked for at 100
// s.
pub fn rented_by_hand(take outages: List<Outage> = []) -> Simulation {
  arrivals: List<Arrival> = [Arrival { at: 90s, job: job("web", 4) }]
  var setting = cluster([room(4, [job("a", 1, ends: 1ms)])], arrivals, outages)
  setting.machines[0].price = 36
  setting.machines[0].startup = 1m
  var world = Simulation(setting, calm)

  // It's told of no offers, so it leaves the machine alone.
  replace_autoscaler(edit world, Autoscaler([36]))
  world.run(100s)
  send(edit world, :rent(Ask { machine: 0, term: 1, job: "web" }), 100s)
  world
}

// A job arrives at 1:05 and is sent to the last machine. It's tried again every two minutes.
pub fn retrying(rooms: [Room], take outages: List<Outage>, is_pinned: Bool = false) -> Simulation {
  arrivals: List<Arrival> = [Arrival { at: 65s, job: job("new", 1, is_pinned: is_pinned) }]
  Simulation(with_startups(cluster(rooms, arrivals, outages), 1m), calm, 2m)
}

// Random clusters

// Outages, new jobs and ends come early, so that they often fall in the middle of a drain.
pub fn random_cluster(edit rng: random.Rng) -> Scenario {
  rooms = random_rooms(edit rng, rng.between(2, 5))
  outages = List.filled_by(rng.below(3), _ => {
    from = random_time(edit rng, 60s)
    until: Duration? = if rng.chance(0.3) { none } else { from + 1s * rng.between(1, 150) }
    Outage { machine: rng.below(rooms.size), from, until }
  })

  known = job_names(rooms) + ["new0", "new1"]
  arrivals = List.filled_by(rng.below(6), number => {
    at = random_time(edit rng, 60s)
    Arrival { at, job: random_job(edit rng, "new{number}", known, at) }
  })

  var made = cluster(rooms, arrivals.sorted_by(arrival => arrival.at), outages)
  for edit listed in made.machines {
    // There are few prices, so that some tie, and one of them is nothing.
    listed.price = Dollars.units(12_345 * rng.below(6))
  }

  made
}

// Most machines can be rented again, and jobs come and go for long enough that some are, twice
// over.
pub fn growing_cluster(edit rng: random.Rng) -> Scenario {
  var rooms = random_rooms(edit rng, rng.between(2, 5))
  for edit space in rooms {
    if rng.chance(0.6) { space = space.emptied() }
  }

  outages = List.filled_by(rng.below(3), _ => {
    from = 1ms * rng.below(240_000)
    until: Duration? = if rng.chance(0.3) { none } else { from + 1s * rng.between(1, 150) }
    Outage { machine: rng.below(rooms.size), from, until }
  })

  arrivals = List.filled_by(rng.between(1, 10), number => {
    at = 30s * rng.between(1, 8) + random_time(edit rng, 5s)
    drawn = random_job(edit rng, "new{number}", ["new0", "new1"], at)
    ends: Duration? = if rng.chance(0.7) { at + 1s * rng.between(1, 90) } else { none }
    Arrival { at, job: Frozen.of(Job { ..drawn, ends }) }
  })

  var made = cluster(rooms, arrivals.sorted_by(arrival => arrival.at), outages)
  for edit listed in made.machines {
    listed.price = Dollars.units(12_345 * rng.below(9))
    if rng.chance(0.85) { listed.startup = random_time(edit rng, 40s) * rng.below(2) }
  }

  made
}

// A random cluster that tries jobs again. Some of its outages begin just before or just after a job
// starts, which takes a trial run to find.
pub fn random_retrying(edit rng: random.Rng, faults: Faults) -> Simulation {
  var setting = if rng.chance(0.5) { random_cluster(edit rng) } else { growing_cluster(edit rng) }
  for edit arrival in setting.arrivals {
    ends = arrival.job.ends.map(end => end + 90s * rng.below(4))
    arrival.job = Frozen.of(Job { ..arrival.job, ends, is_pinned: rng.chance(0.2) })
  }

  retry_after = RetryTime(1m + random_time(edit rng, 1m) * rng.below(2))
  var since = 0s
  for _ in 0..rng.between(1, 3) {
    var trial = Simulation(setting, faults, retry_after)
    trial.run(4m)
    starts = trial.log.filter_map(entry => {
      if entry.at <= since { return none }
      if entry.event is :placed(_, id) | :moved(_, id) { (entry.at, id) } else { none }
    })

    (at, machine) = rng.choice(starts) else break
    until: Duration? = if rng.chance(0.25) { none } else { at + 1s * rng.between(50, 200) }
    setting.outages.push(Outage { machine, from: at + 1ms * rng.below(2), until })
    since = at
  }

  Simulation(setting, faults, retry_after)
}

// The kinds of random cluster, and how long each is run. A storm lasts for `storm`. Any other
// network is mended before `mended_by`, and has until `recovered_by` to settle. Reports are read
// for `audit`.
// Give each kind a test of its own: with `each`, they'd share one test's budget of seeds.
pub table Kind | storm: Duration | mended_by: Duration | recovered_by: Duration | audit: Duration {
  shrinking    | 15m             | 6m                  | 9m                     | 4m
  growing      | 20m             | 8m                  | 15m                    | 6m
  retrying     | 20m             | 12m                 | 18m                    | 8m
}

pub fn random_world(kind: Kind, edit rng: random.Rng, faults: Faults) -> Simulation {
  match kind {
    :shrinking => Simulation(random_cluster(edit rng), faults)
    :growing => Simulation(growing_cluster(edit rng), faults)
    :retrying => random_retrying(edit rng, faults)
  }
}
