// Rule 9: with --retry-after, a job doesn't go on waiting for a silent machine. By rule 4, only one
// of its tries is left running.
import random
import server/scenarios
import ../checks { expect_at_rest, layout, run_checked }
import ../clusters {
  cluster, cut_off_during_move, outage_at, random_retrying, retrying, with_startups,
}
import ../inputs { Input, JobInput, MachineInput, cut_off, three_machines }
import ../jobs { Job }
import ../main { expect_final, perfect }
import ../network { Outage }
import ../report
import ../rooms { Room }
import ../samples { anchored, calm, job, random_faults, room }
import ../scenario { Arrival }
import ../simulation { Simulation, lose_next_message, next_message, step }

// The command

test "a job is tried on the next cheapest machine once its time is up" with scenarios {
  expect_final(three_machines, "--retry-after 2m --for 12m10s --log {perfect}", [
    "0:10:00  web arrives",
    "0:12:00  web is tried again: cheap isn't answering",
    "0:12:00  web is placed on mid",
    "",
    "cheap runs db-1",
    "dear runs db-2",
    "mid runs db-3, web",
    "Rented again: 0",
  ])
}

test "a job isn't tried again early, or without the option" with scenarios {
  options = each("--retry-after 2m --for 11m50s", "--for 8h")
  expect_final(three_machines, "{options} {perfect}", [
    "cheap runs db-1", "dear runs db-2", "mid runs db-3", "Rented again: 0", "Never ran: web",
  ])
}

test "a job is tried as often as needed" with scenarios {
  var input = three_machines
  input.machine("mid").outages = cut_off("11m58s")
  expect_final(input, "--retry-after 2m --for 30m {perfect}", [
    "cheap runs db-1",
    "dear runs db-2, web",
    "mid runs db-3",
    "Rented again: 0",
  ])
}

test "a job stays with a machine that answers in time" with scenarios {
  var input = three_machines
  input.machine("cheap").outages = cut_off("10m", "13m")
  expect_final(input, "--retry-after 5m --for 30m {perfect}", [
    "cheap runs db-1, web",
    "dear runs db-2",
    "mid runs db-3",
    "Rented again: 0",
  ])
}

const stranded = Input {
  machines: [
    MachineInput { name: "cheap", price: 0.1, cpu: 4, labels: ["ssd"], outages: cut_off("10m") },
    MachineInput { name: "plain", price: 0.2, cpu: 4, startup: "1m" },
    MachineInput { name: "fast", price: 0.4, cpu: 4, labels: ["ssd"], startup: "1m" },
  ],
  jobs: [
    JobInput { name: "db", cpu: 1, on: "cheap", pinned: true },
    JobInput { name: "index", cpu: 2, needs: ["ssd"], pinned: true, arrives: "10m" },
  ],
}

test "a pinned job is tried again too, and may rent a machine" with scenarios {
  expect_final(stranded, "--retry-after 60s --for 30m {perfect}", [
    "cheap runs db", "plain is released", "fast runs index", "Rented again: 1",
  ])
}

const short_lived = Input {
  machines: [
    MachineInput { name: "cheap", price: 0.1, cpu: 4, outages: cut_off("10m") },
    MachineInput { name: "spare", price: 0.4, cpu: 4, startup: "0s" },
  ],
  jobs: [
    JobInput { name: "db", cpu: 1, on: "cheap", pinned: true },
    JobInput { name: "report", cpu: 2, arrives: "10m", ends: "11m30s" },
  ],
}

test "a job that has ended isn't tried again" with scenarios {
  expect_final(short_lived, "--retry-after 2m --for 30m --log {perfect}", [
    "0:00:01  draining spare: it's empty",
    "0:00:02  spare is released",
    "0:10:00  report arrives",
    "",
    "cheap runs db",
    "spare is released",
    "Rented again: 0",
    "Never ran: report",
  ])
}

// Whole runs

test "a job that's tried again rents at once, though the autoscaler has yet to find the silence" {
  at = 1s * each(61..70)
  arrivals: List<Arrival> = [Arrival { at, job: job("new", 1) }]
  setting = cluster([room(4), anchored(4, "x")], arrivals, [outage_at(1, at, false, none)])
  var world = Simulation(with_startups(setting, 1m), calm, 1m)
  run_checked(edit world, 5m)
  expect world.provider.renewals.map(each => each.at) == [at + 61001ms]
  expect report.summary(world).ends_with("Longest wait: 0:02:03, for new.\n")
}

test "a job's wait ends when it first runs, even if it's tried again" {
  var world = retrying([room(4), anchored(4, "y")], [outage_at(1, 65s, true, none)])
  run_checked(edit world, 10m)
  expect layout(world) == ["new", "y new"]
  expect report.summary(world).ends_with("Longest wait: 0:00:00, for new.\n")
}

test "a job that a drain is moving isn't tried again" {
  (machine, first_lost) = (each(0, 1), each(1..=9))
  expect cut_off_during_move(machine, first_lost, 1m).log
    == cut_off_during_move(machine, first_lost).log
}

// Only one try is left running

test "when its first machine is back, a job runs only where it was tried again" {
  has_started = each(true, false)
  outages: List<Outage> = [outage_at(1, 65s, has_started, 5m + 1s * each(0..2))]
  var world = retrying([anchored(4, "x"), anchored(4, "y")], outages, is_pinned: each(true, false))
  run_checked(edit world, 299s)
  expect layout(world) == ["x new", if has_started { "y new" } else { "y" }]
  run_checked(edit world, 315s)
  expect layout(world) == ["x new", "y"]
  expect world.log.any(entry => entry.event == :placed("new", 1)) == has_started
}

test "an earlier try is stopped even if the later one's machine has just been cut off" {
  outages: List<Outage> = [
    outage_at(1, 65s, true, 5m),
    Outage { machine: 0, from: 186s, until: none },
  ]
  var world = retrying([anchored(4, "x"), anchored(4, "y")], outages)
  run_checked(edit world, 6m)
  expect layout(world) == ["x new", "y"]
}

test "an earlier try is stopped even if a drain has moved it" {
  rooms: List<Room> = [
    anchored(4, "x"),
    anchored(4, "y"),
    room(4, [job("z", 1, is_pinned: true, ends: 150s)]),
  ]

  // Only the autoscaler hears that the job has started on machine 2.
  var world = retrying(rooms, [])
  world.run(65s)
  while world.now < 4m {
    if next_message(world) is some(:reply(:scheduler, reply)) and reply.status.machine == 2 {
      lose_next_message(edit world)
    } else {
      expect step(edit world, 4m)
    }
  }

  run_checked(edit world, 5m)
  expect world.log.any(entry => entry.event == :moved("new", 1))
  expect layout(world) == ["x new", "y", "gone"]
  expect_at_rest(world, is_retrying: true)
}

test "a job that found no other machine runs once on its first, when that's back" {
  var world = retrying([anchored(4, "y")], [outage_at(0, 65s, each(true, false), 5m)])
  run_checked(edit world, 10m)
  expect layout(world) == ["y new"]
  expect world.log.count(entry => entry.event is :tried_again(_, _)) == 1
  expect world.log.count(entry => entry.event is :placed(_, _)) == 1
}

test "a job stops waiting for room once its first try turns out to be running" {
  full = room(4, [job("x", 1, is_pinned: true), job("batch", 3, ends: 6m)])
  var world = retrying([full, anchored(4, "y")], [outage_at(1, 65s, true, 5m)])
  run_checked(edit world, 10m)
  expect layout(world) == ["x", "y new"]
}

test "a second try is withdrawn once the first turns out to be running, unless it has started" {
  has_started = each(true, false)
  outages: List<Outage> = [
    outage_at(1, 65s, true, 4m),
    outage_at(0, 185s, has_started, each(5m, 8m)),
  ]
  var world = retrying([anchored(4, "x"), anchored(4, "y")], outages)
  run_checked(edit world, 10m)
  expect layout(world) == if has_started { ["x new", "y"] } else { ["x", "y new"] }
  expect world.log.count(entry => entry.event is :tried_again(_, _)) == 1
}

// Random clusters

test "until an order is slow to be answered, a run is the same as one without retries" (seed: u32) {
  set_time_limit(120s)
  var rng = random.new(seed)
  faults = random_faults(edit rng)
  var world = random_retrying(edit rng, faults)
  var plain = Simulation(world.scenario, faults)
  loop {
    next = next_message(world)
    if next is some(:demand(told)) and not told.retries.on_standby.is_empty() { break }
    if not step(edit world, 8m) or world.log.any(entry => entry.event is :tried_again(_, _)) {
      break
    }

    expect step(edit plain, 8m) and plain.log == world.log
    expect plain.network.traffic == world.network.traffic
  }
}

test "if every new job ends before its retry, a run is the same as one without retries" (
  seed: u32,
) {
  set_time_limit(120s)
  var rng = random.new(seed)
  faults = random_faults(edit rng)
  var setting = random_retrying(edit rng, faults).scenario
  for edit arrival in setting.arrivals {
    arrival.job = Frozen.of(Job { ..arrival.job, ends: arrival.at + 5m })
  }

  var world = Simulation(setting, faults, 5m), plain = Simulation(setting, faults)
  world.run(10m)
  plain.run(10m)
  expect world.log == plain.log and world.network.traffic == plain.network.traffic
}
