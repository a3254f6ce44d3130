// Rule 8: a job that has nothing to count on rents a machine.
import random
import server/scenarios
import ../checks { layout, run_checked }
import ../clusters { cluster, rented_by_hand, with_startups }
import ../inputs { Input, JobInput, MachineInput, cut_off }
import ../jobs { Job }
import ../machine { Lease, Machine, Request }
import ../main { expect_final }
import ../model { rentals_for }
import ../money { Dollars }
import ../network { Faults, Outage }
import ../report
import ../rooms { Room, Slot }
import ../samples { calm, job, random_job, random_rooms, room }
import ../scenario { Arrival }
import ../scheduler { Rig, Scheduler }
import ../simulation { Simulation, send }

// The command

const sizes = Input {
  machines: [
    MachineInput { name: "base", price: 0.1, cpu: 2 },
    MachineInput { name: "big", price: 0.8, cpu: 8, startup: "2m" },
    MachineInput { name: "small", price: 0.2, cpu: 4, startup: "2m" },
    MachineInput { name: "twin", price: 0.2, cpu: 4, startup: "2m" },
    MachineInput { name: "tiny", price: 0.05, cpu: 1, startup: "2m" },
  ],
  jobs: [
    JobInput { name: "db", cpu: 2, on: "base", pinned: true },
    JobInput { name: "web", cpu: 3, arrives: "10m" },
  ],
}

test "a waiting job rents the cheapest machine that it fits, which then starts up" with scenarios {
  expect_final(sizes, "--for 30m", [
    "base runs db", "big is released", "small runs web", "twin is released", "tiny is released",
    "Rented again: 1",
  ])
  expect_final(sizes, "--for 11m", [
    "base runs db",
    "big is released",
    "small is starting up",
    "twin is released",
    "tiny is released",
    "Rented again: 1",
    "Never ran: web",
  ])
}

const replicas = Input {
  machines: [
    MachineInput { name: "large", price: 0.8, cpu: 16, startup: "1m" },
    MachineInput { name: "mid", price: 0.3, cpu: 4, startup: "3m" },
    MachineInput { name: "small", price: 0.2, cpu: 4, startup: "1m" },
  ],
  jobs: [
    JobInput { name: "web-1", cpu: 2, group: "web", apart_from: ["web"], arrives: "10m" },
    JobInput { name: "web-2", cpu: 2, group: "web", apart_from: ["web"], arrives: "10m" },
    JobInput { name: "mail", cpu: 2, arrives: "10m" },
  ],
}

test "a burst rents all that it needs at once" with scenarios {
  expect_final(replicas, "--for 14m --loss 0 --duplicates 0", [
    "large is released",
    "mid runs web-2",
    "small runs web-1, mail",
    "Rented again: 2",
  ])
}

const twice = Input {
  machines: [
    MachineInput { name: "plain", price: 0.1, cpu: 8, startup: "1m" },
    MachineInput { name: "gpu", price: 2.5, cpu: 8, labels: ["gpu"], startup: "3m" },
  ],
  jobs: [
    JobInput { name: "train-1", cpu: 4, needs: ["gpu"], arrives: "20m", ends: "50m" },
    JobInput { name: "train-2", cpu: 4, needs: ["gpu"], arrives: "80m" },
  ],
}

test "a machine is rented as often as it is needed, on a bad network" with scenarios {
  expect_final(twice, "--for 2h --loss 30 --duplicates 60 --delay 5s", [
    "plain is released", "gpu runs train-2", "Rented again: 2",
  ])
}

const deadline = Input {
  machines: [
    MachineInput { name: "old", price: 0.05, cpu: 4 },
    MachineInput { name: "slow", price: 0.1, cpu: 4, startup: "30m" },
    MachineInput { name: "quick", price: 0.4, cpu: 4, startup: "1m" },
  ],
  jobs: [
    JobInput { name: "huge", cpu: 99, arrives: "9m" },
    JobInput { name: "report", cpu: 2, arrives: "10m", ends: "30m" },
  ],
}

test "a job rents no machine that it can't use, or that would be too late" with scenarios {
  expect_final(deadline, "--for 20m", [
    "old is released", "slow is released", "quick runs report", "Rented again: 1",
    "Never ran: huge",
  ])
}

const dud = Input {
  machines: [
    MachineInput { name: "cheap", price: 0.1, cpu: 4, outages: cut_off("5m"), startup: "1m" },
    MachineInput { name: "dear", price: 0.4, cpu: 4, startup: "1m" },
  ],
  jobs: [JobInput { name: "web", cpu: 2, arrives: "10m" }],
}

test "a job stops counting on a machine that never answers" with scenarios {
  expect_final(dud, "--for 30m", ["cheap runs no job", "dear runs web", "Rented again: 2"])
}

const passing = Input {
  machines: [
    MachineInput { name: "base", price: 0.1, cpu: 4 },
    MachineInput { name: "extra", price: 0.4, cpu: 4, startup: "0s" },
  ],
  jobs: [
    JobInput { name: "web", cpu: 2, arrives: "10m" },
    JobInput { name: "db", cpu: 2, on: "base", pinned: true },
    JobInput { name: "batch", cpu: 2, on: "base", pinned: true, ends: "30m" },
  ],
}

test "a machine goes again when it isn't needed" with scenarios {
  expect_final(passing, "--for 1h", ["base runs web, db", "extra is released", "Rented again: 1"])
}

// The scheduler alone

test "the autoscaler is told which jobs have no machine, oldest first, and where the others went" {
  var rig = Rig(Scheduler([1], can_grow: true), [room(4)])
  rig.tick(0s)

  // The machine has filled up since then, so it refuses the first job.
  (first, second, third) = (job("first", 3), job("second", 3), job("third", 1))
  rig.meddle(0, :place(job("other", 2)))
  rig.submit([first, second, third])
  told = rig.tick(1s)
  expect told.rentals.unassigned == [second, third]
    and told.rentals.placements.map(each => each.job) == [first]
  later = rig.tick(2s)
  expect later.rentals.unassigned == [first, second]
    and later.rentals.placements.map(each => each.job) == [third]
  expect rig.tick(72s).rentals.placements == []
}

test "a machine that's rented again takes its place by price, whatever is heard of its last rental" {
  var rig = Rig {
    scheduler: Scheduler([1, 2]),
    machines: [Machine(0, room(4), 1), Machine(1, room(4))],
  }

  if each(true, false) { rig.scheduler.forget(0, 0) }
  rig.scheduler.hear_leases([Lease { machine: 0, term: 1 }])
  rig.scheduler.forget(0, 0)
  rig.submit([job("a", 1)])
  for now in [0s, 1s] { rig.tick(now) }

  expect rig.contents() == ["a", ""]
}

// Whole runs

test "a machine that's rented again is billed at once, and takes no job until it's ready" {
  var world = rented_by_hand()
  place = Request { caller: :scheduler, term: 1, serial: 1, order: :place(job("web", 4)) }
  send(edit world, :request(0, place), 159s)
  world.run(160s)
  expect layout(world) == [""] and not report.timeline(world).contains("is ready")

  send(edit world, :request(0, place), 161s)
  world.run(1h)
  expect report.timeline(world).ends_with(
    "0:01:40  m0 is rented again for web\n0:02:40  m0 is ready\n0:02:41  web is placed on m0\n"
  )

  // It was unrented from 2.001 s to 100.001 s.
  expect report.summary(world).starts_with("Released 0 of 1 machine, and saved $0.98 in 1:00:00.")
  expect report.summary(world).ends_with(" duplicated.\nLongest wait: 0:01:11, for web.\n")
}

test "a machine's outages apply again once it's rented" {
  var world = rented_by_hand([Outage { machine: 0, from: 1m, until: none }])
  expect not world.network.is_cut_off(0, world.now)
  world.run(101s)
  expect world.network.is_cut_off(0, world.now)
}

test "a job counts on a machine that's being drained, and rents nothing" {
  rooms: List<Room> = [room(4), room(4, [job("a", 1, is_pinned: true, ends: 1m)])]

  // Machine 1 is found empty and closed at 1:01, and would be released a second later.
  arrivals: List<Arrival> = [Arrival { at: 1s * each(60..75), job: job("new", 4) }]
  var world = Simulation(with_startups(cluster(rooms, arrivals), 1m), calm)
  run_checked(edit world, 5m)
  expect layout(world) == ["gone", "new"]

  releases = world.log.count(entry => entry.event == :released(1))
  expect world.provider.renewals.size == releases
  if arrivals[0].at <= 61s { expect releases == 0 }
}

test "a job that was sent to a machine which then fell silent rents nothing" {
  // The job has to wait for machine 1, which is cut off at about the time that it's ready.
  arrivals: List<Arrival> = [Arrival { at: 1m, job: job("new", 4) }]
  from = 1s * each(121..=124) + 1ms * each(0..=3)
  setting = cluster([room(4), room(4)], arrivals, [Outage { machine: 1, from, until: none }])
  var world = Simulation(with_startups(setting, 1m), calm)
  run_checked(edit world, 10m)

  // It's ready at 2:01.001, answers at 2:02.001, and is sent the job at 2:03.
  expect layout(world)
    == if from <= 122002ms {
      ["new", ""]
    } else if from <= 123001ms {
      ["gone", ""]
    } else {
      ["gone", "new"]
    }
}

test "a machine that's starting up isn't drained or filled, and holds up no other drain" {
  rooms: List<Room> = [
    room(4, [job("a", 1, is_pinned: true, ends: 2m)]),
    room(4, [job("b", 1)], ["ssd"]),
    room(8, labels: ["gpu"]),
  ]
  arrivals: List<Arrival> = [Arrival { at: 1m, job: job("train", 1, needs: ["gpu"]) }]
  var setting = with_startups(cluster(rooms, arrivals), 10m)
  setting.machines[1].price = 0
  var world = Simulation(setting, calm)
  run_checked(edit world, 5m)
  expect layout(world) == ["gone", "b", ""] and world.provider.is_starting(2, 5m)
  expect not world.machines[2].status.is_closed
}

// Random clusters

test "a burst rents all that it needs at once, and no more" (seed: u32) {
  set_time_limit(120s)
  var rng = random.new(seed)
  var rooms = random_rooms(edit rng, rng.between(2, 8)).map(space => space.emptied())
  for id in 0..rooms.size {
    anchor = job("anchor{id}", rng.between(0, 4), is_pinned: true)
    if rng.chance(0.2) { _ = rooms[id].add(Slot { job: anchor, is_reserved: false }) }
  }

  burst = List.filled_by(rng.between(1, 12), number => {
    ends: Duration? = if rng.chance(0.3) { 6m + 2m * rng.below(3) } else { none }
    Frozen.of(Job { ..random_job(edit rng, "new{number}", ["new0", "new1"]), ends })
  })

  var setting = cluster(rooms, burst.map(each => Arrival { at: 3m, job: each }))
  for edit listed in setting.machines {
    listed.price = Dollars.units(rng.between(1, 4))
    if rng.chance(0.9) { listed.startup = 2m * rng.between(1, 3) }
  }

  var world = Simulation(setting, Faults { seed, loss: 10, duplicates: 50, max_delay: 1s })
  for until in [3m + 20s, 5m] {
    run_checked(edit world, until)
    expect world.provider.renewals.map(each => (each.machine, each.job)).sorted()
      == rentals_for(burst, setting.machines, 3m).sorted()
  }
}
