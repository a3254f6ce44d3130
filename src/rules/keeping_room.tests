// Rule 5, for a job that may yet be tried again: savings don't take the room that it will need.
import random
import server/scenarios { run_command }
import ../checks {
  expect_no_wanted_machine_goes, expect_no_wanted_room_goes, layout, run_checked, running_jobs,
}
import ../clusters { cluster, outage_at, retrying }
import ../inputs { Input, JobInput, MachineInput, cut_off }
import ../jobs { Job }
import ../machine { MachineId }
import ../main { expect_final, perfect, with_tool }
import ../model { may_run_together }
import ../network { Faults, Outage }
import ../outcome
import ../rooms { Room, Slot }
import ../samples { anchored, job, job_names, random_job, random_rooms, room, stormy }
import ../scenario { Arrival, Scenario }
import ../scheduler { Rig, Scheduler }
import ../simulation { Simulation, step }
import ../witness { is_over }

// The command

const emptying = Input {
  machines: [
    MachineInput { name: "cheap", price: 0.1, cpu: 4, outages: cut_off("10m") },
    MachineInput { name: "dear", price: 0.8, cpu: 4 },
    MachineInput { name: "tiny", price: 0.3, cpu: 1 },
  ],
  jobs: [
    JobInput { name: "db", cpu: 1, on: "cheap", pinned: true },
    JobInput { name: "batch", cpu: 1, on: "dear", pinned: true, ends: "10m20s" },
    JobInput { name: "web", cpu: 2, arrives: "10m" },
    JobInput { name: "cron", cpu: 1, on: "tiny", pinned: true, ends: "10m20s" },
  ],
}

test "a machine is kept for a job that's then tried again there" with scenarios {
  expect_final(emptying, "--retry-after 2m --for 30m {perfect}", [
    "cheap runs db", "dear runs web", "tiny is released", "Rented again: 0",
  ])
}

test "until a job is tried again, only the machines that it wouldn't fit on go" with scenarios {
  expect_final(emptying, "--retry-after 10m --for 19m {perfect}", [
    "cheap runs db", "dear runs no job", "tiny is released", "Rented again: 0", "Never ran: web",
  ])
}

test "nothing is kept for a job that ends by its retry, or without the option" with scenarios {
  (end, options) = each(("12m", "--retry-after 2m"), ("1h", ""))
  var input = emptying
  input.job("web").ends = end
  expect_final(input, "{options} --for 11m10s {perfect}", [
    "cheap runs db", "dear is released", "tiny is released", "Rented again: 0", "Never ran: web",
  ])
}

test "the report names the job that a machine is kept for until its retry" with scenarios {
  with_tool(() => {
    expect run_command("--retry-after 10m --for 19m {perfect}", input: emptying.text()).stdout
      .contains("  dear   $0.80/h  web is waiting, and would fit here\n")
  })
}

const filling = Input {
  machines: [
    MachineInput { name: "cheap", price: 0.1, cpu: 4, labels: ["ssd"], outages: cut_off("10m") },
    MachineInput { name: "fast", price: 0.4, cpu: 4, labels: ["ssd"] },
    MachineInput { name: "plain", price: 0.8, cpu: 4 },
  ],
  jobs: [
    JobInput { name: "db-1", cpu: 1, on: "cheap", pinned: true },
    JobInput { name: "db-2", cpu: 1, on: "fast", pinned: true },
    JobInput { name: "api", cpu: 2, on: "plain", apart_from: ["db-1"] },
    JobInput { name: "batch", cpu: 1, on: "plain", pinned: true, ends: "10m20s" },
    JobInput { name: "web", cpu: 3, needs: ["ssd"], arrives: "10m" },
  ],
}

test "no drain fills the room that a job needs for its next try" with scenarios {
  expect_final(filling, "--retry-after 5m --for 30m {perfect}", [
    "cheap runs db-1",
    "fast runs db-2, web",
    "plain runs api",
    "Rented again: 0",
  ])
}

test "a drain that leaves room for a job's next try goes ahead" with scenarios {
  var roomy = filling
  roomy.machine("fast").cpu = 6
  expect_final(roomy, "--retry-after 5m --for 12m {perfect}", [
    "cheap runs db-1",
    "fast runs db-2, api",
    "plain is released",
    "Rented again: 0",
    "Never ran: web",
  ])
}

// The scheduler alone

test "room is asked for once an order is slow, if its job will last until the tick of its retry" {
  var rig = Rig(Scheduler([1], retry_after: 119500ms), [room(4)])
  rig.tick(0s)

  ends = each(120700ms, 121s, 121001ms)
  new = job("new", 1, ends: ends)
  rig.submit([new])
  rig.tick_unheard(1s)
  expect rig.tick_unheard(5s).retries.on_standby == []
  for now in [6s, 61s, 120s] {
    expect rig.tick_unheard(now).retries.on_standby == if ends > 121s { [new] } else { [] }
  }

  expect rig.tick_unheard(121s).drains.waiting.size == if ends > 121s { 1 } else { 0 }
}

test "drains wait for a job's next try as they did for its first, even if it's to be the last" {
  var rig = Rig(Scheduler([1, 2], retry_after: 2m), [room(4), room(4)])
  rig.tick(0s)

  rig.submit([job("new", 1, ends: 3m)])
  expect rig.tick_unheard(1s).drains.complete_until == 1s
  expect rig.tick_unheard(70s).drains.complete_until == 71s
  expect rig.tick_unheard(121s).drains.complete_until == 1s
}

// Whole runs

test "a job that's to be tried again cancels a drain that's in its way" {
  rooms: List<Room> = [
    room(4, [job("a", 1, apart_from: ["y"]), job("x", 1, is_pinned: true, ends: 45s)]),
    room(4, [job("z", 1, apart_from: ["new"], is_pinned: true)]),
    anchored(4, "y"),
  ]

  // Machine 0 is closed, and its drain is waiting for machine 1.
  outages: List<Outage> = [
    outage_at(2, 65s, false, none),
    Outage { machine: 1, from: 44s, until: none },
  ]
  var world = retrying(rooms, outages)
  run_checked(edit world, 200s)
  expect world.log.any(entry => entry.event == :backed_out(0, :wanted_for("new")))
  expect layout(world) == ["a new", "z", "y"]
}

// Random clusters

// The last machine is the cheapest, and is cut off for good just as a job is sent to it. The others
// come free at about that time. The first has so many jobs that its drain may be in mid-course.
fn cluster_with_lost_order(edit rng: random.Rng) -> Scenario {
  var rooms = random_rooms(edit rng, rng.between(2, 4))
  for number in 0..rng.below(30) {
    filler = job("filler{number}", 0, memory: 3, group: "filler")
    _ = rooms[0].add(Slot { job: filler, is_reserved: false })
  }

  for at in 0..rooms.size {
    ends = 1s * rng.between(1, if at == 0 { 60 } else { 150 })
    holder = job("holder{at}", 0, memory: 0, is_pinned: true, ends: ends)
    _ = rooms[at].add(Slot { job: holder, is_reserved: false })
  }

  at = 1s * rng.between(20, 60)
  new = Frozen.of(Job { ..random_job(edit rng, "new", job_names(rooms)), ends: none })
  rooms.push(room(4, [job("anchor", 0, apart_from: ["filler"], is_pinned: true)], ["ssd"]))
  cluster(rooms, [Arrival { at, job: new }], [outage_at(rooms.size - 1, at, false, none)])
}

test "in a storm, a job that may be tried again comes before savings, like any other" (seed: u32) {
  set_time_limit(120s)
  var rng = random.new(seed)
  world = Simulation(cluster_with_lost_order(edit rng), stormy(seed), 2m)
  expect_no_wanted_machine_goes(world)
  expect_no_wanted_room_goes(world)
}

test "a job that may be tried again keeps every place it has, even from a drain in mid-course" (
  seed: u32,
) {
  set_time_limit(120s)
  var rng = random.new(seed)
  faults = Faults { seed, loss: 0, duplicates: 25, max_delay: 1s }
  var world = Simulation(cluster_with_lost_order(edit rng), faults, 3m)
  new = world.scenario.arrivals[0]
  time_for_news = 15s

  world.run(new.at)
  var places = Map<MachineId, Duration>()  // Since when it would have fitted on each.
  while step(edit world, new.at + 3m) and not running_jobs(world).has(new.job) {
    for id, host in world.machines {
      running = outcome.running_on(world, id).filter(each => not is_over(each, world.now))
      if world.provider.released_at.has(id) {
        expect places.swap_remove(id) is none or world.now - new.at < time_for_news
      } else if may_run_together(host.status.room, running + [new.job]) {
        _ = places.get_or_insert(id, world.now)
      } else if places.swap_remove(id) is some(since) {
        expect world.now - since < time_for_news
      }
    }
  }
}
