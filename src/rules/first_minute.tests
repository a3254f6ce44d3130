// Rule 11: in the first minute, a job waits for the cheaper machines' first answers.
import random
import server/scenarios { CommandResult, run_command }
import ../checks { layout, rented_machines, run_checked }
import ../clusters { cluster, random_cluster }
import ../inputs { Input, JobInput, MachineInput, cut_off }
import ../machine { Lease, MachineId }
import ../main { expect_final, perfect, with_tool }
import ../money { Dollars }
import ../network { Outage }
import ../rooms { Room }
import ../samples { anchored, calm, job, random_faults, room }
import ../scenario { Arrival }
import ../scheduler { Rig, Scheduler, destinations }
import ../simulation { Entry, Simulation, next_message, step }
import ../witness { is_over }

// The command

const two_empty_machines = Input {
  machines: [
    MachineInput { name: "gpu", price: 2.5, cpu: 4 },
    MachineInput { name: "cheap", price: 0.1, cpu: 4 },
  ],
  jobs: [JobInput { name: "db", cpu: 1, pinned: true }],
}

test "a job that arrives at once goes to the cheapest machine, whichever answers first"
    with scenarios {
  with_tool(() => {
    expect run_command("--final --for 30m --seed {each(1..=10)}", input: two_empty_machines.text())
      == CommandResult { stdout: "gpu is released\ncheap runs db\nRented again: 0\n" }
  })
}

test "a job waits for a cheaper machine's first answer" with scenarios {
  var input = two_empty_machines
  input.machine("cheap").outages = cut_off("0s", "40s")
  expect_final(input, "--for 30m {perfect}", [
    "gpu is released", "cheap runs db", "Rented again: 0",
  ])
}

test "that wait is over after a minute, and a job that ends by then doesn't wait" with scenarios {
  var input = two_empty_machines
  input.machine("cheap").outages = cut_off("0s")
  input.jobs.push(JobInput { name: "ping", cpu: 1, ends: "30s" })
  expect_final(input, "--for 70s {perfect}", [
    "gpu runs db", "cheap runs no job", "Rented again: 0",
  ])
}

// The scheduler alone

test "a machine that's starting up, or turns out to be released, holds up no job" {
  var rig = Rig(Scheduler([1, 2]), [room(4), room(4)])
  rig.submit([job("a", 1)])
  rig.tick(0s, cut_off: [0])
  expect rig.tick_unheard(1s).drains.waiting == [job("a", 1)]
    and destinations(rig.scheduler).is_empty()

  if each(true, false) {
    rig.scheduler.forget(0, 0)
  } else {
    rig.scheduler.hear_leases([Lease { machine: 0, term: 1, ready_at: 30s }])
  }

  rig.tick(2s)
  expect rig.contents() == ["", "a"]
}

test "a job isn't held for one that's waiting for a cheaper machine's first answer" {
  var rig = Rig(Scheduler([1, 2]), [room(4), room(4)])
  rig.submit([job("db", 4)])
  rig.tick(0s, cut_off: [0])
  rig.submit([job("ping", 1, ends: 30s)])
  rig.tick_unheard(5s)
  expect destinations(rig.scheduler) == Map.of_pairs([("ping", 1)])
}

// Whole runs

test "a job that waited out the first minute gets the room that a brief one has just left" {
  rooms: List<Room> = [anchored(4, "x"), anchored(4, "y"), anchored(4, "z")]
  arrivals = [job("db", 3), job("ping", 3, ends: 59s)].map(each => Arrival { at: 0s, job: each })
  var world =
    Simulation(cluster(rooms, arrivals, [Outage { machine: 2, from: 0s, until: none }]), calm)
  run_checked(edit world, 58s)
  expect layout(world) == ["x", "y ping", "z"]
  run_checked(edit world, 61s)
  expect layout(world) == ["x", "y db", "z"]
}

// Random clusters

test "in the first minute, no job that outlasts it passes over a machine that has yet to answer" (
  seed: u32,
) {
  set_time_limit(120s)
  var rng = random.new(seed)
  var world = Simulation(random_cluster(edit rng), random_faults(edit rng))
  prices = world.scenario.machines.map(listed => listed.price)
  var answered = Set<MachineId>(), logged_count = 0
  loop {
    if next_message(world) is some(:reply(:scheduler, reply)) { answered.add(reply.status.machine) }

    if not step(edit world, 1m) { break }
    for entry in world.log[logged_count..] {
      :placed(name, to) = entry.event else continue
      if world.scenario.arrivals.any(each => each.job.name == name and is_over(each.job, 1m)) {
        continue
      }

      cheaper = rented_machines(world)
        .map(host => host.status.machine)
        .filter(id => prices[id] < prices[to])
      expect cheaper.filter(id => not answered.has(id)) == []
    }

    logged_count = world.log.size
  }
}

test "a job waits for cheaper machines' first answers as long as it should, and no longer" (
  seed: u32,
) {
  set_time_limit(120s)
  var rng = random.new(seed)
  rooms = List.filled_by(rng.between(1, 4), id => room(rng.between(1, 4), [
    job("anchor{id}", 0, is_pinned: true),
  ]))
  ids = List.filled_by(rooms.size, id => id)
  prices = ids.map(_ => Dollars.units(rng.below(3)))
  answers_at = ids.map(_ => 2s * rng.below(45) * rng.below(2))
  outages = ids.map(id => Outage { machine: id, from: 0s, until: answers_at[id] })

  at = 1s * rng.below(55) * rng.below(2)
  new = job("new", 2, is_pinned: true, ends: rng.choice([58s, 60s, 60001ms, 1h]) else 1h)
  var setting = cluster(rooms, [Arrival { at, job: new }], outages)
  for id in ids { setting.machines[id].price = prices[id] }

  var world = Simulation(setting, calm), expected: Entry? = none
  world.run(2m)
  for second in at.seconds()..120 {
    now = 1s * second
    best = ids.filter(id => answers_at[id] < now and rooms[id].cpu >= 2).min_by(id => prices[id])
      else continue
    is_held = now < 1m
      and not is_over(new, 1m)
      and ids.any(id => prices[id] < prices[best] and answers_at[id] >= now)
    if is_held { continue }
    if not is_over(new, now + 1ms) {
      expected = Entry { at: now + 1ms, event: :placed("new", best) }
    }

    break
  }

  expect world.log.first_where(entry => entry.event is :placed(_, _)) == expected
}
