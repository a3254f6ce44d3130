// Whole runs, with the rules in NOTES.md checked against the real machines after every step.
import random
import ./checks {
  expect_at_rest, expect_no_wanted_machine_goes, expect_no_wanted_room_goes, layout,
  rented_machines, run_checked, running_jobs,
}
import ./clusters {
  cluster, cut_off_during_move, outage_at, random_cluster, random_retrying, with_startups,
}
import ./jobs { Job, SharedJob }
import ./model { may_run_together }
import ./money { Dollars }
import ./network { Outage, peek }
import ./outcome
import ./report
import ./rooms { Room, Slot }
import ./samples {
  anchored, calm, job, job_names, random_faults, random_job, random_rooms, room, stormy,
}
import ./scenario { Arrival }
import ./witness { is_over }

pub fn step(edit world: Simulation, until: Duration) -> Bool { world.step(until) }

// The message that the next step would deliver, or none if that step is a tick.
pub fn next_message(world: Simulation) -> Message? { peek(world.network, world.next_tick_at) }

pub fn lose_next_message(edit world: Simulation) { _ = world.network.receive(world.next_tick_at) }

pub fn send(edit world: Simulation, take message: Message, at: Duration) {
  world.network.send(message, at)
}

// Delivers the message at once, and loses any answer.
pub fn deliver(edit world: Simulation, take message: Message) {
  var out = Outbox {}
  world.deliver(message, edit out)
}

// Ends every fault and outage, and loses the messages that are on their way.
pub fn mend_network(edit world: Simulation) { world.network = Network(calm, []) }

pub fn submit(edit world: Simulation, take new: SharedJob) { world.scheduler.submit(new) }

pub fn scheduler_of(world: Simulation) -> read Scheduler { world.scheduler }

pub fn replace_scheduler(edit world: Simulation, take other: Scheduler) { world.scheduler = other }

pub fn replace_autoscaler(edit world: Simulation, take other: Autoscaler) {
  world.autoscaler = other
}

test "a job that's tried again rents at once, though the autoscaler has yet to find the silence" {
  at = 1s * each(61..70)
  arrivals: List<Arrival> = [Arrival { at, job: job("new", 1) }]
  setting = cluster([room(4), anchored(4, "x")], arrivals, [outage_at(1, at, false, none)])
  var world = Simulation(with_startups(setting, 1m), calm, 1m)
  run_checked(edit world, 5m)
  expect world.provider.renewals.map(each => each.at) == [at + 61001ms]
  expect report.summary(world).ends_with("Longest wait: 0:02:03, for new.\n")
}

// A job arrives at 1:05 and is sent to the last machine. It's tried again every two minutes.
fn retrying(rooms: [Room], take outages: List<Outage>, is_pinned: Bool = false) -> Simulation {
  arrivals: List<Arrival> = [Arrival { at: 65s, job: job("new", 1, is_pinned: is_pinned) }]
  Simulation(with_startups(cluster(rooms, arrivals, outages), 1m), calm, 2m)
}

test "when its first machine is back, a job runs only where it was tried again" {
  has_started = each(true, false)
  outages: List<Outage> = [outage_at(1, 65s, has_started, 5m + 1s * each(0..2))]
  var world = retrying([anchored(4, "x"), anchored(4, "y")], outages, is_pinned: each(true, false))
  run_checked(edit world, 299s)
  expect layout(world) == ["x new", if has_started { "y new" } else { "y" }]
  run_checked(edit world, 315s)
  expect layout(world) == ["x new", "y"]
  expect world.log.any(entry => entry.event == :placed("new", 1)) == has_started
}

test "an earlier try is stopped even if the later one's machine has just been cut off" {
  outages: List<Outage> = [
    outage_at(1, 65s, true, 5m),
    Outage { machine: 0, from: 186s, until: none },
  ]
  var world = retrying([anchored(4, "x"), anchored(4, "y")], outages)
  run_checked(edit world, 6m)
  expect layout(world) == ["x new", "y"]
}

test "a job that found no other machine runs once on its first, when that's back" {
  var world = retrying([anchored(4, "y")], [outage_at(0, 65s, each(true, false), 5m)])
  run_checked(edit world, 10m)
  expect layout(world) == ["y new"]
  expect world.log.count(entry => entry.event is :tried_again(_, _)) == 1
  expect world.log.count(entry => entry.event is :placed(_, _)) == 1
}

test "a job stops waiting for room once its first try turns out to be running" {
  full = room(4, [job("x", 1, is_pinned: true), job("batch", 3, ends: 6m)])
  var world = retrying([full, anchored(4, "y")], [outage_at(1, 65s, true, 5m)])
  run_checked(edit world, 10m)
  expect layout(world) == ["x", "y new"]
}

test "a second try is withdrawn once the first turns out to be running, unless it has started" {
  has_started = each(true, false)
  outages: List<Outage> = [
    outage_at(1, 65s, true, 4m),
    outage_at(0, 185s, has_started, each(5m, 8m)),
  ]
  var world = retrying([anchored(4, "x"), anchored(4, "y")], outages)
  run_checked(edit world, 10m)
  expect layout(world) == if has_started { ["x new", "y"] } else { ["x", "y new"] }
  expect world.log.count(entry => entry.event is :tried_again(_, _)) == 1
}

test "a job that's to be tried again cancels a drain that's in its way" {
  rooms: List<Room> = [
    room(4, [job("a", 1, apart_from: ["y"]), job("x", 1, is_pinned: true, ends: 45s)]),
    room(4, [job("z", 1, apart_from: ["new"], is_pinned: true)]),
    anchored(4, "y"),
  ]

  // Machine 0 is closed, and its drain is waiting for machine 1.
  outages: List<Outage> = [
    outage_at(2, 65s, false, none),
    Outage { machine: 1, from: 44s, until: none },
  ]
  var world = retrying(rooms, outages)
  run_checked(edit world, 200s)
  expect world.log.any(entry => entry.event == :backed_out(0, :wanted_for("new")))
  expect layout(world) == ["a new", "z", "y"]
}

test "a job's wait ends when it first runs, even if it's tried again" {
  var world = retrying([room(4), anchored(4, "y")], [outage_at(1, 65s, true, none)])
  run_checked(edit world, 10m)
  expect layout(world) == ["new", "y new"]
  expect report.summary(world).ends_with("Longest wait: 0:00:00, for new.\n")
}

test "a job that a drain is moving isn't tried again" {
  (machine, first_lost) = (each(0, 1), each(1..=9))
  expect cut_off_during_move(machine, first_lost, 1m).log
    == cut_off_during_move(machine, first_lost).log
}

test "an earlier try is stopped even if a drain has moved it" {
  rooms: List<Room> = [
    anchored(4, "x"),
    anchored(4, "y"),
    room(4, [job("z", 1, is_pinned: true, ends: 150s)]),
  ]

  // Only the autoscaler hears that the job has started on machine 2.
  var world = retrying(rooms, [])
  world.run(65s)
  while world.now < 4m {
    if next_message(world) is some(:reply(:scheduler, reply)) and reply.status.machine == 2 {
      lose_next_message(edit world)
    } else {
      expect step(edit world, 4m)
    }
  }

  run_checked(edit world, 5m)
  expect world.log.any(entry => entry.event == :moved("new", 1))
  expect layout(world) == ["x new", "y", "gone"]
  expect_at_rest(world, is_retrying: true)
}

test "until an order is slow to be answered, a run is the same as one without retries" (seed: u32) {
  set_time_limit(120s)
  var rng = random.new(seed)
  faults = random_faults(edit rng)
  var world = random_retrying(edit rng, faults)
  var plain = Simulation(world.scenario, faults)
  loop {
    next = next_message(world)
    if next is some(:demand(told)) and not told.retries.on_standby.is_empty() { break }
    if not step(edit world, 8m) or world.log.any(entry => entry.event is :tried_again(_, _)) {
      break
    }

    expect step(edit plain, 8m) and plain.log == world.log
    expect plain.network.traffic == world.network.traffic
  }
}

test "if every new job ends before its retry, a run is the same as one without retries" (
  seed: u32,
) {
  set_time_limit(120s)
  var rng = random.new(seed)
  faults = random_faults(edit rng)
  var setting = random_retrying(edit rng, faults).scenario
  for edit arrival in setting.arrivals {
    arrival.job = Frozen.of(Job { ..arrival.job, ends: arrival.at + 5m })
  }

  var world = Simulation(setting, faults, 5m), plain = Simulation(setting, faults)
  world.run(10m)
  plain.run(10m)
  expect world.log == plain.log and world.network.traffic == plain.network.traffic
}

// The last machine is the cheapest, and is cut off for good just as a job is sent to it. The others
// come free at about that time. The first has so many jobs that its drain may be in mid-course.
fn cluster_with_lost_order(edit rng: random.Rng) -> Scenario {
  var rooms = random_rooms(edit rng, rng.between(2, 4))
  for number in 0..rng.below(30) {
    filler = job("filler{number}", 0, memory: 3, group: "filler")
    _ = rooms[0].add(Slot { job: filler, is_reserved: false })
  }

  for at in 0..rooms.size {
    ends = 1s * rng.between(1, if at == 0 { 60 } else { 150 })
    holder = job("holder{at}", 0, memory: 0, is_pinned: true, ends: ends)
    _ = rooms[at].add(Slot { job: holder, is_reserved: false })
  }

  at = 1s * rng.between(20, 60)
  new = Frozen.of(Job { ..random_job(edit rng, "new", job_names(rooms)), ends: none })
  rooms.push(room(4, [job("anchor", 0, apart_from: ["filler"], is_pinned: true)], ["ssd"]))
  cluster(rooms, [Arrival { at, job: new }], [outage_at(rooms.size - 1, at, false, none)])
}

test "in a storm, a job that may be tried again comes before savings, like any other" (seed: u32) {
  set_time_limit(120s)
  var rng = random.new(seed)
  world = Simulation(cluster_with_lost_order(edit rng), stormy(seed), 2m)
  expect_no_wanted_machine_goes(world)
  expect_no_wanted_room_goes(world)
}

test "a job that may be tried again keeps every place it has, even from a drain in mid-course" (
  seed: u32,
) {
  set_time_limit(120s)
  var rng = random.new(seed)
  faults = Faults { seed, loss: 0, duplicates: 25, max_delay: 1s }
  var world = Simulation(cluster_with_lost_order(edit rng), faults, 3m)
  new = world.scenario.arrivals[0]
  time_for_news = 15s

  world.run(new.at)
  var places = Map<MachineId, Duration>()  // Since when it would have fitted on each.
  while step(edit world, new.at + 3m) and not running_jobs(world).has(new.job) {
    for id, host in world.machines {
      running = outcome.running_on(world, id).filter(each => not is_over(each, world.now))
      if world.provider.released_at.has(id) {
        expect places.swap_remove(id) is none or world.now - new.at < time_for_news
      } else if may_run_together(host.status.room, running + [new.job]) {
        _ = places.get_or_insert(id, world.now)
      } else if places.swap_remove(id) is some(since) {
        expect world.now - since < time_for_news
      }
    }
  }
}

test "in the first minute, no job that outlasts it passes over a machine that has yet to answer" (
  seed: u32,
) {
  set_time_limit(120s)
  var rng = random.new(seed)
  var world = Simulation(random_cluster(edit rng), random_faults(edit rng))
  prices = world.scenario.machines.map(listed => listed.price)
  var answered = Set<MachineId>(), logged_count = 0
  loop {
    if next_message(world) is some(:reply(:scheduler, reply)) { answered.add(reply.status.machine) }

    if not step(edit world, 1m) { break }
    for entry in world.log[logged_count..] {
      :placed(name, to) = entry.event else continue
      if world.scenario.arrivals.any(each => each.job.name == name and is_over(each.job, 1m)) {
        continue
      }

      cheaper = rented_machines(world)
        .map(host => host.status.machine)
        .filter(id => prices[id] < prices[to])
      expect cheaper.filter(id => not answered.has(id)) == []
    }

    logged_count = world.log.size
  }
}

test "a job waits for cheaper machines' first answers as long as it should, and no longer" (
  seed: u32,
) {
  set_time_limit(120s)
  var rng = random.new(seed)
  rooms = List.filled_by(rng.between(1, 4), id => room(rng.between(1, 4), [
    job("anchor{id}", 0, is_pinned: true),
  ]))
  ids = List.filled_by(rooms.size, id => id)
  prices = ids.map(_ => Dollars.units(rng.below(3)))
  answers_at = ids.map(_ => 2s * rng.below(45) * rng.below(2))
  outages = ids.map(id => Outage { machine: id, from: 0s, until: answers_at[id] })

  at = 1s * rng.below(55) * rng.below(2)
  new = job("new", 2, is_pinned: true, ends: rng.choice([58s, 60s, 60001ms, 1h]) else 1h)
  var setting = cluster(rooms, [Arrival { at, job: new }], outages)
  for id in ids { setting.machines[id].price = prices[id] }

  var world = Simulation(setting, calm), expected: Entry? = none
  world.run(2m)
  for second in at.seconds()..120 {
    now = 1s * second
    best = ids.filter(id => answers_at[id] < now and rooms[id].cpu >= 2).min_by(id => prices[id])
      else continue
    is_held = now < 1m
      and not is_over(new, 1m)
      and ids.any(id => prices[id] < prices[best] and answers_at[id] >= now)
    if is_held { continue }
    if not is_over(new, now + 1ms) {
      expected = Entry { at: now + 1ms, event: :placed("new", best) }
    }

    break
  }

  expect world.log.first_where(entry => entry.event is :placed(_, _)) == expected
}

test "a job that waited out the first minute gets the room that a brief one has just left" {
  rooms: List<Room> = [anchored(4, "x"), anchored(4, "y"), anchored(4, "z")]
  arrivals = [job("db", 3), job("ping", 3, ends: 59s)].map(each => Arrival { at: 0s, job: each })
  var world =
    Simulation(cluster(rooms, arrivals, [Outage { machine: 2, from: 0s, until: none }]), calm)
  run_checked(edit world, 58s)
  expect layout(world) == ["x", "y ping", "z"]
  run_checked(edit world, 61s)
  expect layout(world) == ["x", "y db", "z"]
}
