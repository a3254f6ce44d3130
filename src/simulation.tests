// Whole runs, with the rules in NOTES.md checked against the real machines after every step.
import random
import ./checks { layout, rented_machines, run_checked }
import ./clusters { cluster, random_cluster }
import ./jobs { SharedJob }
import ./money { Dollars }
import ./network { Outage, peek }
import ./rooms { Room }
import ./samples { anchored, calm, job, random_faults, room }
import ./scenario { Arrival }
import ./witness { is_over }

pub fn step(edit world: Simulation, until: Duration) -> Bool { world.step(until) }

// The message that the next step would deliver, or none if that step is a tick.
pub fn next_message(world: Simulation) -> Message? { peek(world.network, world.next_tick_at) }

pub fn lose_next_message(edit world: Simulation) { _ = world.network.receive(world.next_tick_at) }

pub fn send(edit world: Simulation, take message: Message, at: Duration) {
  world.network.send(message, at)
}

// Delivers the message at once, and loses any answer.
pub fn deliver(edit world: Simulation, take message: Message) {
  var out = Outbox {}
  world.deliver(message, edit out)
}

// Ends every fault and outage, and loses the messages that are on their way.
pub fn mend_network(edit world: Simulation) { world.network = Network(calm, []) }

pub fn submit(edit world: Simulation, take new: SharedJob) { world.scheduler.submit(new) }

pub fn scheduler_of(world: Simulation) -> read Scheduler { world.scheduler }

pub fn replace_scheduler(edit world: Simulation, take other: Scheduler) { world.scheduler = other }

pub fn replace_autoscaler(edit world: Simulation, take other: Autoscaler) {
  world.autoscaler = other
}

test "in the first minute, no job that outlasts it passes over a machine that has yet to answer" (
  seed: u32,
) {
  set_time_limit(120s)
  var rng = random.new(seed)
  var world = Simulation(random_cluster(edit rng), random_faults(edit rng))
  prices = world.scenario.machines.map(listed => listed.price)
  var answered = Set<MachineId>(), logged_count = 0
  loop {
    if next_message(world) is some(:reply(:scheduler, reply)) { answered.add(reply.status.machine) }

    if not step(edit world, 1m) { break }
    for entry in world.log[logged_count..] {
      :placed(name, to) = entry.event else continue
      if world.scenario.arrivals.any(each => each.job.name == name and is_over(each.job, 1m)) {
        continue
      }

      cheaper = rented_machines(world)
        .map(host => host.status.machine)
        .filter(id => prices[id] < prices[to])
      expect cheaper.filter(id => not answered.has(id)) == []
    }

    logged_count = world.log.size
  }
}

test "a job waits for cheaper machines' first answers as long as it should, and no longer" (
  seed: u32,
) {
  set_time_limit(120s)
  var rng = random.new(seed)
  rooms = List.filled_by(rng.between(1, 4), id => room(rng.between(1, 4), [
    job("anchor{id}", 0, is_pinned: true),
  ]))
  ids = List.filled_by(rooms.size, id => id)
  prices = ids.map(_ => Dollars.units(rng.below(3)))
  answers_at = ids.map(_ => 2s * rng.below(45) * rng.below(2))
  outages = ids.map(id => Outage { machine: id, from: 0s, until: answers_at[id] })

  at = 1s * rng.below(55) * rng.below(2)
  new = job("new", 2, is_pinned: true, ends: rng.choice([58s, 60s, 60001ms, 1h]) else 1h)
  var setting = cluster(rooms, [Arrival { at, job: new }], outages)
  for id in ids { setting.machines[id].price = prices[id] }

  var world = Simulation(setting, calm), expected: Entry? = none
  world.run(2m)
  for second in at.seconds()..120 {
    now = 1s * second
    best = ids.filter(id => answers_at[id] < now and rooms[id].cpu >= 2).min_by(id => prices[id])
      else continue
    is_held = now < 1m
      and not is_over(new, 1m)
      and ids.any(id => prices[id] < prices[best] and answers_at[id] >= now)
    if is_held { continue }
    if not is_over(new, now + 1ms) {
      expected = Entry { at: now + 1ms, event: :placed("new", best) }
    }

    break
  }

  expect world.log.first_where(entry => entry.event is :placed(_, _)) == expected
}

test "a job that waited out the first minute gets the room that a brief one has just left" {
  rooms: List<Room> = [anchored(4, "x"), anchored(4, "y"), anchored(4, "z")]
  arrivals = [job("db", 3), job("ping", 3, ends: 59s)].map(each => Arrival { at: 0s, job: each })
  var world =
    Simulation(cluster(rooms, arrivals, [Outage { machine: 2, from: 0s, until: none }]), calm)
  run_checked(edit world, 58s)
  expect layout(world) == ["x", "y ping", "z"]
  run_checked(edit world, 61s)
  expect layout(world) == ["x", "y db", "z"]
}
