// Whole runs, with the rules in NOTES.md checked against the real machines after every step.
import random
import ./checks {
  expect_at_rest, expect_no_wanted_machine_goes, expect_no_wanted_room_goes, layout,
  rented_machines, run_audited, run_checked, running_jobs,
}
import ./clusters {
  Kind, cluster, cut_off_during_move, growing_cluster, outage_at, random_cluster, random_retrying,
  random_world, rented_by_hand, with_startups,
}
import ./jobs { Job, SharedJob }
import ./model { can_all_move, may_run_together, rentals_for }
import ./money { Dollars }
import ./network { Outage, peek }
import ./outcome
import ./report
import ./rooms { Room, Slot }
import ./samples {
  anchored, calm, contents, job, job_names, random_faults, random_job, random_rooms, random_time,
  room, stormy,
}
import ./scenario { Arrival }
import ./witness { Witness, is_over }

pub fn step(edit world: Simulation, until: Duration) -> Bool { world.step(until) }

// The message that the next step would deliver, or none if that step is a tick.
pub fn next_message(world: Simulation) -> Message? { peek(world.network, world.next_tick_at) }

pub fn lose_next_message(edit world: Simulation) { _ = world.network.receive(world.next_tick_at) }

pub fn send(edit world: Simulation, take message: Message, at: Duration) {
  world.network.send(message, at)
}

// Delivers the message at once, and loses any answer.
pub fn deliver(edit world: Simulation, take message: Message) {
  var out = Outbox {}
  world.deliver(message, edit out)
}

// Ends every fault and outage, and loses the messages that are on their way.
pub fn mend_network(edit world: Simulation) { world.network = Network(calm, []) }

pub fn submit(edit world: Simulation, take new: SharedJob) { world.scheduler.submit(new) }

pub fn scheduler_of(world: Simulation) -> read Scheduler { world.scheduler }

pub fn replace_scheduler(edit world: Simulation, take other: Scheduler) { world.scheduler = other }

pub fn replace_autoscaler(edit world: Simulation, take other: Autoscaler) {
  world.autoscaler = other
}

test "a drain backs out when a new job takes its room" {
  rooms: List<Room> = [
    room(4, [job("a", 2), job("b", 1), job("c", 1)]),
    anchored(5, labels: ["ssd"]),
  ]

  // The job arrives once every place is reserved, and is quicker than the three moves.
  var world = Simulation(cluster(rooms), Faults { ..calm, seed: each(0..5), max_delay: 2s })
  while contents(world.machines[1].status.room) != "anchor a? b? c?" { expect step(edit world, 5m) }

  submit(edit world, job("new", 1, needs: ["ssd"]))
  run_checked(edit world, 5m)
  expect world.machines[0].status.room.find_running("c") is not none
  expect world.machines[1].status.room.find_running("new") is not none
  expect world.log.any(entry => entry.event is :backed_out(0, :lost_room(_)))
  expect_at_rest(world)
}

test "a machine is kept for a waiting job that only it can run" {
  rooms: List<Room> = [room(4, [job("a", 2), job("b", 2)], ["gpu"]), anchored(8)]

  // The job doesn't fit until the very reply in which the machine confirms that it's empty.
  arrivals: List<Arrival> = [Arrival { at: 0s, job: job("train", 4, needs: ["gpu"]) }]
  var world = Simulation(cluster(rooms, arrivals), stormy(each(0..60)))
  run_checked(edit world, 5m)
  expect layout(world) == ["train", "anchor a b"]
  expect world.log.any(entry => entry.event == :backed_out(0, :wanted_for("train")))
  expect report.timeline(world).contains("out of m0: train is waiting, and would fit there\n")
  expect_at_rest(world)
}

test "a job goes elsewhere if its machine falls silent before the job is sent" {
  rooms: List<Room> = [anchored(4, "x"), anchored(4, "y")]
  arrivals: List<Arrival> = [Arrival { at: 30s, job: job("new", 1) }]
  var world =
    Simulation(cluster(rooms, arrivals, [Outage { machine: 1, from: 5s, until: none }]), calm)
  run_checked(edit world, 2m)
  expect layout(world) == ["x new", "y"]
}

test "a job goes elsewhere if its machine was released, even during that machine's outage" {
  rooms: List<Room> = [anchored(4), room(4)]
  arrivals: List<Arrival> = [Arrival { at: 5s, job: job("new", 1) }]
  var world =
    Simulation(cluster(rooms, arrivals, [Outage { machine: 1, from: 3s, until: none }]), calm)
  run_checked(edit world, 5m)
  expect layout(world) == ["anchor new", "gone"]
}

test "a machine isn't released while a job that needs it is queued for a silent one" {
  rooms: List<Room> = [room(4, [job("x", 1, is_pinned: true, ends: 40s)]), anchored(4, "y")]
  arrivals: List<Arrival> = [Arrival { at: 20s, job: job("new", 1) }]
  var world =
    Simulation(cluster(rooms, arrivals, [Outage { machine: 1, from: 5s, until: none }]), calm)
  run_checked(edit world, 2m)
  expect layout(world) == ["new", "y"]
}

test "a machine isn't released while a job that needs it is queued behind others" {
  rooms: List<Room> = [anchored(32), room(32, [job("a", 1)], ["gpu"])]

  // The scheduler has yet to hear that the cheaper machine has closed, so it queues them all there.
  jobs = List.filled_by(20, at => job("new{at}", 1)) + [job("train", 1, needs: ["gpu"])]
  arrivals = jobs.map(each => Arrival { at: 4s, job: each })
  var world =
    Simulation(cluster(rooms, arrivals), Faults { ..calm, seed: each(0..5), max_delay: 1s })
  run_checked(edit world, 5m)
  expect world.machines[1].status.room.find_running("train") is not none
  expect_at_rest(world)
}

test "a drain doesn't fill the room that a job is queued for" {
  rooms: List<Room> = [
    room(8, [job("web", 4), job("batch", 0, is_pinned: true, ends: 20s)]),
    anchored(48, labels: ["ssd"], anchor_cpu: 0),
  ]

  // The drain is planned while these are being sent, and the room for backup still looks spare.
  jobs = List.filled_by(40, at => job("new{at}", 1)) + [job("backup", 6, needs: ["ssd"])]
  arrivals = jobs.map(each => Arrival { at: 20s, job: each })
  var world =
    Simulation(cluster(rooms, arrivals), Faults { ..calm, seed: each(0..5), max_delay: 1s })
  run_checked(edit world, 5m)
  expect world.machines[1].status.room.find_running("backup") is not none
  expect layout(world)[0] == "web"
  expect_at_rest(world)
}

test "a drain backs out before any move if a job turns out to be waiting for its room" {
  rooms: List<Room> = [room(4, [job("a", 3)]), anchored(4, labels: ["ssd"])]

  // The autoscaler plans before it hears of the job, and the scheduler has yet to hear of the room.
  // A new scheduler stands in for one whose first replies were lost.
  var world = Simulation(cluster(rooms), calm)
  run_checked(edit world, 999ms)
  replace_scheduler(edit world, Scheduler([2, 1]))
  submit(edit world, job("new", 3, needs: ["ssd"]))
  run_checked(edit world, 1m)
  expect layout(world) == ["a", "anchor new"]
  expect report.timeline(world).contains("out of m0: new is waiting, and would fit on m1\n")
}

test "a job that ends on its way to a machine isn't said to have moved or been placed" {
  rooms: List<Room> = [room(4, [job("a", 1, ends: 1004ms)]), anchored(4)]

  // Each order is sent while its job is alive, and is carried out just after.
  arrivals: List<Arrival> = [Arrival { at: 5s, job: job("brief", 1, ends: 5001ms) }]
  var world = Simulation(cluster(rooms, arrivals), calm), seen = Witness(world)
  run_audited(edit world, edit seen, 1004ms)
  expect layout(world) == ["", "anchor a?"]
  run_audited(edit world, edit seen, 1m)
  expect layout(world) == ["gone", "anchor"]
  expect not world.log.any(entry => entry.event is :moved(_, _) | :placed(_, _))
}

test "a job that has ended by the next whole second is sent to no machine" {
  rooms: List<Room> = [anchored(4)]
  arrivals: List<Arrival> = [Arrival { at: 5200ms, job: job("brief", 1, ends: 5800ms) }]
  var world = Simulation(cluster(rooms, arrivals), calm), quiet = Simulation(cluster(rooms), calm)
  world.run(8s)
  quiet.run(8s)
  expect world.network.traffic == quiet.network.traffic
}

test "a job that has ended isn't in the way of the very next order" {
  var world = Simulation(cluster([room(4, [job("a", 4, is_pinned: true, ends: 5s)])]), calm)
  while step(edit world, 6s) {}

  place = Request { caller: :scheduler, serial: 2, order: :place(job("new", 4)) }
  deliver(edit world, :request(0, place))
  expect layout(world) == ["new"]
}

test "a drain backs out when a new job gets to its machine first" {
  rooms: List<Room> = [room(4, [job("a", 1)], ["ssd"]), anchored(4)]
  arrivals: List<Arrival> = [Arrival { at: 1s, job: job("new", 1, needs: ["ssd"]) }]
  var world = Simulation(cluster(rooms, arrivals), calm)
  run_checked(edit world, 1m)
  expect layout(world) == ["a new", "anchor"]
  expect report.timeline(world).contains("backing out of m0: new has just started there\n")
  expect_at_rest(world)
}

test "wherever a run is cut short, the job that's blamed really can't move" (seed: u32) {
  set_time_limit(120s)
  var rng = random.new(seed)
  var world = Simulation(random_cluster(edit rng), stormy(seed))
  for stop in 0..20 {
    world.run(7300ms * stop)
    text = report.summary(world)
    for kept in outcome.remaining(world) {
      :blocked(obstacle) = kept.keeper else continue
      slots = world.machines[kept.machine].status.room.slots
      running = slots.filter(slot => not slot.is_reserved).map(slot => slot.job)
      others = rented_machines(world)
        .map(host => host.status)
        .filter(
          status => status.machine != kept.machine
            and not status.is_closed
            and not world.network.is_cut_off(status.machine, world.now)
            and world.autoscaler.drains.all(each => each.source != status.machine)
        )

      companions = if obstacle.cause is :crowded_out(ahead) { ahead } else { [] }
      blamed = companions + [obstacle.job]
      expect blamed.all(each => running.has(each))
      expect text.lines().any(
        line => line.words().first() == "m{kept.machine}"
          and line.words().get(2) == obstacle.job.name
      )
      expect not can_all_move(blamed, others.map(status => status.room))
    }
  }
}

// New jobs come in a burst, at about the time that the machines can first be drained. Every outage
// is well under way by then, so no job is sent into one, which it would have to wait out.
fn cluster_with_burst(edit rng: random.Rng) -> Scenario {
  var rooms = random_rooms(edit rng, rng.between(2, 5))
  for at in 0..rooms.size {
    holder = job("holder{at}", 0, memory: 0, is_pinned: true, ends: 1s * rng.between(10, 60))
    _ = rooms[at].add(Slot { job: holder, is_reserved: false })
  }

  outages = List.filled_by(rng.below(2), _ => Outage {
    machine: rng.below(rooms.size),
    from: 1s * rng.between(2, 5),
    until: if rng.chance(0.5) { none } else { 1s * rng.between(20, 150) },
  })

  burst_at = 1s * rng.between(20, 50)
  small = List.filled_by(rng.below(12), number => job("small{number}", 0, memory: 0))
  large = List.filled_by(rng.between(1, 3), number => random_job(edit rng, "new{number}", [], 60s))
  cluster(rooms, (small + large).map(each => Arrival { at: burst_at, job: each }), outages)
}

test "no machine is released that a job was waiting for by the time that it was empty" (seed: u32) {
  set_time_limit(120s)
  var rng = random.new(seed)
  expect_no_wanted_machine_goes(Simulation(cluster_with_burst(edit rng), stormy(seed)))
}

test "no move takes room that a job has been waiting for since before the drain began" (seed: u32) {
  set_time_limit(120s)
  for round in 0..5 {
    var rng = random.stream(seed, round)
    expect_no_wanted_room_goes(Simulation(cluster_with_burst(edit rng), stormy(seed)))
  }
}

test "a machine that's rented again is billed at once, and takes no job until it's ready" {
  var world = rented_by_hand()
  place = Request { caller: :scheduler, term: 1, serial: 1, order: :place(job("web", 4)) }
  send(edit world, :request(0, place), 159s)
  world.run(160s)
  expect layout(world) == [""] and not report.timeline(world).contains("is ready")

  send(edit world, :request(0, place), 161s)
  world.run(1h)
  expect report.timeline(world).ends_with(
    "0:01:40  m0 is rented again for web\n0:02:40  m0 is ready\n0:02:41  web is placed on m0\n"
  )

  // It was unrented from 2.001 s to 100.001 s.
  expect report.summary(world).starts_with("Released 0 of 1 machine, and saved $0.98 in 1:00:00.")
  expect report.summary(world).ends_with(" duplicated.\nLongest wait: 0:01:11, for web.\n")
}

test "an order from an earlier rental doesn't reach the machine" {
  var world = rented_by_hand()
  send(edit world, :request(0, Request { caller: :autoscaler, serial: 9, order: :close }), 3m)
  world.run(4m)
  expect not world.machines[0].status.is_closed
}

test "a machine's outages apply again once it's rented" {
  var world = rented_by_hand([Outage { machine: 0, from: 1m, until: none }])
  expect not world.network.is_cut_off(0, world.now)
  world.run(101s)
  expect world.network.is_cut_off(0, world.now)
}

test "the report names a machine that's starting up, even if it's cut off" {
  var world = rented_by_hand([Outage { machine: 0, from: 1m, until: none }])
  world.run(160s)
  text = report.summary(world)
  expect text.contains("\nRented again:\n  m0  $36.00/h  at 0:01:40 for web\n")
  expect text.contains("\nStill rented:\n  m0  $36.00/h  it's starting up\n")
  expect text.contains("  web  it would fit on m0, which is starting up\n")
  expect not text.contains("Released:") and not text.contains("Longest wait")
}

test "a job counts on a machine that's being drained, and rents nothing" {
  rooms: List<Room> = [room(4), room(4, [job("a", 1, is_pinned: true, ends: 1m)])]

  // Machine 1 is found empty and closed at 1:01, and would be released a second later.
  arrivals: List<Arrival> = [Arrival { at: 1s * each(60..75), job: job("new", 4) }]
  var world = Simulation(with_startups(cluster(rooms, arrivals), 1m), calm)
  run_checked(edit world, 5m)
  expect layout(world) == ["gone", "new"]

  releases = world.log.count(entry => entry.event == :released(1))
  expect world.provider.renewals.size == releases
  if arrivals[0].at <= 61s { expect releases == 0 }
}

test "a job that was sent to a machine which then fell silent rents nothing" {
  // The job has to wait for machine 1, which is cut off at about the time that it's ready.
  arrivals: List<Arrival> = [Arrival { at: 1m, job: job("new", 4) }]
  from = 1s * each(121..=124) + 1ms * each(0..=3)
  setting = cluster([room(4), room(4)], arrivals, [Outage { machine: 1, from, until: none }])
  var world = Simulation(with_startups(setting, 1m), calm)
  run_checked(edit world, 10m)

  // It's ready at 2:01.001, answers at 2:02.001, and is sent the job at 2:03.
  expect layout(world)
    == if from <= 122002ms {
      ["new", ""]
    } else if from <= 123001ms {
      ["gone", ""]
    } else {
      ["gone", "new"]
    }
}

test "a machine that's starting up isn't drained or filled, and holds up no other drain" {
  rooms: List<Room> = [
    room(4, [job("a", 1, is_pinned: true, ends: 2m)]),
    room(4, [job("b", 1)], ["ssd"]),
    room(8, labels: ["gpu"]),
  ]
  arrivals: List<Arrival> = [Arrival { at: 1m, job: job("train", 1, needs: ["gpu"]) }]
  var setting = with_startups(cluster(rooms, arrivals), 10m)
  setting.machines[1].price = 0
  var world = Simulation(setting, calm)
  run_checked(edit world, 5m)
  expect layout(world) == ["gone", "b", ""] and world.provider.is_starting(2, 5m)
  expect not world.machines[2].status.is_closed
}

test "a burst rents all that it needs at once, and no more" (seed: u32) {
  set_time_limit(120s)
  var rng = random.new(seed)
  var rooms = random_rooms(edit rng, rng.between(2, 8)).map(space => space.emptied())
  for id in 0..rooms.size {
    anchor = job("anchor{id}", rng.between(0, 4), is_pinned: true)
    if rng.chance(0.2) { _ = rooms[id].add(Slot { job: anchor, is_reserved: false }) }
  }

  burst = List.filled_by(rng.between(1, 12), number => {
    ends: Duration? = if rng.chance(0.3) { 6m + 2m * rng.below(3) } else { none }
    Frozen.of(Job { ..random_job(edit rng, "new{number}", ["new0", "new1"]), ends })
  })

  var setting = cluster(rooms, burst.map(each => Arrival { at: 3m, job: each }))
  for edit listed in setting.machines {
    listed.price = Dollars.units(rng.between(1, 4))
    if rng.chance(0.9) { listed.startup = 2m * rng.between(1, 3) }
  }

  var world = Simulation(setting, Faults { seed, loss: 10, duplicates: 50, max_delay: 1s })
  for until in [3m + 20s, 5m] {
    run_checked(edit world, until)
    expect world.provider.renewals.map(each => (each.machine, each.job)).sorted()
      == rentals_for(burst, setting.machines, 3m).sorted()
  }
}

// The rental that a message belongs to.
fn rental_of(message: Message) -> (MachineId, Int)? {
  match message {
    :request(id, request) => (id, request.term)
    :reply(_, reply) => (reply.status.machine, reply.status.term)
    :release(confirmation) => (confirmation.status.machine, confirmation.status.term)
    :gone(_, id, term) => (id, term)
    :rent(ask) => (ask.machine, ask.term)
    :rented(lease) | :leases([lease]) => (lease.machine, lease.term)
    :demand(_) | :leases(_) => none
  }
}

// The world after it has been given again each of these messages whose rental is over.
fn after_replaying(take world: Simulation, messages: [Message]) -> Simulation {
  for message in messages {
    (id, term) = rental_of(message) else continue
    if term <= world.provider.leases[id].term and not world.provider.is_current(id, term) {
      deliver(edit world, message)
    }
  }

  world
}

test "no message from a rental that's over changes anything, however late it comes" (seed: u32) {
  set_time_limit(120s)
  var rng = random.new(seed)
  var world = Simulation(Scenario { ..growing_cluster(edit rng), outages: [] }, stormy(seed))
  var delivered = List<Message>()
  for minute in 1..=7 {
    loop {
      if next_message(world) is some(next) { delivered.push(next) }
      if not step(edit world, 1m * minute) { break }
    }

    replayed = after_replaying(world, delivered)
    expect replayed.machines == world.machines and replayed.provider == world.provider
  }

  // Until they've heard that a rental is over, a late message may still be news to these two.
  world.run(20m)
  last = after_replaying(world, delivered)
  expect last.autoscaler == world.autoscaler and scheduler_of(last) == scheduler_of(world)
}

test "a job that's tried again rents at once, though the autoscaler has yet to find the silence" {
  at = 1s * each(61..70)
  arrivals: List<Arrival> = [Arrival { at, job: job("new", 1) }]
  setting = cluster([room(4), anchored(4, "x")], arrivals, [outage_at(1, at, false, none)])
  var world = Simulation(with_startups(setting, 1m), calm, 1m)
  run_checked(edit world, 5m)
  expect world.provider.renewals.map(each => each.at) == [at + 61001ms]
  expect report.summary(world).ends_with("Longest wait: 0:02:03, for new.\n")
}

// A job arrives at 1:05 and is sent to the last machine. It's tried again every two minutes.
fn retrying(rooms: [Room], take outages: List<Outage>, is_pinned: Bool = false) -> Simulation {
  arrivals: List<Arrival> = [Arrival { at: 65s, job: job("new", 1, is_pinned: is_pinned) }]
  Simulation(with_startups(cluster(rooms, arrivals, outages), 1m), calm, 2m)
}

test "when its first machine is back, a job runs only where it was tried again" {
  has_started = each(true, false)
  outages: List<Outage> = [outage_at(1, 65s, has_started, 5m + 1s * each(0..2))]
  var world = retrying([anchored(4, "x"), anchored(4, "y")], outages, is_pinned: each(true, false))
  run_checked(edit world, 299s)
  expect layout(world) == ["x new", if has_started { "y new" } else { "y" }]
  run_checked(edit world, 315s)
  expect layout(world) == ["x new", "y"]
  expect world.log.any(entry => entry.event == :placed("new", 1)) == has_started
}

test "an earlier try is stopped even if the later one's machine has just been cut off" {
  outages: List<Outage> = [
    outage_at(1, 65s, true, 5m),
    Outage { machine: 0, from: 186s, until: none },
  ]
  var world = retrying([anchored(4, "x"), anchored(4, "y")], outages)
  run_checked(edit world, 6m)
  expect layout(world) == ["x new", "y"]
}

test "a job that found no other machine runs once on its first, when that's back" {
  var world = retrying([anchored(4, "y")], [outage_at(0, 65s, each(true, false), 5m)])
  run_checked(edit world, 10m)
  expect layout(world) == ["y new"]
  expect world.log.count(entry => entry.event is :tried_again(_, _)) == 1
  expect world.log.count(entry => entry.event is :placed(_, _)) == 1
}

test "a job stops waiting for room once its first try turns out to be running" {
  full = room(4, [job("x", 1, is_pinned: true), job("batch", 3, ends: 6m)])
  var world = retrying([full, anchored(4, "y")], [outage_at(1, 65s, true, 5m)])
  run_checked(edit world, 10m)
  expect layout(world) == ["x", "y new"]
}

test "a second try is withdrawn once the first turns out to be running, unless it has started" {
  has_started = each(true, false)
  outages: List<Outage> = [
    outage_at(1, 65s, true, 4m),
    outage_at(0, 185s, has_started, each(5m, 8m)),
  ]
  var world = retrying([anchored(4, "x"), anchored(4, "y")], outages)
  run_checked(edit world, 10m)
  expect layout(world) == if has_started { ["x new", "y"] } else { ["x", "y new"] }
  expect world.log.count(entry => entry.event is :tried_again(_, _)) == 1
}

test "a job that's to be tried again cancels a drain that's in its way" {
  rooms: List<Room> = [
    room(4, [job("a", 1, apart_from: ["y"]), job("x", 1, is_pinned: true, ends: 45s)]),
    room(4, [job("z", 1, apart_from: ["new"], is_pinned: true)]),
    anchored(4, "y"),
  ]

  // Machine 0 is closed, and its drain is waiting for machine 1.
  outages: List<Outage> = [
    outage_at(2, 65s, false, none),
    Outage { machine: 1, from: 44s, until: none },
  ]
  var world = retrying(rooms, outages)
  run_checked(edit world, 200s)
  expect world.log.any(entry => entry.event == :backed_out(0, :wanted_for("new")))
  expect layout(world) == ["a new", "z", "y"]
}

test "a job's wait ends when it first runs, even if it's tried again" {
  var world = retrying([room(4), anchored(4, "y")], [outage_at(1, 65s, true, none)])
  run_checked(edit world, 10m)
  expect layout(world) == ["new", "y new"]
  expect report.summary(world).ends_with("Longest wait: 0:00:00, for new.\n")
}

test "a job that a drain is moving isn't tried again" {
  (machine, first_lost) = (each(0, 1), each(1..=9))
  expect cut_off_during_move(machine, first_lost, 1m).log
    == cut_off_during_move(machine, first_lost).log
}

test "an earlier try is stopped even if a drain has moved it" {
  rooms: List<Room> = [
    anchored(4, "x"),
    anchored(4, "y"),
    room(4, [job("z", 1, is_pinned: true, ends: 150s)]),
  ]

  // Only the autoscaler hears that the job has started on machine 2.
  var world = retrying(rooms, [])
  world.run(65s)
  while world.now < 4m {
    if next_message(world) is some(:reply(:scheduler, reply)) and reply.status.machine == 2 {
      lose_next_message(edit world)
    } else {
      expect step(edit world, 4m)
    }
  }

  run_checked(edit world, 5m)
  expect world.log.any(entry => entry.event == :moved("new", 1))
  expect layout(world) == ["x new", "y", "gone"]
  expect_at_rest(world, is_retrying: true)
}

fn audit_at_random_stops(kind: Kind, seed: u32) {
  var rng = random.new(seed)
  faults = random_faults(edit rng)
  var world = random_world(kind, edit rng, faults)
  var seen = Witness(world)
  while world.now < kind.audit {
    // A cluster that only shrinks is stopped most often at first, when most is going on.
    gap = if kind == :shrinking {
      random_time(edit rng, 2s + world.now / 2)
    } else {
      1ms * rng.below(20_000)
    }

    run_audited(edit world, edit seen, world.now + gap)
  }
}

test "on any network, wherever a run is cut short, the report says what really happened" (
  seed: u32,
) {
  set_time_limit(120s)
  audit_at_random_stops(:shrinking, seed)
}

test "wherever a run that rents machines is cut short, the report says what really happened" (
  seed: u32,
) {
  set_time_limit(120s)
  audit_at_random_stops(:growing, seed)
}

test "with retries, wherever a run is cut short, the report says what really happened" (seed: u32) {
  set_time_limit(120s)
  audit_at_random_stops(:retrying, seed)
}

test "a machine isn't said to be draining because another try of its job is moving" {
  audit_at_random_stops(:retrying, 2370466004)
}

test "until an order is slow to be answered, a run is the same as one without retries" (seed: u32) {
  set_time_limit(120s)
  var rng = random.new(seed)
  faults = random_faults(edit rng)
  var world = random_retrying(edit rng, faults)
  var plain = Simulation(world.scenario, faults)
  loop {
    next = next_message(world)
    if next is some(:demand(told)) and not told.retries.on_standby.is_empty() { break }
    if not step(edit world, 8m) or world.log.any(entry => entry.event is :tried_again(_, _)) {
      break
    }

    expect step(edit plain, 8m) and plain.log == world.log
    expect plain.network.traffic == world.network.traffic
  }
}

test "if every new job ends before its retry, a run is the same as one without retries" (
  seed: u32,
) {
  set_time_limit(120s)
  var rng = random.new(seed)
  faults = random_faults(edit rng)
  var setting = random_retrying(edit rng, faults).scenario
  for edit arrival in setting.arrivals {
    arrival.job = Frozen.of(Job { ..arrival.job, ends: arrival.at + 5m })
  }

  var world = Simulation(setting, faults, 5m), plain = Simulation(setting, faults)
  world.run(10m)
  plain.run(10m)
  expect world.log == plain.log and world.network.traffic == plain.network.traffic
}

// The last machine is the cheapest, and is cut off for good just as a job is sent to it. The others
// come free at about that time. The first has so many jobs that its drain may be in mid-course.
fn cluster_with_lost_order(edit rng: random.Rng) -> Scenario {
  var rooms = random_rooms(edit rng, rng.between(2, 4))
  for number in 0..rng.below(30) {
    filler = job("filler{number}", 0, memory: 3, group: "filler")
    _ = rooms[0].add(Slot { job: filler, is_reserved: false })
  }

  for at in 0..rooms.size {
    ends = 1s * rng.between(1, if at == 0 { 60 } else { 150 })
    holder = job("holder{at}", 0, memory: 0, is_pinned: true, ends: ends)
    _ = rooms[at].add(Slot { job: holder, is_reserved: false })
  }

  at = 1s * rng.between(20, 60)
  new = Frozen.of(Job { ..random_job(edit rng, "new", job_names(rooms)), ends: none })
  rooms.push(room(4, [job("anchor", 0, apart_from: ["filler"], is_pinned: true)], ["ssd"]))
  cluster(rooms, [Arrival { at, job: new }], [outage_at(rooms.size - 1, at, false, none)])
}

test "in a storm, a job that may be tried again comes before savings, like any other" (seed: u32) {
  set_time_limit(120s)
  var rng = random.new(seed)
  world = Simulation(cluster_with_lost_order(edit rng), stormy(seed), 2m)
  expect_no_wanted_machine_goes(world)
  expect_no_wanted_room_goes(world)
}

test "a job that may be tried again keeps every place it has, even from a drain in mid-course" (
  seed: u32,
) {
  set_time_limit(120s)
  var rng = random.new(seed)
  faults = Faults { seed, loss: 0, duplicates: 25, max_delay: 1s }
  var world = Simulation(cluster_with_lost_order(edit rng), faults, 3m)
  new = world.scenario.arrivals[0]
  time_for_news = 15s

  world.run(new.at)
  var places = Map<MachineId, Duration>()  // Since when it would have fitted on each.
  while step(edit world, new.at + 3m) and not running_jobs(world).has(new.job) {
    for id, host in world.machines {
      running = outcome.running_on(world, id).filter(each => not is_over(each, world.now))
      if world.provider.released_at.has(id) {
        expect places.swap_remove(id) is none or world.now - new.at < time_for_news
      } else if may_run_together(host.status.room, running + [new.job]) {
        _ = places.get_or_insert(id, world.now)
      } else if places.swap_remove(id) is some(since) {
        expect world.now - since < time_for_news
      }
    }
  }
}

test "in the first minute, no job that outlasts it passes over a machine that has yet to answer" (
  seed: u32,
) {
  set_time_limit(120s)
  var rng = random.new(seed)
  var world = Simulation(random_cluster(edit rng), random_faults(edit rng))
  prices = world.scenario.machines.map(listed => listed.price)
  var answered = Set<MachineId>(), logged_count = 0
  loop {
    if next_message(world) is some(:reply(:scheduler, reply)) { answered.add(reply.status.machine) }

    if not step(edit world, 1m) { break }
    for entry in world.log[logged_count..] {
      :placed(name, to) = entry.event else continue
      if world.scenario.arrivals.any(each => each.job.name == name and is_over(each.job, 1m)) {
        continue
      }

      cheaper = rented_machines(world)
        .map(host => host.status.machine)
        .filter(id => prices[id] < prices[to])
      expect cheaper.filter(id => not answered.has(id)) == []
    }

    logged_count = world.log.size
  }
}

test "a job waits for cheaper machines' first answers as long as it should, and no longer" (
  seed: u32,
) {
  set_time_limit(120s)
  var rng = random.new(seed)
  rooms = List.filled_by(rng.between(1, 4), id => room(rng.between(1, 4), [
    job("anchor{id}", 0, is_pinned: true),
  ]))
  ids = List.filled_by(rooms.size, id => id)
  prices = ids.map(_ => Dollars.units(rng.below(3)))
  answers_at = ids.map(_ => 2s * rng.below(45) * rng.below(2))
  outages = ids.map(id => Outage { machine: id, from: 0s, until: answers_at[id] })

  at = 1s * rng.below(55) * rng.below(2)
  new = job("new", 2, is_pinned: true, ends: rng.choice([58s, 60s, 60001ms, 1h]) else 1h)
  var setting = cluster(rooms, [Arrival { at, job: new }], outages)
  for id in ids { setting.machines[id].price = prices[id] }

  var world = Simulation(setting, calm), expected: Entry? = none
  world.run(2m)
  for second in at.seconds()..120 {
    now = 1s * second
    best = ids.filter(id => answers_at[id] < now and rooms[id].cpu >= 2).min_by(id => prices[id])
      else continue
    is_held = now < 1m
      and not is_over(new, 1m)
      and ids.any(id => prices[id] < prices[best] and answers_at[id] >= now)
    if is_held { continue }
    if not is_over(new, now + 1ms) {
      expected = Entry { at: now + 1ms, event: :placed("new", best) }
    }

    break
  }

  expect world.log.first_where(entry => entry.event is :placed(_, _)) == expected
}

test "a job that waited out the first minute gets the room that a brief one has just left" {
  rooms: List<Room> = [anchored(4, "x"), anchored(4, "y"), anchored(4, "z")]
  arrivals = [job("db", 3), job("ping", 3, ends: 59s)].map(each => Arrival { at: 0s, job: each })
  var world =
    Simulation(cluster(rooms, arrivals, [Outage { machine: 2, from: 0s, until: none }]), calm)
  run_checked(edit world, 58s)
  expect layout(world) == ["x", "y ping", "z"]
  run_checked(edit world, 61s)
  expect layout(world) == ["x", "y db", "z"]
}
