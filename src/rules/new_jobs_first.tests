// Rule 5: new jobs come before savings. keeping_room.tests has the jobs that may yet be tried
// again.
import random
import ../checks {
  expect_at_rest, expect_no_wanted_machine_goes, expect_no_wanted_room_goes, layout, run_checked,
}
import ../clusters { cluster }
import ../network { Faults, Outage }
import ../report
import ../rooms { Room, Slot }
import ../samples { anchored, calm, contents, job, random_job, random_rooms, room, stormy }
import ../scenario { Arrival, Scenario }
import ../scheduler { Scheduler }
import ../simulation { Simulation, replace_scheduler, step, submit }

test "a drain backs out when a new job takes its room" {
  rooms: List<Room> = [
    room(4, [job("a", 2), job("b", 1), job("c", 1)]),
    anchored(5, labels: ["ssd"]),
  ]

  // The job arrives once every place is reserved, and is quicker than the three moves.
  var world = Simulation(cluster(rooms), Faults { ..calm, seed: each(0..5), max_delay: 2s })
  while contents(world.machines[1].status.room) != "anchor a? b? c?" { expect step(edit world, 5m) }

  submit(edit world, job("new", 1, needs: ["ssd"]))
  run_checked(edit world, 5m)
  expect world.machines[0].status.room.find_running("c") is not none
  expect world.machines[1].status.room.find_running("new") is not none
  expect world.log.any(entry => entry.event is :backed_out(0, :lost_room(_)))
  expect_at_rest(world)
}

test "a drain backs out when a new job gets to its machine first" {
  rooms: List<Room> = [room(4, [job("a", 1)], ["ssd"]), anchored(4)]
  arrivals: List<Arrival> = [Arrival { at: 1s, job: job("new", 1, needs: ["ssd"]) }]
  var world = Simulation(cluster(rooms, arrivals), calm)
  run_checked(edit world, 1m)
  expect layout(world) == ["a new", "anchor"]
  expect report.timeline(world).contains("backing out of m0: new has just started there\n")
  expect_at_rest(world)
}

test "a drain backs out before any move if a job turns out to be waiting for its room" {
  rooms: List<Room> = [room(4, [job("a", 3)]), anchored(4, labels: ["ssd"])]

  // The autoscaler plans before it hears of the job, and the scheduler has yet to hear of the room.
  // A new scheduler stands in for one whose first replies were lost.
  var world = Simulation(cluster(rooms), calm)
  run_checked(edit world, 999ms)
  replace_scheduler(edit world, Scheduler([2, 1]))
  submit(edit world, job("new", 3, needs: ["ssd"]))
  run_checked(edit world, 1m)
  expect layout(world) == ["a", "anchor new"]
  expect report.timeline(world).contains("out of m0: new is waiting, and would fit on m1\n")
}

test "a drain doesn't fill the room that a job is queued for" {
  rooms: List<Room> = [
    room(8, [job("web", 4), job("batch", 0, is_pinned: true, ends: 20s)]),
    anchored(48, labels: ["ssd"], anchor_cpu: 0),
  ]

  // The drain is planned while these are being sent, and the room for backup still looks spare.
  jobs = List.filled_by(40, at => job("new{at}", 1)) + [job("backup", 6, needs: ["ssd"])]
  arrivals = jobs.map(each => Arrival { at: 20s, job: each })
  var world =
    Simulation(cluster(rooms, arrivals), Faults { ..calm, seed: each(0..5), max_delay: 1s })
  run_checked(edit world, 5m)
  expect world.machines[1].status.room.find_running("backup") is not none
  expect layout(world)[0] == "web"
  expect_at_rest(world)
}

test "a machine is kept for a waiting job that only it can run" {
  rooms: List<Room> = [room(4, [job("a", 2), job("b", 2)], ["gpu"]), anchored(8)]

  // The job doesn't fit until the very reply in which the machine confirms that it's empty.
  arrivals: List<Arrival> = [Arrival { at: 0s, job: job("train", 4, needs: ["gpu"]) }]
  var world = Simulation(cluster(rooms, arrivals), stormy(each(0..60)))
  run_checked(edit world, 5m)
  expect layout(world) == ["train", "anchor a b"]
  expect world.log.any(entry => entry.event == :backed_out(0, :wanted_for("train")))
  expect report.timeline(world).contains("out of m0: train is waiting, and would fit there\n")
  expect_at_rest(world)
}

test "a machine isn't released while a job that needs it is queued for a silent one" {
  rooms: List<Room> = [room(4, [job("x", 1, is_pinned: true, ends: 40s)]), anchored(4, "y")]
  arrivals: List<Arrival> = [Arrival { at: 20s, job: job("new", 1) }]
  var world =
    Simulation(cluster(rooms, arrivals, [Outage { machine: 1, from: 5s, until: none }]), calm)
  run_checked(edit world, 2m)
  expect layout(world) == ["new", "y"]
}

test "a machine isn't released while a job that needs it is queued behind others" {
  rooms: List<Room> = [anchored(32), room(32, [job("a", 1)], ["gpu"])]

  // The scheduler has yet to hear that the cheaper machine has closed, so it queues them all there.
  jobs = List.filled_by(20, at => job("new{at}", 1)) + [job("train", 1, needs: ["gpu"])]
  arrivals = jobs.map(each => Arrival { at: 4s, job: each })
  var world =
    Simulation(cluster(rooms, arrivals), Faults { ..calm, seed: each(0..5), max_delay: 1s })
  run_checked(edit world, 5m)
  expect world.machines[1].status.room.find_running("train") is not none
  expect_at_rest(world)
}

// Random clusters

// New jobs come in a burst, at about the time that the machines can first be drained. Every outage
// is well under way by then, so no job is sent into one, which it would have to wait out.
fn cluster_with_burst(edit rng: random.Rng) -> Scenario {
  var rooms = random_rooms(edit rng, rng.between(2, 5))
  for at in 0..rooms.size {
    holder = job("holder{at}", 0, memory: 0, is_pinned: true, ends: 1s * rng.between(10, 60))
    _ = rooms[at].add(Slot { job: holder, is_reserved: false })
  }

  outages = List.filled_by(rng.below(2), _ => Outage {
    machine: rng.below(rooms.size),
    from: 1s * rng.between(2, 5),
    until: if rng.chance(0.5) { none } else { 1s * rng.between(20, 150) },
  })

  burst_at = 1s * rng.between(20, 50)
  small = List.filled_by(rng.below(12), number => job("small{number}", 0, memory: 0))
  large = List.filled_by(rng.between(1, 3), number => random_job(edit rng, "new{number}", [], 60s))
  cluster(rooms, (small + large).map(each => Arrival { at: burst_at, job: each }), outages)
}

test "no machine is released that a job was waiting for by the time that it was empty" (seed: u32) {
  set_time_limit(120s)
  var rng = random.new(seed)
  expect_no_wanted_machine_goes(Simulation(cluster_with_burst(edit rng), stormy(seed)))
}

test "no move takes room that a job has been waiting for since before the drain began" (seed: u32) {
  set_time_limit(120s)
  for round in 0..5 {
    var rng = random.stream(seed, round)
    expect_no_wanted_room_goes(Simulation(cluster_with_burst(edit rng), stormy(seed)))
  }
}
