// Where the scheduler puts a new job that has no need to wait.
import ../checks { layout, run_checked }
import ../clusters { cluster }
import ../jobs { SharedJob }
import ../machine { Request }
import ../money { Price }
import ../network { Outage }
import ../rooms { Room, Slot }
import ../samples { anchored, calm, job, room }
import ../scenario { Arrival }
import ../scheduler { Rig, Scheduler }
import ../simulation { Simulation, deliver, step }

// The scheduler alone

// What these machines hold once the scheduler has placed the jobs.
fn after_placing(machines: [(Price, Room)], jobs: [SharedJob]) -> List<Text> {
  var rig = Rig(Scheduler(machines.map(each => each.0)), machines.map(each => each.1))
  rig.submit(jobs)
  for now in [0s, 1s] { rig.tick(now) }

  rig.contents()
}

// All of its room is held for a job that's moving in.
fn reserved(cpu: Int) -> Room {
  var made = room(cpu)
  _ = made.add(Slot { job: job("moving", cpu), is_reserved: true })
  made
}

test "a new job goes to the cheapest machine that has room" {
  jobs = [job("a", 3), job("b", 3), job("c", 1)]
  expect after_placing([(3, room(4)), (1, room(4)), (2, room(4))], jobs) == ["", "a c", "b"]
}

test "a new job takes reserved room only if there's no other" {
  machines: List<(Price, Room)> = [(1, reserved(4)), (2, room(4))]
  expect after_placing(machines, [job("a", 3)]) == ["moving?", "a"]
  expect after_placing(machines, [job("a", 3), job("b", 3)]) == ["b", "a"]
}

test "jobs that all find room go by what the scheduler last heard" {
  var rig = Rig(Scheduler([1, 2]), [room(4, [job("batch", 4, ends: 2s)]), room(4)])
  for now in [0s, 1s] { rig.tick(now) }

  rig.submit([job("a", 1), job("b", 1)])
  rig.tick(3s)
  expect rig.contents()[1] == "a b"
}

// Whole runs

test "a job goes elsewhere if its machine falls silent before the job is sent" {
  rooms: List<Room> = [anchored(4, "x"), anchored(4, "y")]
  arrivals: List<Arrival> = [Arrival { at: 30s, job: job("new", 1) }]
  var world =
    Simulation(cluster(rooms, arrivals, [Outage { machine: 1, from: 5s, until: none }]), calm)
  run_checked(edit world, 2m)
  expect layout(world) == ["x new", "y"]
}

test "a job goes elsewhere if its machine was released, even during that machine's outage" {
  rooms: List<Room> = [anchored(4), room(4)]
  arrivals: List<Arrival> = [Arrival { at: 5s, job: job("new", 1) }]
  var world =
    Simulation(cluster(rooms, arrivals, [Outage { machine: 1, from: 3s, until: none }]), calm)
  run_checked(edit world, 5m)
  expect layout(world) == ["anchor new", "gone"]
}

test "a job that has ended by the next whole second is sent to no machine" {
  rooms: List<Room> = [anchored(4)]
  arrivals: List<Arrival> = [Arrival { at: 5200ms, job: job("brief", 1, ends: 5800ms) }]
  var world = Simulation(cluster(rooms, arrivals), calm), quiet = Simulation(cluster(rooms), calm)
  world.run(8s)
  quiet.run(8s)
  expect world.network.traffic == quiet.network.traffic
}

test "a job that has ended isn't in the way of the very next order" {
  var world = Simulation(cluster([room(4, [job("a", 4, is_pinned: true, ends: 5s)])]), calm)
  while step(edit world, 6s) {}

  place = Request { caller: :scheduler, serial: 2, order: :place(job("new", 4)) }
  deliver(edit world, :request(0, place))
  expect layout(world) == ["new"]
}
