import random
import ./jobs { Amount }
import ./network { Outage }
import ./rooms { Room, Slot }
import ./samples { anchored, calm, job, job_positions, room }
import ./scenario { Arrival, ListedMachine, Scenario }

fn after_run(
  machines: [(Price, Room)],
  length: Duration = 5m,
  take arrivals: List<Arrival> = [],
  take outages: List<Outage> = [],
) -> Simulation {
  listed = machines.map(((price, space)) => ListedMachine { name: "m", price, room: space })
  positions = job_positions(listed.map(machine => machine.room), arrivals)
  setting = Scenario { machines: listed, arrivals, outages, job_positions: positions }
  var world = Simulation(setting, calm)
  world.run(length)
  world
}

fn keepers(world: Simulation) -> List<Keeper> { remaining(world).map(each => each.keeper) }

test "each remaining machine has a job that can't move" {
  fixed = job("fixed", 1, is_pinned: true)
  picky = job("picky", 4, needs: ["ssd"])
  (big, small) = (job("big", 3), job("small", 2))
  world =
    after_run([(1, room(5, [fixed])), (1, room(4, [picky], ["ssd"])), (1, room(5, [small, big]))])
  expect keepers(world) == [
    :blocked(Obstacle { job: fixed, cause: :pinned }),
    :blocked(Obstacle { job: picky, cause: :fits_nowhere }),
    :blocked(Obstacle { job: small, cause: :crowded_out([big]) }),
  ]

  expect refusal(world, 0, picky) == :misfit(:lacks_label("ssd")) and refusal(world, 0, big) is none
}

test "a job isn't blamed when something else keeps its machine" {
  machines: List<(Price, Room)> = [(1, room(4, [job("a", 1)])), (0, room(4, [job("b", 1)]))]
  expect keepers(after_run(machines, 0s)) == [:not_tried, :costs_nothing]
  expect keepers(after_run(machines, 1002ms))[0] == :draining

  world = after_run(machines, outages: [Outage { machine: 0, from: 0s, until: none }])
  expect keepers(world)[0] == :cut_off and refusal(world, 0, job("b", 1)) == :cut_off
}

test "a machine is said to be kept for a job only while that job is waiting" {
  machines: List<(Price, Room)> = [(2, room(4, [job("a", 1)])), (1, anchored(8))]
  arrivals: List<Arrival> = [Arrival { at: 0s, job: job("new", 1) }]
  expect keepers(after_run(machines, 500ms, arrivals))[0] == :wanted_for(job("new", 1))

  // The job is running now, but the autoscaler hasn't heard.
  world = after_run(machines, 1500ms, arrivals)
  expect world.autoscaler.job_keeping(0) is not none and keepers(world)[0] == :not_tried
}

test "a job that only has a reservation isn't said to be running, or to keep a new job out" {
  rival = job("rival", 1, apart_from: ["a"])
  world = after_run([(3, room(4, [job("a", 1)])), (2, room(4, [rival])), (1, anchored(8))], 1003ms)
  expect world.machines[2].status.room.find_reserved("a") is not none
  expect refusal(world, 2, rival) == :reserved and can_take_new(world, 2, rival)
}

test "a job isn't blamed for a reservation of its own that has yet to be given back" {
  a = job("a", 1)
  machines: List<(Price, Room)> = [(2, room(4, [a])), (1, anchored(8))]
  outages: List<Outage> = [Outage { machine: 1, from: 1004ms, until: 70500ms }]
  world = after_run(machines, 70s, outages: outages)
  expect keepers(world)[0] == :blocked(Obstacle { job: a, cause: :fits_nowhere })
  expect refusal(world, 1, a) == :cut_off
  expect keepers(after_run(machines, 70500ms, outages: outages))[0] == :draining
}

test "a drain that has backed out and cleaned up isn't called unfinished" {
  picky = job("picky", 1, needs: ["ssd"])
  machines: List<(Price, Room)> = [(2, room(4, [job("a", 1)], ["ssd"])), (1, anchored(8))]
  world = after_run(machines, 1500ms, [Arrival { at: 1s, job: picky }])
  expect world.autoscaler.drains.map(each => each.stage) == [:canceled]
  expect keepers(world)[0] == :blocked(Obstacle { job: picky, cause: :fits_nowhere })
}

test "a job that comes after its machine has gone is reported" {
  (early, late) = (job("early", 1, ends: 30s), job("late", 1))
  arrivals: List<Arrival> = [
    Arrival { at: 0s, job: early },
    Arrival { at: 2m, job: late },
    Arrival { at: 6m, job: job("tomorrow", 1) },
  ]

  world = after_run([(1, room(4))], arrivals: arrivals)
  expect rented(world) == [] and never_ran(world) == [late]
}

test "money is saved from the moment of release, and rounded down once" {
  world = after_run([(3.6, room(4))], 100s)
  expect savings(world) == [Saving { price: 3.6, unrented: 100s - world.provider.released_at[0] }]
  expect cents_saved(savings(world)) == 9

  half_cent = Saving { price: 0.01, unrented: 30m }
  expect cents_saved([half_cent]) == 0 and cents_saved([half_cent, half_cent]) == 1
  expect cents_saved([Saving { price: 900_000_000_000_000, unrented: 1000h }])
    == 90_000_000_000_000_000_000
}

test "of two jobs that waited equally long, the first listed is named" {
  machines: List<(Price, Room)> = [(0, room(4))]
  arrivals: List<Arrival> = [
    Arrival { at: 21s, job: job("early", 1) },
    Arrival { at: 22s, job: job("late", 1) },
  ]
  expect longest_wait(after_run(machines, 21s, arrivals)) is none
  expect longest_wait(after_run(machines, 1m, arrivals)) == Wait { job: "early", length: 1ms }
}

// A dear machine with jobs of these sizes, and some empty ones that cost nothing.
fn tight_cluster(jobs: [(Amount, Amount)], spare: [(Amount, Amount)]) -> List<(Price, Room)> {
  var full = Room.new(999, 999, [])
  for at, (cpu, memory) in jobs {
    _ = full.add(Slot { job: job("job{at}", cpu, memory), is_reserved: false })
  }

  var machines: List<(Price, Room)> = [(1, full)]
  for (cpu, memory) in spare { machines.push((0, Room.new(cpu, memory, []))) }
  machines
}

test "a machine is emptied though the first search for places gives up" {
  jobs: List<(Amount, Amount)> = [
    (1, 8),
    (2, 8),
    (8, 1),
    (9, 5),
    (4, 7),
    (3, 7),
    (1, 8),
    (9, 6),
    (5, 6),
    (4, 2),
    (1, 4),
    (7, 9),
  ]
  world = after_run(tight_cluster(jobs, [(12, 18), (17, 20), (16, 21), (13, 16)]), 1m)
  expect rented(world) == [1, 2, 3, 4]
}

test "once things settle, even a hard cluster has no machine that's kept for no reason" (
  seed: u32,
) {
  set_time_limit(120s)
  var rng = random.new(seed)

  // The jobs are known to fit on the spare machines, but only just, so searches often give up.
  shares = List.filled_by(rng.between(3, 5), _ => {
    List.filled_by(rng.between(3, 5), _ => (Amount(rng.between(1, 9)), Amount(rng.between(1, 9))))
  })

  spare = shares.map(
    share => (Amount(share.sum(size => size.0) + 1), Amount(share.sum(size => size.1) + 1))
  )
  machines = tight_cluster(shares.flat_map(share => share), spare)
  expect not keepers(after_run(machines, 2m)).has(:not_tried)
}
