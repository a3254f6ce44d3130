// Rules 1 to 4: a drain overbooks nothing and loses no job, whichever messages are lost.
// storms.tests checks them on random clusters.
import random
import ../checks { expect_at_rest, layout, run_checked }
import ../clusters { cluster, cut_off_during_move, random_cluster }
import ../network { Faults, Outage }
import ../report
import ../rooms { Room }
import ../samples { anchored, calm, job, random_faults, room, stormy }
import ../simulation { Simulation }

test "machines are emptied together, but never onto the same spare room" {
  rooms: List<Room> = [
    room(4, [job("a", 3)]),
    room(4, [job("b", 3)]),
    room(4, [job("c", 3)]),
    anchored(8),
  ]

  var world = Simulation(cluster(rooms), each(calm, stormy(1), stormy(2)))
  run_checked(edit world, 5m)
  expect layout(world)[..3] == ["gone", "gone", "c"]
  expect_at_rest(world)
}

test "nothing moves or is released if no message arrives" {
  var world = Simulation(cluster([room(4), room(4, [job("a", 1)])]), Faults { ..calm, loss: 100 })
  run_checked(edit world, 5m)
  expect layout(world) == ["", "a"] and world.log.is_empty()
}

test "a machine is released soon after the job that kept it ends" {
  var world = Simulation(cluster([room(4, [job("a", 1, is_pinned: true, ends: 1m)])]), calm)
  run_checked(edit world, 90s)
  expect world.provider.released_at.get(0) is some(at) and at >= 1m
}

// Machines that are cut off

test "a drain backs out of a silent destination, and finds another" {
  rooms: List<Room> = [room(4, [job("a", 1)]), anchored(4, "x"), anchored(4, "y")]

  var world =
    Simulation(cluster(rooms, outages: [Outage { machine: 2, from: 500ms, until: 4m }]), calm)
  run_checked(edit world, 3m)
  expect layout(world) == ["gone", "x a", "y"]
  expect world.log.any(entry => entry.event == :backed_out(0, :silent(2)))
  expect report.timeline(world).contains("backing out of m0: m2 isn't answering\n")
  run_checked(edit world, 5m)
  expect_at_rest(world)
}

test "if its source is cut off for good, a job may run twice, but the machine isn't released" {
  first_lost = each(1..=9)
  expect layout(cut_off_during_move(0, first_lost)) == match first_lost {
    1..=2 => ["a", "anchor"]
    3..=7 => ["a", "anchor a"]
    8 => ["", "anchor a"]
    else => ["gone", "anchor a"]
  }
}

test "if its destination is cut off for good, a job runs on until it's known to have started" {
  first_lost = each(1..=9)
  world = cut_off_during_move(1, first_lost)
  expect layout(world) == match first_lost {
    1..=3 => ["a", "anchor"]
    4..=5 => ["a", "anchor a?"]
    6 => ["a", "anchor a"]
    else => ["gone", "anchor a"]
  }

  expect world.machines[0].status.is_closed == (first_lost > 6)
  expect report.summary(world).contains("its drain is unfinished") == (5 <= first_lost <= 6)
}

test "an outage of a machine that has been released changes nothing" (seed: u32) {
  set_time_limit(120s)
  var rng = random.new(seed)
  var setting = random_cluster(edit rng)
  faults = random_faults(edit rng)
  var plain = Simulation(setting, faults)
  plain.run(5m)

  // Each begins once the last messages from before the release have landed.
  for machine, at in plain.provider.released_at {
    setting.outages.push(Outage { machine, from: at + faults.max_delay + 1ms, until: none })
  }

  var troubled = Simulation(setting, faults)
  troubled.run(5m)
  expect troubled.log == plain.log and report.summary(troubled) == report.summary(plain)
}
