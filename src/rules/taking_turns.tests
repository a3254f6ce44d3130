// Rule 10: room goes out in order of arrival.
import random
import server/scenarios { run_command }
import ../events { Outbox }
import ../inputs { Input, JobInput, MachineInput, cut_off, three_machines }
import ../jobs { SharedJob }
import ../machine { Lease, Machine, MachineId, meddle }
import ../main { expect_final, perfect, with_tool }
import ../meddler { expect_no_job_is_robbed }
import ../model { may_run_together }
import ../money { Price }
import ../samples { job, random_job, random_rooms, room }
import ../scheduler { RetryTime, Rig, Scheduler, destinations }

// The command

const unheard_end = Input {
  machines: [MachineInput { name: "base", price: 0, cpu: 4 }],
  jobs: [
    JobInput { name: "batch", cpu: 3, on: "base", ends: "5m2s" },
    JobInput { name: "web", cpu: 4, arrives: "1m" },
    JobInput { name: "late", cpu: 1, arrives: "5m3s" },
  ],
}

test "a later job doesn't slip in before the news that a job has ended" with scenarios {
  expect_final(unheard_end, "--for 10m {perfect}", [
    "base runs web", "Rented again: 0", "Never ran: late",
  ])
}

// The job train waits for all of big. At 10:11, a drain moves api away, and then backs out.
const backing_out = Input {
  machines: [
    MachineInput { name: "base", price: 0.1, cpu: 4 },
    MachineInput { name: "big", price: 0.8, cpu: 4 },
  ],
  jobs: [
    JobInput { name: "db", cpu: 1, on: "base", pinned: true },
    JobInput { name: "batch", cpu: 3, on: "base", pinned: true, ends: "10m" },
    JobInput { name: "api", cpu: 3, on: "big" },
    JobInput { name: "train", cpu: 4, arrives: "5m" },
    JobInput { name: "late", cpu: 1, arrives: "10m13s" },
  ],
}

// It's soon released, and can be rented again.
const spare = MachineInput { name: "spare", price: 0.2, cpu: 1, startup: "1m" }

test "a later job doesn't take the machine that a drain has left to a waiting one" with scenarios {
  expect_final(backing_out, "--for 30m {perfect}", [
    "base runs db, api", "big runs train", "Rented again: 0", "Never ran: late",
  ])
}

test "nor does it on the default network, whatever the seed" with scenarios {
  with_tool(() => {
    var input = backing_out
    input.job("late").arrives = "10m19s"
    output = run_command("--final --for 15m --seed {each(1..=100)}", input: input.text()).stdout

    // On some seeds, api has yet to move, and late takes its place on base.
    expect output.contains("big runs train\n") or output.contains("big runs api\n")
  })
}

test "that later job rents a machine, as any other would" with scenarios {
  var input = backing_out
  input.machines.push(spare)
  expect_final(input, "--for 30m {perfect}", [
    "base runs db, api", "big runs train", "spare runs late", "Rented again: 1",
  ])
}

test "a later job may use the room that's left beside a waiting one" with scenarios {
  var roomy = backing_out
  roomy.machine("big").cpu = 5
  expect_final(roomy, "--for 30m {perfect}", [
    "base runs db, api",
    "big runs train, late",
    "Rented again: 0",
  ])
}

test "nothing is rented for a job that's only held" with scenarios {
  var roomy = backing_out
  roomy.machine("big").cpu = 5
  roomy.machines.push(spare)
  expect_final(roomy, "--for 30m {perfect}", [
    "base runs db, api",
    "big runs train, late",
    "spare is released",
    "Rented again: 0",
  ])
}

test "a later job may use room that no waiting one can, and then keeps it" with scenarios {
  var input = backing_out
  input.job("late").arrives = "7m"
  expect_final(input, "--for 30m {perfect}", [
    "base runs db", "big runs api, late", "Rented again: 0", "Never ran: train",
  ])
}

// Once cron has ended, train seems to fit on base, since the scheduler has yet to hear of the move.
const false_hope = Input {
  machines: [
    MachineInput { name: "base", price: 0.1, cpu: 5 },
    MachineInput { name: "big", price: 0.8, cpu: 4 },
  ],
  jobs: [
    JobInput { name: "db", cpu: 1, on: "base", pinned: true },
    JobInput { name: "batch", cpu: 3, on: "base", pinned: true, ends: "10m" },
    JobInput { name: "cron", cpu: 1, on: "base", pinned: true, ends: "10m12s" },
    JobInput { name: "api", cpu: 3, on: "big" },
    JobInput { name: "train", cpu: 4, arrives: "5m" },
    JobInput { name: "late", cpu: 1, pinned: true, arrives: "10m13s" },
  ],
}

test "a waiting job keeps its turn while it's sent to room that has already gone" with scenarios {
  expect_final(false_hope, "--for 30m {perfect}", [
    "base runs db, api, late",
    "big runs train",
    "Rented again: 0",
  ])
}

test "a job that's held for a silent machine's answer goes elsewhere after a minute"
    with scenarios {
  var input = three_machines
  input.jobs.insert(3, JobInput { name: "train", cpu: 4, arrives: "5m" })
  expect_final(input, "--for 11m5s {perfect}", [
    "cheap runs db-1", "dear runs db-2", "mid runs db-3, web", "Rented again: 0",
    "Never ran: train",
  ])
}

// The command, with --retry-after

const overtaken = Input {
  machines: [
    MachineInput { name: "cheap", price: 0.1, cpu: 4, labels: ["ssd"], outages: cut_off("10m") },
    MachineInput { name: "fast", price: 0.2, cpu: 4, labels: ["ssd"], startup: "3m" },
    MachineInput { name: "plain", price: 0.4, cpu: 4, startup: "3m" },
  ],
  jobs: [
    JobInput { name: "db", cpu: 1, on: "cheap", pinned: true },
    JobInput { name: "web", cpu: 3, needs: ["ssd"], arrives: "10m" },
    JobInput { name: "late", cpu: 3, arrives: "11m30s" },
  ],
}

test "a job that's tried again keeps its turn for a machine that becomes ready" with scenarios {
  expect_final(overtaken, "--retry-after 2m --for 30m {perfect}", [
    "cheap runs db", "fast runs web", "plain runs late", "Rented again: 2",
  ])
}

const freed = Input {
  machines: [
    MachineInput { name: "cheap", price: 0.1, cpu: 4, outages: cut_off("10m") },
    MachineInput { name: "dear", price: 0.4, cpu: 4 },
  ],
  jobs: [
    JobInput { name: "db-1", cpu: 1, on: "cheap", pinned: true },
    JobInput { name: "db-2", cpu: 1, on: "dear", pinned: true },
    JobInput { name: "batch", cpu: 3, on: "dear", ends: "20m" },
    JobInput { name: "web", cpu: 3, arrives: "10m" },
    JobInput { name: "late", cpu: 3, arrives: "11m30s" },
  ],
}

test "a job that's tried again keeps its turn for the room of a job that ends" with scenarios {
  expect_final(freed, "--retry-after 2m --for 30m {perfect}", [
    "cheap runs db-1",
    "dear runs db-2, web",
    "Rented again: 0",
    "Never ran: late",
  ])
}

// The job web runs twice, until its earlier copy on cheap is stopped at 15:11.
const stopped_copy = Input {
  machines: [
    MachineInput { name: "cheap", price: 0.1, cpu: 4, outages: cut_off("605002ms", "15m") },
    MachineInput { name: "dear", price: 0.8, cpu: 4 },
  ],
  jobs: [
    JobInput { name: "db-1", cpu: 1, on: "cheap", pinned: true },
    JobInput { name: "db-2", cpu: 1, on: "dear", pinned: true },
    JobInput { name: "web", cpu: 2, arrives: "605s" },
    JobInput { name: "train", cpu: 3, arrives: "13m" },
    JobInput { name: "late", cpu: 1, arrives: "15m12s" },
  ],
}

test "a later job doesn't slip in before the news that an earlier try has stopped" with scenarios {
  expect_final(stopped_copy, "--retry-after 2m --for 30m {perfect}", [
    "cheap runs db-1, train",
    "dear runs db-2, web, late",
    "Rented again: 0",
  ])
}

// The scheduler alone

test "a job that's refused keeps its turn ahead of those that were queued behind it" {
  var rig = Rig(Scheduler([1]), [room(4)])
  rig.tick(0s)
  rig.submit([job("first", 1), job("second", 1), job("third", 1)])

  // A drain closes the machine just as the first order gets there, and then backs out.
  var out = Outbox {}
  rig.scheduler.tick(1s, edit out)
  some(:request(_, request)) = out.messages.pop() else panic("the first order is sent")
  rig.meddle(0, :close)
  refusal = rig.machines[0].handle(request) else panic("a new request is answered")
  rig.meddle(0, :reopen)
  rig.meddle(0, :place(job("other", 2)))
  rig.scheduler.hear(refusal, 1s, edit out)

  for second in 2..15 { rig.tick(1s * second) }

  expect rig.contents()[0] == "other first second"
}

test "a job that's tried again keeps its turn to rent" {
  var rig = Rig(Scheduler([1], can_grow: true, retry_after: 2m), [room(4)])
  rig.tick(0s)

  (first, second) = (job("first", 3), job("second", 3))
  rig.submit([first])
  rig.tick_unheard(1s)
  rig.submit([second])
  expect rig.tick_unheard(120s).rentals.unassigned == [second]
  expect rig.tick_unheard(121s).rentals.unassigned == [first.next_try(), second]
}

// Each machine has 4 CPUs, one of them free, and the first is the cheapest. The job has been
// waiting since 1 s.
fn with_waiting_job(count: Size, waiting: SharedJob, retry_after: RetryTime? = none) -> Rig {
  prices = List.filled_by(count, id => Price(id))
  rooms = List.filled_by(count, id => room(4, [job("old{id}", 3)]))
  var rig = Rig(Scheduler(prices, can_grow: true, retry_after: retry_after), rooms)
  rig.submit([waiting])
  for now in [0s, 1s] { rig.tick(now) }

  rig
}

test "a job is held only if an earlier one could run on its machine" {
  (cpu, needs) = each((4, List<Text>()), (5, []), (1, ["gpu"]))
  var rig = with_waiting_job(1, job("train", cpu, needs: needs))
  rig.submit([job("late", 1)])
  rig.tick(2s)
  expect rig.contents()[0] == if cpu == 4 { "old0" } else { "old0 late" }
  rig.tick(3s)
  expect rig.contents()[0] == "old0 late"
}

test "held jobs ask all their machines at once, cancel no drain, and keep their turns to rent" {
  var rig = with_waiting_job(3, job("train", 4))
  burst = ["a", "b", "c"].map(name => job(name, 1))
  rig.submit(burst)
  told = rig.tick(2s)
  expect told.drains.waiting == [job("train", 4)] and told.drains.complete_until == 2s
  expect told.rentals.unassigned == [job("train", 4)] + burst and told.rentals.placements == []
  rig.tick(3s)
  expect rig.contents() == ["old0 a", "old1 b", "old2 c"]
}

test "a held job keeps its turn for the other machines" {
  var rig = with_waiting_job(2, job("train", 4, apart_from: ["old1"]))
  rig.meddle(0, :stop("old0"))
  rig.submit([job("a", 1), job("b", 1)])
  for second in 2..15 { rig.tick(1s * second) }

  expect rig.contents() == ["train", "old1 a"]
}

test "a job on its way holds up a later one if it has waited for room, not just for first answers" {
  has_waited = each(true, false)
  busy = room(4, if has_waited { [job("batch", 4, ends: 5s)] } else { [] })
  var rig = Rig(Scheduler([1, 2]), [busy, room(4, [job("db", 1)])])
  rig.submit([job("train", 4)])
  rig.tick(0s)
  rig.tick_unheard(1s)

  rig.submit([job("late", 1)])
  rig.tick_unheard(6s)
  expect destinations(rig.scheduler).get("train") == 0
  expect destinations(rig.scheduler).has("late") == not has_waited
}

test "a later job may take the room that's kept for a waiting one, once its machine is silent" {
  var rig = with_waiting_job(2, job("train", 4), retry_after: 5m)
  for id in 0..2 { rig.meddle(id, :stop("old{id}")) }

  rig.tick(10s)
  expect rig.contents()[1] == ""

  // At 11 s, train is sent to machine 0, which is cut off.
  rig.submit([job("late", 1)])
  for second in 11..71 {
    rig.tick(1s * second, cut_off: [0])
    expect rig.contents()[1] == ""
  }

  told = rig.tick(71s, cut_off: [0])
  expect rig.contents()[1] == "late" and told.retries.on_standby == [job("train", 4)]
}

// Random machines

// Machines answer at once unless they're cut off. Now and then one is closed for just one order, as
// if by a drain that backs out.
fn deliver_fitfully(
  edit rig: Rig,
  take out: Outbox,
  cut_off: [MachineId],
  edit rng: random.Rng,
  now: Duration,
) {
  while out.messages.pop() is some(message) {
    :request(id, request) = message else continue
    if cut_off.has(id) { continue }

    var host = copy rig.machines[id]
    is_closed = rng.chance(0.1)
    if is_closed { meddle(edit host, :close) }

    reply = host.handle(request) else panic("the latest request is answered")
    if not is_closed { rig.machines[id] = host }
    rig.scheduler.hear(reply, now, edit out)
  }
}

test "no job is given room that an earlier one is waiting for" (seed: u32) {
  set_time_limit(120s)
  var rng = random.new(seed)
  rooms = random_rooms(edit rng, rng.between(1, 3))
  var rig = Rig(Scheduler(rooms.map(_ => Price(rng.below(3))), retry_after: 1m), rooms)
  outages = List.filled_by(rng.below(3), _ => {
    from = 1s * rng.between(50, 120)
    (rng.below(rooms.size), from, from + 1s * rng.between(1, 150))
  })

  // One machine is a new rental, and may become ready while the jobs are arriving.
  rig.machines[0] = Machine(0, rooms[0].emptied(), 1)
  rig.scheduler.hear_leases([Lease { machine: 0, term: 1, ready_at: 1s * rng.below(240) }])

  var unplaced = List<SharedJob>()  // In order of arrival.
  for second in 0..300 {
    now = 1s * second
    for number in 0..if second >= 60 and rng.chance(0.1) { rng.between(1, 4) } else { 0 } {
      new = random_job(edit rng, "new{second}-{number}", [], now)
      rig.submit([new])
      unplaced.push(new)
    }

    for edit host in rig.machines { host.retire(now) }

    unplaced.retain(each => not each.has_ended(now))
    given_before = destinations(rig.scheduler)
    var out = Outbox {}
    rig.scheduler.tick(now, edit out)
    given = destinations(rig.scheduler)
    cut_off = outages.filter(((_, from, until)) => from <= now < until).map(each => each.0)
    deliver_fitfully(edit rig, out, cut_off, edit rng, now)

    for id, host in rig.machines {
      running = host.status.room.jobs()
      for turn, earlier in unplaced {
        // A job that's on its way to another machine isn't waiting for this one.
        if given.get(earlier.name) is some(other) and other != id { continue }
        if running.any(each => each.name == earlier.name) { continue }

        later = unplaced[turn + 1..].map(each => each.name)
        ahead = running.filter(each => not later.has(each.name) or given_before.has(each.name))
        expect ahead == running or not may_run_together(host.status.room, ahead + [earlier])
      }
    }

    unplaced.retain(
      each => rig.machines.all(host => host.status.room.find_running(each.name) is none)
    )
  }
}

test "no waiting job loses room to one that arrived after that room came free" (seed: u32) {
  set_time_limit(120s)
  for round in 0..10 {
    var rng = random.stream(seed, round)
    expect_no_job_is_robbed(edit rng)
  }
}

test "an answer that shows no room for the jobs on their way cancels an earlier one that did" {
  var rng = random.stream(2268, 77)
  for _ in 0..8 { expect_no_job_is_robbed(edit rng) }
}
