import random
import ./machine { Machine, meddle }
import ./meddler { expect_no_job_is_robbed }
import ./model { may_run_together }
import ./samples { contents, job, random_job, random_rooms, room }

// The scheduler and real machines, with nothing else. Messages arrive at once, or not at all.
pub data Rig { scheduler: Scheduler, machines: List<Machine> }

pub fn Rig.new(take scheduler: Scheduler, rooms: [Room]) -> Rig {
  Rig { scheduler, machines: List.filled_by(rooms.size, id => Machine(id, rooms[id])) }
}

pub fn Rig.submit(edit self, jobs: [SharedJob]) {
  for each in jobs { @scheduler.submit(each) }
}

// Ticks once, and returns what the autoscaler is told. Only these machines don't answer.
pub fn Rig.tick(edit self, now: Duration, cut_off: [MachineId] = []) -> ignorable Demand {
  var out = Outbox {}
  @scheduler.tick(now, edit out)
  :demand(told) = out.messages.remove(0) else panic("the demand comes first")
  while not out.messages.is_empty() {
    :request(id, request) = out.messages.remove(0) else continue
    if cut_off.has(id) { continue }
    reply = @machines[id].handle(request) else panic("a new request is answered")
    @scheduler.hear(reply, now, edit out)
  }

  told
}

pub fn Rig.tick_unheard(edit self, now: Duration) -> ignorable Demand {
  @tick(now, cut_off: List.filled_by(@machines.size, id => id))
}

pub fn Rig.meddle(edit self, id: MachineId, take order: Order) { meddle(edit @machines[id], order) }

pub fn Rig.contents(self) -> List<Text> { @machines.map(host => contents(host.status.room)) }

// The machines that the scheduler takes to be rented.
pub fn Rig.rented(self) -> List<MachineId> { @scheduler.rented.keys() }

pub fn line_to(scheduler: Scheduler, id: MachineId) -> read Link { scheduler.hosts[id].line }

// The machine that each job is on its way to.
pub fn destinations(scheduler: Scheduler) -> Map<Text, MachineId> {
  var found = Map<Text, MachineId>()
  for id in scheduler.rented {
    for order in scheduler.hosts[id].line.unanswered {
      if order is :place(sent) { found[sent.name] = id }
    }
  }

  found
}

test "a job that's tried again keeps its turn to rent" {
  var rig = Rig(Scheduler([1], can_grow: true, retry_after: 2m), [room(4)])
  rig.tick(0s)

  (first, second) = (job("first", 3), job("second", 3))
  rig.submit([first])
  rig.tick_unheard(1s)
  rig.submit([second])
  expect rig.tick_unheard(120s).rentals.unassigned == [second]
  expect rig.tick_unheard(121s).rentals.unassigned == [first.next_try(), second]
}

test "a job that's refused keeps its turn ahead of those that were queued behind it" {
  var rig = Rig(Scheduler([1]), [room(4)])
  rig.tick(0s)
  rig.submit([job("first", 1), job("second", 1), job("third", 1)])

  // A drain closes the machine just as the first order gets there, and then backs out.
  var out = Outbox {}
  rig.scheduler.tick(1s, edit out)
  some(:request(_, request)) = out.messages.pop() else panic("the first order is sent")
  rig.meddle(0, :close)
  refusal = rig.machines[0].handle(request) else panic("a new request is answered")
  rig.meddle(0, :reopen)
  rig.meddle(0, :place(job("other", 2)))
  rig.scheduler.hear(refusal, 1s, edit out)

  for second in 2..15 { rig.tick(1s * second) }

  expect rig.contents()[0] == "other first second"
}

// Machines answer at once unless they're cut off. Now and then one is closed for just one order, as
// if by a drain that backs out.
fn deliver_fitfully(
  edit rig: Rig,
  take out: Outbox,
  cut_off: [MachineId],
  edit rng: random.Rng,
  now: Duration,
) {
  while out.messages.pop() is some(message) {
    :request(id, request) = message else continue
    if cut_off.has(id) { continue }

    var host = copy rig.machines[id]
    is_closed = rng.chance(0.1)
    if is_closed { meddle(edit host, :close) }

    reply = host.handle(request) else panic("the latest request is answered")
    if not is_closed { rig.machines[id] = host }
    rig.scheduler.hear(reply, now, edit out)
  }
}

test "no job is given room that an earlier one is waiting for" (seed: u32) {
  set_time_limit(120s)
  var rng = random.new(seed)
  rooms = random_rooms(edit rng, rng.between(1, 3))
  var rig = Rig(Scheduler(rooms.map(_ => Price(rng.below(3))), retry_after: 1m), rooms)
  outages = List.filled_by(rng.below(3), _ => {
    from = 1s * rng.between(50, 120)
    (rng.below(rooms.size), from, from + 1s * rng.between(1, 150))
  })

  // One machine is a new rental, and may become ready while the jobs are arriving.
  rig.machines[0] = Machine(0, rooms[0].emptied(), 1)
  rig.scheduler.hear_leases([Lease { machine: 0, term: 1, ready_at: 1s * rng.below(240) }])

  var unplaced = List<SharedJob>()  // In order of arrival.
  for second in 0..300 {
    now = 1s * second
    for number in 0..if second >= 60 and rng.chance(0.1) { rng.between(1, 4) } else { 0 } {
      new = random_job(edit rng, "new{second}-{number}", [], now)
      rig.submit([new])
      unplaced.push(new)
    }

    for edit host in rig.machines { host.retire(now) }

    unplaced.retain(each => not each.has_ended(now))
    given_before = destinations(rig.scheduler)
    var out = Outbox {}
    rig.scheduler.tick(now, edit out)
    given = destinations(rig.scheduler)
    cut_off = outages.filter(((_, from, until)) => from <= now < until).map(each => each.0)
    deliver_fitfully(edit rig, out, cut_off, edit rng, now)

    for id, host in rig.machines {
      running = host.status.room.jobs()
      for turn, earlier in unplaced {
        // A job that's on its way to another machine isn't waiting for this one.
        if given.get(earlier.name) is some(other) and other != id { continue }
        if running.any(each => each.name == earlier.name) { continue }

        later = unplaced[turn + 1..].map(each => each.name)
        ahead = running.filter(each => not later.has(each.name) or given_before.has(each.name))
        expect ahead == running or not may_run_together(host.status.room, ahead + [earlier])
      }
    }

    unplaced.retain(
      each => rig.machines.all(host => host.status.room.find_running(each.name) is none)
    )
  }
}

test "a machine that's starting up, or turns out to be released, holds up no job" {
  var rig = Rig(Scheduler([1, 2]), [room(4), room(4)])
  rig.submit([job("a", 1)])
  rig.tick(0s, cut_off: [0])
  expect rig.tick_unheard(1s).drains.waiting == [job("a", 1)]
    and destinations(rig.scheduler).is_empty()

  if each(true, false) {
    rig.scheduler.forget(0, 0)
  } else {
    rig.scheduler.hear_leases([Lease { machine: 0, term: 1, ready_at: 30s }])
  }

  rig.tick(2s)
  expect rig.contents() == ["", "a"]
}

// Each machine has 4 CPUs, one of them free, and the first is the cheapest. The job has been
// waiting since 1 s.
fn with_waiting_job(count: Size, waiting: SharedJob, retry_after: RetryTime? = none) -> Rig {
  prices = List.filled_by(count, id => Price(id))
  rooms = List.filled_by(count, id => room(4, [job("old{id}", 3)]))
  var rig = Rig(Scheduler(prices, can_grow: true, retry_after: retry_after), rooms)
  rig.submit([waiting])
  for now in [0s, 1s] { rig.tick(now) }

  rig
}

test "a job is held only if an earlier one could run on its machine" {
  (cpu, needs) = each((4, List<Text>()), (5, []), (1, ["gpu"]))
  var rig = with_waiting_job(1, job("train", cpu, needs: needs))
  rig.submit([job("late", 1)])
  rig.tick(2s)
  expect rig.contents()[0] == if cpu == 4 { "old0" } else { "old0 late" }
  rig.tick(3s)
  expect rig.contents()[0] == "old0 late"
}

test "held jobs ask all their machines at once, cancel no drain, and keep their turns to rent" {
  var rig = with_waiting_job(3, job("train", 4))
  burst = ["a", "b", "c"].map(name => job(name, 1))
  rig.submit(burst)
  told = rig.tick(2s)
  expect told.drains.waiting == [job("train", 4)] and told.drains.complete_until == 2s
  expect told.rentals.unassigned == [job("train", 4)] + burst and told.rentals.placements == []
  rig.tick(3s)
  expect rig.contents() == ["old0 a", "old1 b", "old2 c"]
}

test "a held job keeps its turn for the other machines" {
  var rig = with_waiting_job(2, job("train", 4, apart_from: ["old1"]))
  rig.meddle(0, :stop("old0"))
  rig.submit([job("a", 1), job("b", 1)])
  for second in 2..15 { rig.tick(1s * second) }

  expect rig.contents() == ["train", "old1 a"]
}

test "a job isn't held for one that's waiting for a cheaper machine's first answer" {
  var rig = Rig(Scheduler([1, 2]), [room(4), room(4)])
  rig.submit([job("db", 4)])
  rig.tick(0s, cut_off: [0])
  rig.submit([job("ping", 1, ends: 30s)])
  rig.tick_unheard(5s)
  expect destinations(rig.scheduler) == Map.of_pairs([("ping", 1)])
}

test "a job on its way holds up a later one if it has waited for room, not just for first answers" {
  has_waited = each(true, false)
  busy = room(4, if has_waited { [job("batch", 4, ends: 5s)] } else { [] })
  var rig = Rig(Scheduler([1, 2]), [busy, room(4, [job("db", 1)])])
  rig.submit([job("train", 4)])
  rig.tick(0s)
  rig.tick_unheard(1s)

  rig.submit([job("late", 1)])
  rig.tick_unheard(6s)
  expect destinations(rig.scheduler).get("train") == 0
  expect destinations(rig.scheduler).has("late") == not has_waited
}

test "a later job may take the room that's kept for a waiting one, once its machine is silent" {
  var rig = with_waiting_job(2, job("train", 4), retry_after: 5m)
  for id in 0..2 { rig.meddle(id, :stop("old{id}")) }

  rig.tick(10s)
  expect rig.contents()[1] == ""

  // At 11 s, train is sent to machine 0, which is cut off.
  rig.submit([job("late", 1)])
  for second in 11..71 {
    rig.tick(1s * second, cut_off: [0])
    expect rig.contents()[1] == ""
  }

  told = rig.tick(71s, cut_off: [0])
  expect rig.contents()[1] == "late" and told.retries.on_standby == [job("train", 4)]
}

test "no waiting job loses room to one that arrived after that room came free" (seed: u32) {
  set_time_limit(120s)
  for round in 0..10 {
    var rng = random.stream(seed, round)
    expect_no_job_is_robbed(edit rng)
  }
}

test "an answer that shows no room for the jobs on their way cancels an earlier one that did" {
  var rng = random.stream(2268, 77)
  for _ in 0..8 { expect_no_job_is_robbed(edit rng) }
}
