import random
import ./machine { Machine, Request }
import ./meddler { expect_no_job_is_robbed }
import ./model { may_run_together }
import ./rooms { Slot }
import ./samples { contents, job, random_job, random_rooms, room }

// Ticks once over a perfect network, and returns what the autoscaler is told.
fn Scheduler.exchange(edit self, edit hosts: List<Machine>, now: Duration) -> Demand {
  var out = Outbox {}
  @tick(now, edit out)
  :demand(told) = out.messages.remove(0) else panic("the demand comes first")
  while not out.messages.is_empty() {
    :request(id, request) = out.messages.remove(0) else continue
    reply = hosts[id].handle(request) else panic("a new request is answered")
    @hear(reply, now, edit out)
  }

  told
}

// What these machines hold once the scheduler has placed the jobs, over a perfect network.
fn after_placing(machines: [(Price, Room)], jobs: [SharedJob]) -> List<Text> {
  var scheduler = Scheduler(machines.map(each => each.0))
  var hosts = List.filled_by(machines.size, id => Machine(id, machines[id].1))
  for each in jobs { scheduler.submit(each) }

  for now in [0s, 1s] { _ = scheduler.exchange(edit hosts, now) }

  hosts.map(host => contents(host.status.room))
}

// All of its room is held for a job that's moving in.
fn reserved(cpu: Int) -> Room {
  var made = room(cpu)
  _ = made.add(Slot { job: job("moving", cpu), is_reserved: true })
  made
}

test "a new job goes to the cheapest machine that has room" {
  jobs = [job("a", 3), job("b", 3), job("c", 1)]
  expect after_placing([(3, room(4)), (1, room(4)), (2, room(4))], jobs) == ["", "a c", "b"]
}

test "a new job takes reserved room only if there's no other" {
  machines: List<(Price, Room)> = [(1, reserved(4)), (2, room(4))]
  expect after_placing(machines, [job("a", 3)]) == ["moving?", "a"]
  expect after_placing(machines, [job("a", 3), job("b", 3)]) == ["b", "a"]
}

test "the autoscaler is told which jobs have no machine, oldest first, and where the others went" {
  var scheduler = Scheduler([1], can_grow: true), hosts: List<Machine> = [Machine(0, room(4))]
  _ = scheduler.exchange(edit hosts, 0s)

  // The machine has filled up since then, so it refuses the first job.
  (first, second, third) = (job("first", 3), job("second", 3), job("third", 1))
  _ = hosts[0].handle(Request { caller: :autoscaler, serial: 1, order: :place(job("other", 2)) })
  for each in [first, second, third] { scheduler.submit(each) }

  told = scheduler.exchange(edit hosts, 1s)
  expect told.rentals.unassigned == [second, third]
    and told.rentals.placements.map(each => each.job) == [first]
  later = scheduler.exchange(edit hosts, 2s)
  expect later.rentals.unassigned == [first, second]
    and later.rentals.placements.map(each => each.job) == [third]
  expect scheduler.exchange(edit hosts, 72s).rentals.placements == []
}

test "a machine that's rented again takes its place by price, whatever is heard of its last rental" {
  var scheduler = Scheduler([1, 2])
  var hosts: List<Machine> = [Machine(0, room(4), 1), Machine(1, room(4))]
  if each(true, false) { scheduler.forget(0, 0) }
  scheduler.hear_leases([Lease { machine: 0, term: 1 }])
  scheduler.forget(0, 0)
  scheduler.submit(job("a", 1))
  for now in [0s, 1s] { _ = scheduler.exchange(edit hosts, now) }

  expect hosts.map(host => contents(host.status.room)) == ["a", ""]
}

test "late news of a rental that's over doesn't bring its machine back" {
  var scheduler = Scheduler([1])
  scheduler.hear_leases([Lease { machine: 0, term: 1 }])
  scheduler.forget(0, 1)
  scheduler.hear_leases([Lease { machine: 0, term: 1 }])
  expect scheduler.rented.is_empty()
}

// Ticks once, loses every message, and returns what the autoscaler would have been told.
fn Scheduler.tick_unheard(edit self, now: Duration) -> Demand {
  var out = Outbox {}
  @tick(now, edit out)
  @demand(now)
}

test "a job that's tried again keeps its turn to rent" {
  var scheduler = Scheduler([1], can_grow: true, retry_after: 2m)
  var hosts: List<Machine> = [Machine(0, room(4))]
  _ = scheduler.exchange(edit hosts, 0s)

  (first, second) = (job("first", 3), job("second", 3))
  scheduler.submit(first)
  _ = scheduler.tick_unheard(1s)
  scheduler.submit(second)
  expect scheduler.tick_unheard(120s).rentals.unassigned == [second]
  expect scheduler.tick_unheard(121s).rentals.unassigned == [first.next_try(), second]
}

test "room is asked for once an order is slow, if its job will last until the tick of its retry" {
  var scheduler = Scheduler([1], retry_after: 119500ms)
  var hosts: List<Machine> = [Machine(0, room(4))]
  _ = scheduler.exchange(edit hosts, 0s)

  ends = each(120700ms, 121s, 121001ms)
  new = job("new", 1, ends: ends)
  scheduler.submit(new)
  _ = scheduler.tick_unheard(1s)
  expect scheduler.tick_unheard(5s).retries.on_standby == []
  for now in [6s, 61s, 120s] {
    expect scheduler.tick_unheard(now).retries.on_standby == if ends > 121s { [new] } else { [] }
  }

  expect scheduler.tick_unheard(121s).drains.waiting.size == if ends > 121s { 1 } else { 0 }
}

test "drains wait for a job's next try as they did for its first, even if it's to be the last" {
  var scheduler = Scheduler([1, 2], retry_after: 2m)
  var hosts: List<Machine> = [Machine(0, room(4)), Machine(1, room(4))]
  _ = scheduler.exchange(edit hosts, 0s)

  scheduler.submit(job("new", 1, ends: 3m))
  expect scheduler.tick_unheard(1s).drains.complete_until == 1s
  expect scheduler.tick_unheard(70s).drains.complete_until == 71s
  expect scheduler.tick_unheard(121s).drains.complete_until == 1s
}

test "a job that's refused keeps its turn ahead of those that were queued behind it" {
  var scheduler = Scheduler([1]), hosts: List<Machine> = [Machine(0, room(4))]
  _ = scheduler.exchange(edit hosts, 0s)
  for name in ["first", "second", "third"] { scheduler.submit(job(name, 1)) }

  // A drain closes the machine just as the first order gets there, and then backs out.
  var out = Outbox {}
  scheduler.tick(1s, edit out)
  some(:request(_, request)) = out.messages.pop() else panic("the first order is sent")
  _ = hosts[0].handle(Request { caller: :autoscaler, serial: 1, order: :close })
  refusal = hosts[0].handle(request) else panic("a new request is answered")
  _ = hosts[0].handle(Request { caller: :autoscaler, serial: 2, order: :reopen })
  _ = hosts[0].handle(Request { caller: :autoscaler, serial: 3, order: :place(job("other", 2)) })
  scheduler.hear(refusal, 1s, edit out)

  for second in 2..15 { _ = scheduler.exchange(edit hosts, 1s * second) }

  expect contents(hosts[0].status.room) == "other first second"
}

pub fn line_to(scheduler: Scheduler, id: MachineId) -> read Link { scheduler.hosts[id].line }

// The machine that each job is on its way to.
pub fn destinations(scheduler: Scheduler) -> Map<Text, MachineId> {
  var found = Map<Text, MachineId>()
  for id in scheduler.rented {
    for order in scheduler.hosts[id].line.unanswered {
      if order is :place(sent) { found[sent.name] = id }
    }
  }

  found
}

// Machines answer at once unless they're cut off. Now and then one is closed for just one order, as
// if by a drain that backs out.
fn Scheduler.deliver_fitfully(
  edit self,
  take out: Outbox,
  edit hosts: List<Machine>,
  cut_off: [MachineId],
  edit rng: random.Rng,
  now: Duration,
) {
  while out.messages.pop() is some(message) {
    :request(id, request) = message else continue
    if cut_off.has(id) { continue }

    var host = copy hosts[id]
    is_closed = rng.chance(0.1)
    if is_closed {
      _ = host.handle(Request { caller: :autoscaler, serial: 1, order: :close })
    }

    reply = host.handle(request) else panic("the latest request is answered")
    if not is_closed { hosts[id] = host }
    @hear(reply, now, edit out)
  }
}

test "no job is given room that an earlier one is waiting for" (seed: u32) {
  set_time_limit(120s)
  var rng = random.new(seed)
  rooms = random_rooms(edit rng, rng.between(1, 3))
  var hosts = List.filled_by(rooms.size, id => Machine(id, rooms[id]))
  var scheduler = Scheduler(rooms.map(_ => Price(rng.below(3))), retry_after: 1m)
  outages = List.filled_by(rng.below(3), _ => {
    from = 1s * rng.between(50, 120)
    (rng.below(rooms.size), from, from + 1s * rng.between(1, 150))
  })

  // One machine is a new rental, and may become ready while the jobs are arriving.
  hosts[0] = Machine(0, rooms[0].emptied(), 1)
  scheduler.hear_leases([Lease { machine: 0, term: 1, ready_at: 1s * rng.below(240) }])

  var unplaced = List<SharedJob>()  // In order of arrival.
  for second in 0..300 {
    now = 1s * second
    for number in 0..if second >= 60 and rng.chance(0.1) { rng.between(1, 4) } else { 0 } {
      new = random_job(edit rng, "new{second}-{number}", [], now)
      scheduler.submit(new)
      unplaced.push(new)
    }

    for edit host in hosts { host.retire(now) }

    unplaced.retain(each => not each.has_ended(now))
    given_before = destinations(scheduler)
    var out = Outbox {}
    scheduler.tick(now, edit out)
    given = destinations(scheduler)
    cut_off = outages.filter(((_, from, until)) => from <= now < until).map(each => each.0)
    scheduler.deliver_fitfully(out, edit hosts, cut_off, edit rng, now)

    for id, host in hosts {
      running = host.status.room.jobs()
      for turn, earlier in unplaced {
        // A job that's on its way to another machine isn't waiting for this one.
        if given.get(earlier.name) is some(other) and other != id { continue }
        if running.any(each => each.name == earlier.name) { continue }

        later = unplaced[turn + 1..].map(each => each.name)
        ahead = running.filter(each => not later.has(each.name) or given_before.has(each.name))
        expect ahead == running or not may_run_together(host.status.room, ahead + [earlier])
      }
    }

    unplaced.retain(each => hosts.all(host => host.status.room.find_running(each.name) is none))
  }
}

test "a machine that's starting up, or turns out to be released, holds up no job" {
  var scheduler = Scheduler([1, 2])
  var hosts: List<Machine> = [Machine(0, room(4)), Machine(1, room(4))]
  var out = Outbox {}
  scheduler.submit(job("a", 1))
  scheduler.tick(0s, edit out)
  first = hosts[1].handle(Request { caller: :scheduler, serial: 1, order: :look })
    else panic("a new request is answered")
  scheduler.hear(first, 0s, edit out)
  expect scheduler.tick_unheard(1s).drains.waiting == [job("a", 1)]
    and destinations(scheduler).is_empty()

  if each(true, false) {
    scheduler.forget(0, 0)
  } else {
    scheduler.hear_leases([Lease { machine: 0, term: 1, ready_at: 30s }])
  }

  _ = scheduler.exchange(edit hosts, 2s)
  expect hosts.map(host => contents(host.status.room)) == ["", "a"]
}

test "jobs that all find room go by what the scheduler last heard" {
  var scheduler = Scheduler([1, 2])
  var hosts: List<Machine> = [Machine(0, room(4, [job("batch", 4, ends: 2s)])), Machine(1, room(4))]
  for now in [0s, 1s] { _ = scheduler.exchange(edit hosts, now) }

  for name in ["a", "b"] { scheduler.submit(job(name, 1)) }

  _ = scheduler.exchange(edit hosts, 3s)
  expect contents(hosts[1].status.room) == "a b"
}

// Each machine has 4 CPUs, one of them free, and the first is the cheapest. The job has been
// waiting since 1 s.
fn with_waiting_job(count: Size, take waiting: SharedJob) -> (Scheduler, List<Machine>) {
  var scheduler = Scheduler(List.filled_by(count, id => Price(id)), can_grow: true)
  var hosts = List.filled_by(count, id => Machine(id, room(4, [job("old{id}", 3)])))
  scheduler.submit(waiting)
  for now in [0s, 1s] { _ = scheduler.exchange(edit hosts, now) }

  (scheduler, hosts)
}

test "a job is held only if an earlier one could run on its machine" {
  (cpu, needs) = each((4, List<Text>()), (5, []), (1, ["gpu"]))
  var (scheduler, hosts) = with_waiting_job(1, job("train", cpu, needs: needs))
  scheduler.submit(job("late", 1))
  _ = scheduler.exchange(edit hosts, 2s)
  expect contents(hosts[0].status.room) == if cpu == 4 { "old0" } else { "old0 late" }
  _ = scheduler.exchange(edit hosts, 3s)
  expect contents(hosts[0].status.room) == "old0 late"
}

test "held jobs ask all their machines at once, cancel no drain, and keep their turns to rent" {
  var (scheduler, hosts) = with_waiting_job(3, job("train", 4))
  burst = ["a", "b", "c"].map(name => job(name, 1))
  for each in burst { scheduler.submit(each) }

  told = scheduler.exchange(edit hosts, 2s)
  expect told.drains.waiting == [job("train", 4)] and told.drains.complete_until == 2s
  expect told.rentals.unassigned == [job("train", 4)] + burst and told.rentals.placements == []
  _ = scheduler.exchange(edit hosts, 3s)
  expect hosts.map(host => contents(host.status.room)) == ["old0 a", "old1 b", "old2 c"]
}

test "a held job keeps its turn for the other machines" {
  var (scheduler, hosts) = with_waiting_job(2, job("train", 4, apart_from: ["old1"]))
  _ = hosts[0].handle(Request { caller: :autoscaler, serial: 1, order: :stop("old0") })
  for name in ["a", "b"] { scheduler.submit(job(name, 1)) }

  for second in 2..15 { _ = scheduler.exchange(edit hosts, 1s * second) }

  expect hosts.map(host => contents(host.status.room)) == ["train", "old1 a"]
}

test "a job isn't held for one that's waiting for a cheaper machine's first answer" {
  var scheduler = Scheduler([1, 2]), host = Machine(1, room(4)), out = Outbox {}
  scheduler.submit(job("db", 4))
  scheduler.tick(0s, edit out)
  first = host.handle(Request { caller: :scheduler, serial: 1, order: :look })
    else panic("a new request is answered")
  scheduler.hear(first, 0s, edit out)
  scheduler.submit(job("ping", 1, ends: 30s))
  _ = scheduler.tick_unheard(5s)
  expect destinations(scheduler) == Map.of_pairs([("ping", 1)])
}

test "a job on its way holds up a later one if it has waited for room, not just for first answers" {
  has_waited = each(true, false)
  busy = room(4, if has_waited { [job("batch", 4, ends: 5s)] } else { [] })
  var scheduler = Scheduler([1, 2])
  var hosts: List<Machine> = [Machine(0, busy), Machine(1, room(4, [job("db", 1)]))]
  scheduler.submit(job("train", 4))
  _ = scheduler.exchange(edit hosts, 0s)
  _ = scheduler.tick_unheard(1s)

  scheduler.submit(job("late", 1))
  _ = scheduler.tick_unheard(6s)
  expect destinations(scheduler).get("train") == 0
  expect destinations(scheduler).has("late") == not has_waited
}

test "a later job may take the room that's kept for a waiting one, once its machine is silent" {
  var (scheduler, hosts) = with_waiting_job(2, job("train", 4))
  for id in 0..2 {
    _ = hosts[id].handle(Request { caller: :autoscaler, serial: 1, order: :stop("old{id}") })
  }

  scheduler.retry_after = RetryTime(5m)
  _ = scheduler.exchange(edit hosts, 10s)

  // At 11 s, train is sent to machine 0, which is cut off.
  scheduler.submit(job("late", 1))
  for second in 11..=71 {
    expect contents(hosts[1].status.room) == ""
    var out = Outbox {}
    scheduler.tick(1s * second, edit out)
    for message in copy out.messages {
      :request(1, request) = message else continue
      reply = hosts[1].handle(request) else panic("a new request is answered")
      scheduler.hear(reply, 1s * second, edit out)
    }
  }

  expect contents(hosts[1].status.room) == "late"
  expect scheduler.demand(71s).retries.on_standby == [job("train", 4)]
}

test "no waiting job loses room to one that arrived after that room came free" (seed: u32) {
  set_time_limit(120s)
  for round in 0..10 {
    var rng = random.stream(seed, round)
    expect_no_job_is_robbed(edit rng)
  }
}

test "an answer that shows no room for the jobs on their way cancels an earlier one that did" {
  var rng = random.stream(2268, 77)
  for _ in 0..8 { expect_no_job_is_robbed(edit rng) }
}
