// A second simulator, which checks that waiting jobs keep their turns. It runs the scheduler and
// real machines on a faulty network. In the autoscaler's place, a meddler gives the machines orders
// that the scheduler can't foresee.
import random
import ./events { Outbox }
import ./jobs { Job, SharedJob }
import ./machine { Machine, MachineId, Order, meddle }
import ./model { may_run_together }
import ./money { Price }
import ./network { Network, Outage }
import ./samples { job, random_faults, random_job, random_rooms }
import ./scheduler { RetryTime, Scheduler, destinations, line_to }

data Bench {
  scheduler: Scheduler,
  hosts: List<Machine>,
  network: Network,
  moved_count: Int = 0,
  meddled_at: Map<MachineId, Duration> = Map(),
  unplaced: List<SharedJob> = [],  // In order of arrival.
  have_waited: Set<Text> = Set(),
  dues: List<Due> = [],
}

// The earlier job has had a place on this machine ever since the later one arrived.
data Due {
  earlier: SharedJob,
  machine: MachineId,
  later: Text,
  since: Duration,
  stopped: List<SharedJob> = [],  // Their room there came free too late to count.
}

// Stops a job, moves one in, or closes or reopens a machine.
fn Bench.meddle_at_random(edit self, edit rng: random.Rng, now: Duration) {
  id = rng.below(@hosts.size)
  @meddled_at[id] = now
  edit host = @hosts[id]
  orders: List<Order> = if host.status.is_closed and rng.chance(0.7) {
    [:reopen]
  } else if rng.chance(0.15) {
    [:close]
  } else if rng.chance(0.6) and rng.choice(host.status.room.jobs()) is some(resident) {
    for edit due in @dues {
      if due.machine == id { due.stopped.push(resident) }
    }

    [:stop(resident.name)]
  } else {
    @moved_count += 1
    moving = job("moved{@moved_count}", rng.between(1, 4))
    [:reserve(moving), :start(moving.name)]
  }

  for order in orders { meddle(edit host, order) }
}

// The jobs that are running on the machine, or are on their way there ahead of the named one.
fn Bench.ahead_of(self, name: Str, id: MachineId) -> List<SharedJob> {
  var found = copy @hosts[id].status.room.jobs()
  for order in line_to(@scheduler, id).unanswered {
    :place(sent) = order else continue
    if sent.name == name { break }
    found.push_unique(sent)
  }

  found
}

fn Bench.can_run(self, together: [SharedJob], id: MachineId, now: Duration) -> Bool {
  may_run_together(@hosts[id].status.room, together.filter(each => not each.has_ended(now)))
}

fn Bench.has_place(self, due: Due, now: Duration) -> Bool {
  @can_run(@ahead_of(due.later, due.machine) + due.stopped + [due.earlier], due.machine, now)
}

// A waiting job that's been sent to a machine is still waiting, if it has had no real place there
// since the later job arrived. It's let off if that machine has since changed, or fallen silent.
fn Bench.is_still_waiting(self, due: Due, given: Map<Text, MachineId>, now: Duration) -> Bool {
  if not @have_waited.has(due.earlier.name) or not @unplaced.has(due.earlier) { return false }

  id = given.get(due.earlier.name) else return true
  if @meddled_at.get(id) is some(at) and at > due.since { return false }
  not line_to(@scheduler, id).is_silent(now)
    and (@hosts[id].status.is_closed
      or not @can_run(@ahead_of(due.earlier.name, id) + [due.earlier], id, now))
}

fn Bench.tick(edit self, arrivals: [SharedJob], now: Duration) {
  for new in arrivals { @scheduler.submit(new) }

  @unplaced = (@unplaced + arrivals).filter(each => not each.has_ended(now))
  var out = Outbox {}
  @scheduler.tick(now, edit out)
  for message in take out.messages { @network.send(message, now) }

  given = destinations(@scheduler)
  for turn, new in @unplaced {
    if not given.has(new.name) { @have_waited.add(new.name) }
    if not arrivals.has(new) { continue }
    for earlier in @unplaced[..turn] {
      for machine in 0..@hosts.size {
        @dues.push(Due { earlier, machine, later: new.name, since: now })
      }
    }
  }

  @drop_lapsed_dues(now)
}

fn Bench.drop_lapsed_dues(edit self, now: Duration) {
  given = destinations(@scheduler)
  @dues = @dues.filter(due => @is_still_waiting(due, given, now) and @has_place(due, now))
}

// Delivers the messages that arrive by this time, and checks each job that starts.
fn Bench.deliver(edit self, until: Duration) {
  while @network.receive(until) is some(delivery) {
    now = delivery.at
    var out = Outbox {}
    if delivery.message is :reply(_, reply) { @scheduler.hear(reply, now, edit out) }
    if delivery.message is :request(id, request) {
      @hosts[id].retire(now)
      is_new = @hosts[id].is_new(request)
      reply = @hosts[id].handle(request) else continue
      out.messages.push(:reply(:scheduler, reply))
      if is_new and reply.is_accepted and request.order is :place(new) {
        @unplaced.retain(each => each.name != new.name)
        robbed = @dues.filter(
          due => due.machine == id
            and due.later == new.name
            and not due.earlier.has_ended(now)
            and not @has_place(due, now)
        )

        expect robbed == []
        @dues.retain(due => due.later != new.name)
      }
    }

    for message in take out.messages { @network.send(message, now) }

    @drop_lapsed_dues(now)
  }
}

pub fn expect_no_job_is_robbed(edit rng: random.Rng) {
  rooms = random_rooms(edit rng, rng.between(1, 3))
  outages = List.filled_by(rng.below(3), _ => {
    from = 1ms * rng.between(60_000, 200_000)
    Outage { machine: rng.below(rooms.size), from, until: from + 1s * rng.between(1, 150) }
  })

  retry_after: RetryTime? = if rng.chance(0.5) { 1m } else { none }
  var bench = Bench {
    scheduler: Scheduler(rooms.map(_ => Price(rng.below(3))), retry_after: retry_after),
    hosts: List.filled_by(rooms.size, id => Machine(id, rooms[id])),
    network: Network(random_faults(edit rng), outages),
  }

  // No job arrives in the first minute, which has its own rules.
  for second in 0..300 {
    now = 1s * second
    bench.deliver(now)
    if rng.chance(0.3) { bench.meddle_at_random(edit rng, now) }

    count = if second >= 60 and rng.chance(0.15) { rng.between(1, 2) } else { 0 }
    arrivals = List.filled_by(count, number => {
      drawn = random_job(edit rng, "new{second}-{number}")
      Frozen.of(Job { ..drawn, ends: now + 1ms * rng.between(1, 90_000) })
    })

    bench.tick(arrivals, now)
  }
}
