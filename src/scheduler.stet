// The rules that the scheduler follows. It puts each new job on the cheapest machine that has room,
// without asking the autoscaler, and tells the autoscaler which jobs it found no room for.
// turns.stet has the choice of machine, and this file the messages and the retries.
part turns

import ./events { Outbox }
import ./hosts { Host }
import ./jobs { SharedJob }
import ./link { Link, patience, poll_after }
import ./machine { Lease, MachineId, Order, Reply, Term }
import ./messages { Demand, Placement, RentalNews, RetryNews }
import ./money { Price }
import ./newcomers { Newcomers, Turn }
import ./rooms { Room }

data Landing { placement: Placement, landed_at: Duration }

// By this time after a job has landed, the autoscaler has seen it there or found the machine
// silent.
const landing_news_lasts = poll_after + patience

// Most orders are answered by then, even if a message is lost. Keeping room for every job on its
// way would let a steady stream of them cancel every drain.
const doubt_after = 5s

// A machine is silent by then, so the job isn't sent straight back to it.
pub type RetryTime = Duration where it >= patience, "must be at least 60s"

pub type Scheduler {
  can_grow: Bool,  // Some machine can be rented again.
  retry_after: RetryTime?,

  // Each machine, in the latest rental that the scheduler has heard of, even if that's over.
  hosts: List<Host>,
  rented: Set<MachineId>,  // Those whose rental is still going, from the cheapest to the dearest.

  newcomers: Newcomers = Newcomers(),
  ceiling: Price? = none,  // Jobs wait for a machine of this price before they take a dearer one.
  landings: List<Landing> = [],
  restarted: List<SharedJob> = [],
}

pub fn Scheduler.new(
  prices: [Price],
  can_grow: Bool = false,
  retry_after: RetryTime? = none,
) -> Scheduler {
  ids = List.filled_by(prices.size, id => id)
  hosts = ids.map(id => Host(prices[id], Lease { machine: id }))
  Scheduler { can_grow, retry_after, rented: by_price(ids, hosts), hosts }
}

// On a tie, the one that's listed first comes first.
fn by_price(ids: [MachineId], hosts: [Host]) -> Set<MachineId> {
  Set.of(ids.sorted_by(id => (hosts[id].price, id)))
}

pub fn Scheduler.submit(edit self, take job: SharedJob) { @newcomers.enqueue(job) }

// Called once a second, just after that second's new jobs have been submitted.
pub fn Scheduler.tick(edit self, now: Duration, edit out: Outbox) {
  for id in @rented_where(host => host.line.is_silent(now)) {
    @stop_counting_on(id, now)
    @retry_if_overdue(id, now, edit out)
  }

  @newcomers.drop_ended(now)
  @landings.retain(landing => now - landing.landed_at < landing_news_lasts)
  @restarted.retain(job => not job.has_ended(now))
  @update_ceiling(now)
  @assign_in_turn(now)

  out.messages.push(:demand(@demand(now)))
  for id in @rented { @hosts[id].transmit(now, edit out) }
}

fn Scheduler.rented_where(self, is_wanted: fn(Host) -> Bool) -> List<MachineId> {
  var found = List<MachineId>()
  for id in @rented {
    if is_wanted(@hosts[id]) { found.push(id) }
  }

  found
}

// The order that was sent to a silent machine may have been carried out, so that one job waits for
// an answer until it's overdue. Other machines are kept for it meanwhile only if it will then be
// tried again.
fn Scheduler.stop_counting_on(edit self, id: MachineId, now: Duration) {
  edit host = @hosts[id]
  host.forecast = none
  if host.line.unanswered.first() is some(:place(job))
      and not lasts_until_retry(job, host.line.sent_at(0, now), @retry_after) {
    @newcomers.stop_reporting(job.name)
  }

  @requeue(host.line.recall_unsent())
}

fn Scheduler.retry_if_overdue(edit self, id: MachineId, now: Duration, edit out: Outbox) {
  claim if old @retry_after is none { self == old self and out == old out }

  limit = @retry_after else return
  edit line = @hosts[id].line
  some(:place(job)) = copy line.unanswered.first() else return
  if job.has_ended(now) or not line.has_waited(limit, now) { return }

  line.withdraw(job.name)
  out.events.push(:tried_again(job.name, line.lease.machine))
  @submit(job.next_try())
}

// Whether the job will be tried again, if an order that was sent at this time goes unanswered.
fn lasts_until_retry(job: SharedJob, sent_at: Duration, retry_after: RetryTime?) -> Bool {
  limit = retry_after else return false
  end = job.ends else return true
  last_tick = Duration.from_seconds((end - 1us).seconds())
  last_tick - sent_at >= limit
}

fn Scheduler.demand(self, now: Duration) -> Demand {
  on_standby = @jobs_on_standby(now)
  Demand {
    as_of: now,
    drains: @newcomers.drain_news(on_standby, now),
    rentals: @rental_news(now),
    retries: RetryNews { on_standby, restarted: @restarted },
  }
}

fn Scheduler.rental_news(self, now: Duration) -> RentalNews {
  if not @can_grow or @newcomers.queue.is_empty() { return RentalNews {} }

  RentalNews {
    unassigned: @newcomers.queue.map(turn => @newcomers.get(turn).job),
    placements: @placements(),
    abandoned: @abandoned(now),
  }
}

fn Scheduler.jobs_on_standby(self, now: Duration) -> List<SharedJob> {
  if @retry_after is none { return [] }

  var found = List<SharedJob>()
  for id in @rented {
    line = @hosts[id].line
    if not line.has_waited(doubt_after, now) { continue }
    for position, order in line.unanswered {
      :place(job) = order else continue
      if lasts_until_retry(job, line.sent_at(position, now), @retry_after) { found.push(job) }
    }
  }

  found
}

// The autoscaler's own news of a machine may be too old to show these.
fn Scheduler.placements(self) -> List<Placement> {
  var placements = @landings.map(landing => landing.placement)
  for id in @rented {
    line = @hosts[id].line
    for order in line.unanswered {
      if order is :place(job) { placements.push(Placement { job, lease: line.lease }) }
    }
  }

  placements
}

// The autoscaler may find these silent only later, and no job should count on them until then.
fn Scheduler.abandoned(self, now: Duration) -> List<Lease> {
  ids = @rented_where(
    host => host.line.is_silent(now) and host.line.unanswered.first() is some(:withdraw(_))
  )

  ids.map(id => @hosts[id].line.lease)
}

pub fn Scheduler.hear(edit self, reply: Reply, now: Duration, edit out: Outbox) {
  id = reply.status.machine
  if not @rented.has(id) { return }

  edit host = @hosts[id]
  asked_at = host.line.sent_at(0, now)
  order = host.line.receive(reply, now) else return

  // The jobs behind one that's refused could get the room ahead of it, if the machine reopens.
  is_refused = order is :place(_) and not reply.is_accepted
  turned_away: List<Order> = if is_refused { [order] + host.line.recall_unsent() } else { [] }
  host.update_forecast(reply.status, asked_at)

  if reply.is_accepted and order is :place(job) | :withdraw(job) {
    @landings.push(Landing { placement: Placement { job, lease: host.line.lease }, landed_at: now })
    @newcomers.stop_reporting(job.name)
    if job.retries > 0 { @restarted.push(job) }
    if order is :withdraw(_) { @call_off(job.name) }
  }

  @requeue(turned_away)
  @hosts[id].transmit(now, edit out)
}

// An earlier try of this job has turned out to be running, so it needs no other.
fn Scheduler.call_off(edit self, name: Str) {
  @newcomers.dequeue(name)
  for id in @rented { @hosts[id].line.withdraw(name) }
}

// The provider has said that this rental is over. The machine can't have taken a job without our
// knowing, since it doesn't confirm while it owes us an answer.
pub fn Scheduler.forget(edit self, id: MachineId, term: Term) {
  claim if not ((old @rented).has(id) and old @hosts[id].line.lease.term == term) {
    self == old self
  }

  if not @rented.has(id) or @hosts[id].line.lease.term != term { return }
  unanswered = @hosts[id].line.unanswered
  @requeue(unanswered)
  @rented.retain(other => other != id)
}

// A new rental also shows that the one before it is over, which the scheduler may not have heard.
pub fn Scheduler.hear_leases(edit self, leases: [Lease]) {
  claim if leases.all(lease => lease.term <= old @hosts[lease.machine].line.lease.term) {
    self == old self
  }

  news = leases.filter(lease => lease.term > @hosts[lease.machine].line.lease.term)
  if news.is_empty() { return }
  for lease in news {
    id = lease.machine
    @forget(id, @hosts[id].line.lease.term)
    @hosts[id] = Host(@hosts[id].price, lease)
    @rented.add(id)
  }

  @rented = by_price(@rented.keys(), @hosts)
}

fn Scheduler.requeue(edit self, orders: [Order]) {
  for order in orders {
    if order is :place(job) { @submit(job) }
  }
}
