// The rules that the scheduler follows. It puts each new job on the cheapest machine that has room,
// without asking the autoscaler, and tells the autoscaler which jobs it found no room for.
import ./events { Outbox }
import ./jobs { SharedJob }
import ./link { Link, patience, poll_after }
import ./machine { Lease, MachineId, Order, Reply, Term }
import ./messages { Demand, DrainNews, Placement, RentalNews, RetryNews }
import ./money { Price }
import ./rooms { Room }

data Host {
  line: Link,

  // What it will hold once the jobs on their way have landed, or none if it isn't known to be open.
  forecast: Room? = none,

  // When its latest answer was asked for, if that showed it open, with room for those jobs.
  checked_at: Duration? = none,

  has_changed: Bool = false,  // A waiting job may fit here where it didn't at the last tick.
}

data Newcomer { job: SharedJob, arrived_at: Duration, has_waited: Bool = false }

// A job that's on its way to no machine.
data Queued {
  job: SharedJob,
  turn: Int,
  since: Duration? = none,  // Its first tick in the queue.

  // It fitted on no machine at the last tick. A job that did, and is still here, is being held
  // until it's known that no earlier one needs its place.
  is_stuck: Bool = false,
}

// A job that has left the queue for the host at this position, and may yet be refused there.
data Traveler { job: SharedJob, turn: Int, to: Int }

data Landing { placement: Placement, at: Duration }

// By this time after a job has landed, the autoscaler has seen it there or found the machine
// silent.
const landing_news_lasts = poll_after + patience

// Most orders are answered by then, even if a message is lost. Keeping room for every job on its
// way would let a steady stream of them cancel every drain.
const doubt_after = 5s

// Until this time into the run, a job waits for the first answer of every cheaper machine.
const first_answers_due = 60s

// A machine is silent by then, so the job isn't sent straight back to it.
pub type RetryTime = Duration where it >= patience, "must be at least 60s"

pub type Scheduler {
  prices: List<Price>,
  by_price: List<MachineId>,
  terms: List<Term>,  // The latest that it has heard of for each machine, even if that's over.
  can_grow: Bool,     // Some machine can be rented again.
  retry_after: RetryTime?,
  hosts: Map<MachineId, Host>,  // From the cheapest to the dearest.
  queue: List<Queued> = [],  // In order of first arrival.
  ceiling: Price? = none,  // Jobs wait for a machine of this price before they take a dearer one.

  // Every new job, until it's known to be running. Leaving out one that's on its way to a machine
  // would let the autoscaler release that machine before the job gets there.
  homeless: Map<Text, Newcomer> = Map(),

  turns: Map<Text, Int> = Map(),  // Numbers the jobs in order of arrival.

  // The jobs that have ever been held, or found no room when no first answer was awaited.
  delayed: Set<Text> = Set(),

  landings: List<Landing> = [],
  restarted: List<SharedJob> = [],
}

pub fn Scheduler.new(
  prices: [Price],
  can_grow: Bool = false,
  retry_after: RetryTime? = none,
) -> Scheduler {
  ids = List.filled_by(prices.size, id => id).sorted_by(id => prices[id])
  Scheduler {
    prices,
    by_price: ids,
    terms: List.filled(prices.size, 0),
    can_grow,
    retry_after,
    hosts: Map.of(ids, id => (id, Host { line: Link(:scheduler, Lease { machine: id }) })),
  }
}

pub fn Scheduler.submit(edit self, take job: SharedJob) {
  turn = @turns.get_or_insert(job.name, @turns.size)
  @queue.insert(@queue.partition_point(entry => entry.turn <= turn), Queued { job, turn })
}

// Called once a second, just after that second's new jobs have been submitted.
pub fn Scheduler.tick(edit self, now: Duration, edit out: Outbox) {
  for at in 0..@hosts.size {
    edit host = @hosts.value_at(at)

    // The order that was sent may have been carried out, so that one job waits for an answer until
    // it's overdue. Other machines are kept for it meanwhile only if it will then be tried again.
    if host.line.is_silent(now) {
      host.forecast = none
      if host.line.unanswered.first() is some(:place(job))
          and not lasts_until_retry(job, host.line.sent_at(0, now), @retry_after) {
        @homeless.swap_remove(job.name)
      }

      @requeue(host.line.recall_unsent())
      @retry_if_overdue(at, now, edit out)
    }
  }

  @queue.retain(entry => not entry.job.has_ended(now))
  @homeless.retain((_, newcomer) => not newcomer.job.has_ended(now))
  @landings.retain(landing => now - landing.at < landing_news_lasts)
  @restarted.retain(job => not job.has_ended(now))
  @update_ceiling(now)
  @assign_in_turn(now)

  out.messages.push(:demand(@demand(now)))
  for at in 0..@hosts.size { @transmit(@hosts.key_at(at), now, edit out) }
}

fn Scheduler.retry_if_overdue(edit self, at: Int, now: Duration, edit out: Outbox) {
  claim if old @retry_after is none { self == old self and out == old out }

  limit = @retry_after else return
  edit line = @hosts.value_at(at).line
  some(:place(job)) = copy line.unanswered.first() else return
  if job.has_ended(now) or not line.has_waited(limit, now) { return }

  line.withdraw(job.name)
  out.events.push(:tried_again(job.name, line.lease.machine))
  @submit(job.next_try())
}

// Whether the job will be tried again, if an order that was sent at this time goes unanswered.
fn lasts_until_retry(job: SharedJob, sent_at: Duration, retry_after: RetryTime?) -> Bool {
  limit = retry_after else return false
  end = job.ends else return true
  last_tick = Duration.from_seconds((end - 1us).seconds())
  last_tick - sent_at >= limit
}

fn Scheduler.demand(self, now: Duration) -> Demand {
  on_standby = @jobs_on_standby(now)
  Demand {
    as_of: now,
    drains: @drain_news(on_standby, now),
    rentals: @rental_news(now),
    retries: RetryNews { on_standby, restarted: @restarted },
  }
}

// Most jobs get to the first machine that they're sent to, so one that hasn't had to wait cancels
// no drain, unless it's on standby. It only keeps the list from being complete.
fn Scheduler.drain_news(self, on_standby: [SharedJob], now: Duration) -> DrainNews {
  var news = DrainNews { complete_until: now + 1s }
  left_out = Set.of(on_standby.map(job => job.name))
  for name, newcomer in @homeless {
    if not left_out.is_empty() and left_out.has(name) { continue }
    if newcomer.has_waited {
      news.waiting.push(newcomer.job)
    } else {
      news.complete_until = min(news.complete_until, newcomer.arrived_at)
    }
  }

  news
}

fn Scheduler.rental_news(self, now: Duration) -> RentalNews {
  if not @can_grow or @queue.is_empty() { return RentalNews {} }

  RentalNews {
    unassigned: @queue.map(entry => entry.job),
    placements: @placements(),
    abandoned: @abandoned(now),
  }
}

fn Scheduler.jobs_on_standby(self, now: Duration) -> List<SharedJob> {
  if @retry_after is none { return [] }

  var found = List<SharedJob>()
  for _, host in @hosts {
    if not host.line.has_waited(doubt_after, now) { continue }
    for position, order in host.line.unanswered {
      :place(job) = order else continue
      if lasts_until_retry(job, host.line.sent_at(position, now), @retry_after) { found.push(job) }
    }
  }

  found
}

// The autoscaler's own news of a machine may be too old to show these.
fn Scheduler.placements(self) -> List<Placement> {
  var placements = @landings.map(landing => landing.placement)
  for _, host in @hosts {
    for order in host.line.unanswered {
      if order is :place(job) { placements.push(Placement { job, lease: host.line.lease }) }
    }
  }

  placements
}

// The autoscaler may find these silent only later, and no job should count on them until then.
fn Scheduler.abandoned(self, now: Duration) -> List<Lease> {
  @hosts.filter_map((_, host) => {
    is_abandoned = host.line.is_silent(now) and host.line.unanswered.first() is some(:withdraw(_))
    if is_abandoned { host.line.lease } else { none }
  })
}

pub fn Scheduler.hear(edit self, reply: Reply, now: Duration, edit out: Outbox) {
  edit host = @hosts.get(reply.status.machine) else return
  asked_at = host.line.sent_at(0, now)
  order = host.line.receive(reply, now) else return

  // The jobs behind one that's refused could get the room ahead of it, if the machine reopens.
  is_refused = order is :place(_) and not reply.is_accepted
  turned_away: List<Order> = if is_refused { [order] + host.line.recall_unsent() } else { [] }
  var forecast: Room? = if reply.status.is_closed { none } else { reply.status.room }
  host.checked_at = none
  if edit forecast is some(room) {
    if place_all(edit room, host.line.unanswered) { host.checked_at = asked_at }
  }

  if forecast != host.forecast {
    host.forecast = forecast
    host.has_changed = true
  }

  if reply.is_accepted and order is :place(job) | :withdraw(job) {
    @landings.push(Landing { placement: Placement { job, lease: host.line.lease }, at: now })
    @homeless.swap_remove(job.name)
    if job.retries > 0 { @restarted.push(job) }
    if order is :withdraw(_) { @call_off(job.name) }
  }

  @requeue(turned_away)
  @transmit(reply.status.machine, now, edit out)
}

// An earlier try of this job has turned out to be running, so it needs no other.
fn Scheduler.call_off(edit self, name: Str) {
  @queue.retain(entry => entry.job.name != name)
  for at in 0..@hosts.size { @hosts.value_at(at).line.withdraw(name) }
}

// The provider has said that this rental is over. The machine can't have taken a job without our
// knowing, since it doesn't confirm while it owes us an answer.
pub fn Scheduler.forget(edit self, id: MachineId, term: Term) {
  claim if not ((old @hosts).get(id) is some(host) and host.line.lease.term == term) {
    self == old self
  }

  if @hosts.get(id)?.line.lease.term != term { return }
  unanswered = @hosts[id].line.unanswered
  @requeue(unanswered)
  @hosts.retain((other, _) => other != id)
}

// A new rental also shows that the one before it is over, which the scheduler may not have heard.
pub fn Scheduler.hear_leases(edit self, leases: [Lease]) {
  claim if leases.all(lease => lease.term <= old @terms[lease.machine]) { self == old self }

  news = leases.filter(lease => lease.term > @terms[lease.machine])
  if news.is_empty() { return }
  for lease in news {
    @forget(lease.machine, @terms[lease.machine])
    @terms[lease.machine] = lease.term
    @hosts[lease.machine] = Host { line: Link(:scheduler, lease) }
  }

  var unsorted = replace(edit @hosts, Map())
  for id in @by_price {
    if unsorted.swap_remove(id) is some(host) { @hosts[id] = host }
  }
}

// Returns false if any of the jobs didn't fit.
fn place_all(edit room: Room, orders: [Order]) -> Bool {
  var do_all_fit = true
  for order in orders {
    if order is :place(job) and not room.place(job) { do_all_fit = false }
  }

  do_all_fit
}

fn Scheduler.requeue(edit self, orders: [Order]) {
  for order in orders {
    if order is :place(job) { @submit(job) }
  }
}

fn Scheduler.update_ceiling(edit self, now: Duration) {
  ceiling: Price? = if now < first_answers_due { @cheapest_unheard() } else { none }
  if ceiling == @ceiling { return }
  @ceiling = ceiling
  for at in 0..@hosts.size {
    edit host = @hosts.value_at(at)
    host.retire(now)  // A job that didn't have to wait may have been here, and gone.
    host.has_changed = true
  }
}

// A machine that's rented again has answered before, or it couldn't have been released.
fn Scheduler.cheapest_unheard(self) -> Price? {
  for id, host in @hosts {
    if host.line.lease.term == 0 and host.line.status is none { return @prices[id] }
  }

  none
}

// Thousands of jobs may be waiting, so one that has found no room is then tried only on the
// machines that have changed.
fn Scheduler.assign_in_turn(edit self, now: Duration) {
  are_all_stuck = @queue.all(entry => entry.is_stuck)
  var changed = @changed_hosts()
  if changed.is_empty() and are_all_stuck { return }

  everywhere = List.filled_by(@hosts.size, at => at)
  queue = replace(edit @queue, [])
  var has_retired = false, travelers = @delayed_travelers(now)
  var borrowed = Map<Int, Room?>()  // The hosts that held jobs have chosen, and their forecasts.
  var is_any_stuck_behind = false   // Such a job has yet to be tried on the room that's borrowed.
  for position, entry in queue {
    job = entry.job
    var choice = @choose(job, if entry.is_stuck { changed[..] } else { everywhere[..] })

    // It may fit where a job has just ended, and a later job could take part of that room before
    // the machine says so.
    if choice is none and not has_retired and position + 1 < queue.size {
      for at in if are_all_stuck { changed[..] } else { everywhere[..] } {
        @hosts.value_at(at).retire(now)
      }

      has_retired = true
      changed = @changed_hosts()
      choice = @choose(job, changed)
    }

    if not entry.is_stuck {
      edit newcomer = @homeless.get_or_insert(job.name, Newcomer { job, arrived_at: now })
      if choice is none { newcomer.has_waited = true }
    }

    since = entry.since else now
    at = choice else {
      @queue.push(Queued { ..entry, since, is_stuck: true })
      is_any_stuck_behind = not borrowed.is_empty()

      // Later on, a job that was already stuck has been added before.
      if @ceiling is none and (now <= first_answers_due or not entry.is_stuck) {
        @delayed.add(job.name)
      }

      continue
    }

    is_held = borrowed.has(at) or @may_be_wanted(at, entry.turn, since, travelers)
    edit host = @hosts.value_at(at)
    if is_held {
      if not borrowed.has(at) { borrowed[at] = host.forecast }
      if host.is_stale(since) and host.line.unanswered.is_empty() { host.line.push(:look) }
      @queue.push(Queued { ..entry, since, is_stuck: false })
      @delayed.add(job.name)
    } else {
      host.line.push(:place(job))
      if @delayed.has(job.name) { travelers.push(Traveler { job, turn: entry.turn, to: at }) }
    }

    // A held job takes its room too, until the end of this tick. So the jobs behind it choose as if
    // it had been sent, and all their machines are asked at once.
    if edit host.forecast is some(room) { _ = room.place(job) }
  }

  for at in changed { @hosts.value_at(at).has_changed = false }
  for at, forecast in borrowed {
    edit host = @hosts.value_at(at)
    host.forecast = forecast
    host.has_changed = is_any_stuck_behind
  }
}

// Whether an earlier job may have had a place on this host when the job with this turn joined the
// queue. Any room may have come free there since it was checked, and any may have gone elsewhere.
fn Scheduler.may_be_wanted(
  self,
  at: Int,
  turn: Int,
  since: Duration,
  travelers: [Traveler],
) -> Bool {
  host = @hosts.value_at(at)
  empty = (host.forecast else panic("a job has chosen it")).emptied()
  is_stale = host.is_stale(since)
  for earlier in @queue {
    is_unsettled = is_stale or not earlier.is_stuck
    if is_unsettled and empty.fits(earlier.job) and @may_take(earlier.job, at) { return true }
  }

  // One that's on its way to this very host goes first, and a refusal takes back both.
  travelers.any(
    other => other.turn < turn
      and other.to != at
      and @hosts.value_at(other.to).is_stale(since)
      and empty.fits(other.job)
      and @may_take(other.job, at)
  )
}

// A job that has never been delayed holds up no other, and nor does one whose machine is silent.
fn Scheduler.delayed_travelers(self, now: Duration) -> List<Traveler> {
  var found = List<Traveler>()
  for to in 0..@hosts.size {
    line = @hosts.value_at(to).line
    for order in line.unanswered {
      :place(job) = order else continue
      if @delayed.has(job.name) and not line.is_silent(now) {
        found.push(Traveler { job, turn: @turns[job.name], to })
      }
    }
  }

  found
}

// Their positions.
fn Scheduler.changed_hosts(self) -> List<Int> {
  var changed = List<Int>()
  for at in 0..@hosts.size {
    if @hosts.value_at(at).has_changed { changed.push(at) }
  }

  changed
}

// True if its forecast may already have been wrong at this time.
fn Host.is_stale(self, time: Duration) -> Bool { not (@checked_at is some(at) and at >= time) }

// Frees the room of the jobs that have ended since the machine last answered.
fn Host.retire(edit self, now: Duration) {
  if edit @forecast is some(room) {
    count = room.slots.size
    room.retire(now)
    if room.slots.size < count { @has_changed = true }
  }
}

// Chooses among the hosts at these positions. Reserved room is the last resort, since taking it
// cancels a drain.
fn Scheduler.choose(self, job: SharedJob, among: [Int]) -> Int? {
  allowed = if @ceiling is none {
    among
  } else {
    among[..among.partition_point(at => @may_take(job, at))]
  }

  @first_host(allowed, room => room.fits(job)) else @first_host(
    allowed,
    room => room.has_reservations() and room.without_reservations().fits(job),
  )
}

// False if the job has to wait for a cheaper machine's first answer.
fn Scheduler.may_take(self, job: SharedJob, at: Int) -> Bool {
  ceiling = @ceiling else return true
  job.has_ended(first_answers_due) or @prices[@hosts.key_at(at)] <= ceiling
}

fn Scheduler.first_host(self, among: [Int], suits: fn(Room) -> Bool) -> Int? {
  for at in among {
    if @hosts.value_at(at).forecast is some(room) and suits(room) { return at }
  }

  none
}

fn Scheduler.transmit(edit self, id: MachineId, now: Duration, edit out: Outbox) {
  if @hosts[id].line.due(now) is some(request) { out.messages.push(:request(id, request)) }
}
