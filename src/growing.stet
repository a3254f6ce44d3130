// The rules that the autoscaler follows to rent machines again for waiting jobs.
import ./drain { Drain }
import ./events { Outbox }
import ./jobs { SharedJob }
import ./link { Link, patience, poll_after }
import ./machine { Lease, MachineId, Term }
import ./messages { Demand, Placement, RentalNews }
import ./money { Price }
import ./openings { Opening, Sieve }
import ./provider { Ask }
import ./renting { Pool, Prospect }
import ./rooms { Room, Slot }

// A machine that can be rented again.
pub data Offer { empty: Room, startup: Duration }

// What the rest of the autoscaler knows of the machines. Renting only reads it.
pub data Fleet { prices: [Price], links: read Map<MachineId, Link>, drains: [Drain] }

pub type Grower {
  offers: Map<MachineId, Offer>,
  released: Map<MachineId, Term> = Map(),  // The offers that it can take up, and their last terms.
  pub readonly asked: List<Ask> = [],  // Each is kept until its machine answers, or is given up on.
  next_choice_at: Duration = 0s,
  considered: List<SharedJob> = [],  // The last jobs that it chose rentals for.

  // The first finds whether any job could rent, and usually none can. Only otherwise is the second
  // used, to find the jobs that could rent or count on a machine.
  released_sieve: Sieve = Sieve(),
  pool_sieve: Sieve = Sieve(),
}

pub fn Grower.new(take offers: Map<MachineId, Offer>) -> Grower { Grower { offers } }

// The provider has said that this rental is over.
pub fn Grower.hear_release(edit self, id: MachineId, term: Term) {
  if not @offers.has(id) { return }
  @released[id] = term
  @next_choice_at = 0s
}

pub fn Grower.hear_first_answer(edit self, id: MachineId) {
  @asked.retain(ask => ask.machine != id)
}

pub fn Grower.has_asked_for(self, lease: Lease) -> Bool {
  @asked.any(ask => ask.machine == lease.machine and ask.term == lease.term)
}

// Called once a second.
pub fn Grower.tick(edit self, fleet: Fleet, demand: Demand?, now: Duration, edit out: Outbox) {
  if @offers.is_empty() { return }

  asked_count = @asked.size
  @asked.retain(ask => not fleet.is_overdue(ask.machine, now))
  if @asked.size < asked_count { @next_choice_at = now }

  if demand is some(latest) { @choose_rentals(fleet, latest.rentals, now) }
  for ask in @asked {
    if not fleet.links.has(ask.machine) { out.messages.push(:rent(ask)) }
  }

  leases = fleet.links.filter_map((_, line) => if line.lease.term > 0 { line.lease } else { none })
  if not leases.is_empty() { out.messages.push(:leases(leases)) }
}

// This is slow in a large cluster, so it isn't done every second for the same jobs.
fn Grower.choose_rentals(edit self, fleet: Fleet, news: RentalNews, now: Duration) {
  if @released.is_empty() or news.unassigned.is_empty() { return }
  if now < @next_choice_at and news.unassigned == @considered { return }
  @next_choice_at = now + poll_after
  @considered = news.unassigned

  // Which jobs count on which machines only matters if one of them could rent.
  released = @released.map((id, _) => @if_rented(fleet, id, now))
  if @released_sieve.sift(@considered, released).is_empty() { return }

  running = fleet.running_jobs()
  var coming = @coming(fleet, news.placements.filter(each => not running.has(each.job.name)), now)
  abandoned = Set.of(news.abandoned)
  coming.retain(
    each => not (fleet.links.get(each.machine) is some(line) and abandoned.has(line.lease))
  )

  hopeful = @pool_sieve.sift(@considered, coming + released)
  prospects = released.map(opening => Prospect { opening, price: fleet.prices[opening.machine] })
  var pool = Pool { coming, released: prospects }
  for job in hopeful {
    if running.has(job.name) { continue }
    :rents(id) = pool.choose(job) else continue
    last_term = @released.swap_remove(id) else panic("a pool rents each released machine once")
    @asked.push(Ask { machine: id, term: last_term + 1, job: job.name })
  }
}

// The machines that jobs may count on. Those that answer are in the scheduler's order. The others
// are in the order of asking, so that each job finds the room that it counted on the last time.
fn Grower.coming(self, fleet: Fleet, unseen: [Placement], now: Duration) -> List<Opening> {
  answering = fleet.links.filter_map((id, _) => fleet.if_answering(id, now))
  var coming = answering.sorted_by(each => (fleet.prices[each.machine], each.machine))
    + @asked.map(ask => @if_rented(fleet, ask.machine, now))

  positions = Map.of_pairs(List.filled_by(coming.size, at => (coming[at].machine, at)))
  for placement in unseen {
    id = placement.lease.machine
    if placement.job.has_ended(now) or fleet.links.get(id)?.lease != placement.lease { continue }
    at = positions.get(id) else continue
    _ = coming[at].room.add(Slot { job: placement.job, is_reserved: false })
  }

  coming
}

// Until the provider has answered, the whole start-up is taken to lie ahead.
fn Grower.if_rented(self, fleet: Fleet, id: MachineId, now: Duration) -> Opening {
  offer = @offers[id]
  ready_at = fleet.links.get(id)?.lease.ready_at else (now + offer.startup)
  Opening { machine: id, room: offer.empty, ready_at: max(ready_at, now) }
}

// A drain would back out for a waiting job, so it's in the way only once it has sent its release.
fn Fleet.if_answering(self, id: MachineId, now: Duration) -> Opening? {
  line = @links[id]
  if line.is_silent(now) or @drains.any(each => each.source == id and each.stage is :releasing(_)) {
    return none
  }

  var room = (try line.status).room.without_reservations()
  room.retire(now)
  for order in line.unanswered {
    // This job has moved, and mustn't fill two machines.
    if order is :stop(name) and room.find_running(name) is some(at) { room.remove(at) }
  }

  Opening { machine: id, room, ready_at: now }
}

fn Fleet.is_overdue(self, id: MachineId, now: Duration) -> Bool {
  @links.get(id) is some(line) and now - line.lease.ready_at >= patience
}

// Their names, even if their machines have since fallen silent.
fn Fleet.running_jobs(self) -> Set<Text> {
  var names = Set<Text>()
  for _, line in @links {
    status = line.status else continue
    for slot in status.room.slots {
      if not slot.is_reserved { names.add(slot.job.name) }
    }
  }

  names
}
