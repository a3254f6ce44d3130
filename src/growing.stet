// The rules that the autoscaler follows to rent machines again for waiting jobs.
part of autoscaler

// A machine that can be rented again.
pub data Offer { empty: Room, startup: Duration }

// The provider has accepted a request.
pub fn Autoscaler.hear_lease(edit self, lease: Lease) {
  // Only the first answer to a request that's still open counts.
  claim self == old self
    or (not (old @links).has(lease.machine)
      and any ask in old @asked { ask.machine == lease.machine and ask.term == lease.term })

  if @links.has(lease.machine) { return }
  if @asked.any(ask => ask.machine == lease.machine and ask.term == lease.term) {
    @links[lease.machine] = Link(:autoscaler, lease)
  }
}

fn Autoscaler.grow(edit self, now: Duration, edit out: Outbox) {
  if @offers.is_empty() { return }

  asked_count = @asked.size
  @asked = @asked.filter(ask => not @is_overdue(ask.machine, now))
  if @asked.size < asked_count { @next_rentals_at = now }

  @choose_rentals(now)
  for ask in @asked {
    if not @links.has(ask.machine) { out.messages.push(:rent(ask)) }
  }

  leases = @links.filter_map((_, line) => if line.lease.term > 0 { line.lease } else { none })
  if not leases.is_empty() { out.messages.push(:leases(leases)) }
}

fn Autoscaler.is_overdue(self, id: MachineId, now: Duration) -> Bool {
  @links.get(id) is some(line) and now - line.lease.ready_at >= patience
}

// This is slow in a large cluster, so it isn't done every second for the same jobs.
fn Autoscaler.choose_rentals(edit self, now: Duration) {
  news = (@demand else return).rentals
  if @released.is_empty() or news.unassigned.is_empty() { return }
  if now < @next_rentals_at and news.unassigned == @considered { return }
  @next_rentals_at = now + poll_after
  @considered = news.unassigned

  // Which jobs count on which machines only matters if one of them could rent.
  released = @released.map((id, _) => @if_rented(id, now))
  if @released_sieve.sift(@considered, released).is_empty() { return }

  running = @running_jobs()
  var coming = @coming(news.placements.filter(each => not running.has(each.job.name)), now)
  abandoned = Set.of(news.abandoned)
  coming.retain(each => not (@links.get(each.machine) is some(line) and abandoned.has(line.lease)))

  hopeful = @pool_sieve.sift(@considered, coming + released)
  prospects = released.map(opening => Prospect { opening, price: @prices[opening.machine] })
  var pool = Pool { coming, released: prospects }
  for job in hopeful {
    if running.has(job.name) { continue }
    :rents(id) = pool.choose(job) else continue
    last_term = @released.swap_remove(id) else panic("a pool rents each released machine once")
    @asked.push(Ask { machine: id, term: last_term + 1, job: job.name })
  }
}

// Their names, even if their machines have since fallen silent.
fn Autoscaler.running_jobs(self) -> Set<Text> {
  var names = Set<Text>()
  for _, line in @links {
    status = line.status else continue
    for slot in status.room.slots {
      if not slot.is_reserved { names.add(slot.job.name) }
    }
  }

  names
}

// The machines that jobs may count on. Those that answer are in the scheduler's order. The others
// are in the order of asking, so that each job finds the room that it counted on the last time.
fn Autoscaler.coming(self, unseen: [Placement], now: Duration) -> List<Opening> {
  answering = @links.filter_map((id, _) => @if_answering(id, now))
  var coming = answering.sorted_by(each => (@prices[each.machine], each.machine))
    + @asked.map(ask => @if_rented(ask.machine, now))

  positions = Map.of_pairs(List.filled_by(coming.size, at => (coming[at].machine, at)))
  for placement in unseen {
    id = placement.lease.machine
    if placement.job.has_ended(now) or @links.get(id)?.lease != placement.lease { continue }
    at = positions.get(id) else continue
    _ = coming[at].room.add(Slot { job: placement.job, is_reserved: false })
  }

  coming
}

// A drain would back out for a waiting job, so it's in the way only once it has sent its release.
fn Autoscaler.if_answering(self, id: MachineId, now: Duration) -> Opening? {
  line = @links[id]
  if line.is_silent(now) or @drains.any(each => each.source == id and each.stage is :releasing(_)) {
    return none
  }

  var room = (try line.status).room.without_reservations()
  room.retire(now)
  for order in line.unanswered {
    // This job has moved, and mustn't fill two machines.
    if order is :stop(name) and room.find_running(name) is some(at) { room.remove(at) }
  }

  Opening { machine: id, room, ready_at: now }
}

// Until the provider has answered, the whole start-up is taken to lie ahead.
fn Autoscaler.if_rented(self, id: MachineId, now: Duration) -> Opening {
  offer = @offers[id]
  ready_at = @links.get(id)?.lease.ready_at else (now + offer.startup)
  Opening { machine: id, room: offer.empty, ready_at: max(ready_at, now) }
}
