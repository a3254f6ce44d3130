// The rules that the autoscaler follows. It knows the prices, and learns all else from messages.
// It works in rounds: it makes a plan, runs that plan's drains side by side, and plans again when
// none of them is still underway. Renting machines again is left to its Grower.
import ./drain { Command, Drain, Setback }
import ./events { Outbox }
import ./growing { Fleet, Grower, Offer }
import ./jobs { SharedJob }
import ./link { Link, poll_after }
import ./machine { Lease, MachineId, Reply, Term }
import ./messages { Demand }
import ./money { Price }
import ./openings { Opening, Sieve }
import ./planner { Site, plan }
import ./standby { crowded_out, with_room_kept }
import ./tries { stops_for_earlier_tries }

// The machines that a plan was offered, and the jobs that it had to keep room for.
data Problem { sites: List<Site> = [], on_standby: List<SharedJob> = [] }

pub type Autoscaler {
  prices: List<Price>,
  links: Map<MachineId, Link>,  // Only for the machines that it's still renting.
  demand: Demand? = none,       // The latest that it has heard from the scheduler.
  grower: Grower,

  pub readonly drains: List<Drain> = [],
  next_round_at: Duration = 0s,
  exhausted: Problem = Problem {},  // The last in which it found nothing to empty.
  site_sieve: Sieve = Sieve(),  // Finds the waiting jobs that could keep a machine out of a plan.
}

pub fn Autoscaler.new(
  take prices: List<Price>,
  take offers: Map<MachineId, Offer> = Map(),
) -> Autoscaler {
  links =
    Map.of_pairs(List.filled_by(prices.size, id => (id, Link(:autoscaler, Lease { machine: id }))))
  Autoscaler { prices, links, grower: Grower(offers) }
}

// Called once a second.
pub fn Autoscaler.tick(edit self, now: Duration, edit out: Outbox) {
  for at in 0..@drains.size { @review(at, now, edit out) }

  @drains.retain(each => each.stage != :canceled)
  if now >= @next_round_at and @is_between_rounds(now) {
    // A plan can't be made while a job is on two machines.
    stops = stops_for_earlier_tries(@links, @drains, @demand?.retries.restarted else [])
    if stops.is_empty() { @begin_round(now, edit out) } else { @give(stops, now, edit out) }
  }

  for each in @drains {
    if each.stage is :releasing(confirmation) { out.messages.push(:release(confirmation)) }
  }

  @grower.tick(Fleet { prices: @prices, links: @links, drains: @drains }, @demand, now, edit out)
  for at in 0..@links.size { @transmit(@links.key_at(at), now, edit out) }
}

pub fn Autoscaler.hear(edit self, reply: Reply, now: Duration, edit out: Outbox) {
  from = reply.status.machine
  edit line = @links.get(from) else return
  order = line.receive(reply, now) else return
  if reply.serial == 1 { @grower.hear_first_answer(from) }

  for at in 0..@drains.size {
    was_underway = @drains[at].is_underway()
    commands = @drains[at].hear(order, reply, now)
    if was_underway and @drains[at].setback is some(setback) {
      out.events.push(:backed_out(@drains[at].source, setback))
    }

    @give(commands, now, edit out)

    // If it has just paused, the news that it's waiting for may be here already.
    if @drains[at].stage == :reserved(now) { @review(at, now, edit out) }
  }

  @transmit(from, now, edit out)
}

pub fn Autoscaler.hear_demand(edit self, take demand: Demand) {
  // Old news never replaces new.
  claim @demand == old @demand or @demand == old demand
  claim @demand is some(latest) and latest.as_of >= (old demand).as_of
  claim if old @demand is some(earlier) {
    @demand is some(latest) and latest.as_of >= earlier.as_of
  }

  if not (@demand is some(known) and known.as_of >= demand.as_of) { @demand = demand }
}

// The provider has accepted a request.
pub fn Autoscaler.hear_lease(edit self, lease: Lease) {
  // Only the first answer to a request that's still open counts.
  claim self == old self
    or (not (old @links).has(lease.machine)
      and any ask in old @grower.asked { ask.machine == lease.machine and ask.term == lease.term })

  if not @links.has(lease.machine) and @grower.has_asked_for(lease) {
    @links[lease.machine] = Link(:autoscaler, lease)
  }
}

// The provider has said that this rental is over.
pub fn Autoscaler.forget(edit self, id: MachineId, term: Term) {
  claim if not ((old @links).get(id) is some(line) and line.lease.term == term) { self == old self }

  if @links.get(id)?.lease.term != term { return }
  @links.swap_remove(id)
  @drains.retain(each => each.source != id)
  @grower.hear_release(id, term)
}

// Backs a drain out if something other than its own answers calls for that, or else lets it go on.
fn Autoscaler.review(edit self, at: Int, now: Duration, edit out: Outbox) {
  if not @drains[at].is_underway() { return }
  if @setback_for(@drains[at], now) is some(setback) {
    out.events.push(:backed_out(@drains[at].source, setback))
    commands = @drains[at].back_out(setback)
    @give(commands, now, edit out)
  } else if @demand is some(demand) {
    commands = @drains[at].resume(demand.drains.complete_until)
    @give(commands, now, edit out)
  }
}

fn Autoscaler.setback_for(self, underway: Drain, now: Duration) -> Setback? {
  if @job_keeping(underway.source) is some(job) { return :wanted_for(job.name) }
  if underway.stage is :reserved(_) {
    for move in underway.moves {
      if @waiting_job_for(move.to) is some(job) { return :room_wanted_for(job.name, move.to) }
    }
  }

  // These jobs can't come and take the room themselves, so they stop even a drain in mid-course.
  if @demand is some(demand) and not demand.retries.on_standby.is_empty() {
    for move in underway.reserved_moves() {
      status = @links[move.to].status else panic("it has answered the order to reserve")
      job = crowded_out(status.room, demand.retries.on_standby) else continue
      return :room_wanted_for(job.name, move.to)
    }
  }

  awaited = (try underway.awaited()).to
  if @links[awaited].is_silent(now) { :silent(awaited) } else { none }
}

// Finds a job that would fit on this machine, and is waiting or may yet be tried again.
pub fn Autoscaler.job_keeping(self, id: MachineId) -> SharedJob? {
  @waiting_job_for(id) else @first_to_fit((try @demand).retries.on_standby, id)
}

// Finds a job that has nowhere to run, and would fit on this machine.
fn Autoscaler.waiting_job_for(self, id: MachineId) -> SharedJob? {
  @first_to_fit((try @demand).drains.waiting, id)
}

fn Autoscaler.first_to_fit(self, jobs: [SharedJob], id: MachineId) -> SharedJob? {
  if jobs.is_empty() { return none }
  room = (try (try @links.get(id)).status).room.without_reservations()
  jobs.first_where(job => room.fits(job))
}

// A machine that's silent or just rented doesn't hold up the next round. It's left out of it.
fn Autoscaler.is_between_rounds(self, now: Duration) -> Bool {
  @demand is not none
    and not @drains.any(each => each.is_underway())
    and @links.all((_, line) => line.is_settled() or line.is_silent(now) or line.is_just_rented())
}

fn Autoscaler.begin_round(edit self, now: Duration, edit out: Outbox) {
  @next_round_at = now + poll_after
  sites = List.filled_by(@prices.size, id => id).filter_map(id => @site(id, now))
  on_standby = copy (@demand?.retries.on_standby else [])
  if sites == @exhausted.sites and on_standby.starts_with(@exhausted.on_standby) { return }

  usable = @not_waited_for(sites)
  evacuations = plan(with_room_kept(usable, on_standby))
  if evacuations.is_empty() and usable.size == sites.size {
    @exhausted = Problem { sites, on_standby }
  }

  for evacuation in evacuations {
    out.events.push(:drain_began(evacuation))
    @drains.push(Drain(evacuation))
    @give([Command { to: evacuation.source, order: :close }], now, edit out)
  }
}

// Leaves out the machines that a waiting job would fit on.
fn Autoscaler.not_waited_for(edit self, sites: [Site]) -> List<Site> {
  demand = @demand else panic("no round begins before the scheduler has been heard")
  openings = sites.map(site => Opening { machine: site.id, room: site.room })
  hopeful = @site_sieve.sift(demand.drains.waiting, openings)
  sites.filter(site => not hopeful.any(job => site.room.fits(job)))
}

// Returns none if the machine is silent, is just rented, or still has a drain.
fn Autoscaler.site(self, id: MachineId, now: Duration) -> Site? {
  line = try @links.get(id)
  if line.is_silent(now) or line.is_just_rented() or @drains.any(each => each.source == id) {
    return none
  }

  Site { id, price: @prices[id], room: (try line.status).room }
}

fn Autoscaler.give(edit self, commands: [Command], now: Duration, edit out: Outbox) {
  for command in commands {
    @links[command.to].push(command.order)
    @transmit(command.to, now, edit out)
  }
}

fn Autoscaler.transmit(edit self, id: MachineId, now: Duration, edit out: Outbox) {
  if @links[id].due(now) is some(request) { out.messages.push(:request(id, request)) }
}
