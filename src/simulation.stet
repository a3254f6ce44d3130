// Runs the nodes against each other on a simulated network and clock.
import ./autoscaler { Autoscaler }
import ./events { Event, Outbox }
import ./growing { Offer }
import ./machine { Confirmation, Machine, MachineId, Request }
import ./messages { Message }
import ./network { Faults, Network }
import ./provider { Ask, Provider }
import ./scenario { Scenario }
import ./scheduler { RetryTime, Scheduler }

const tick_interval = 1s

pub data Entry { at: Duration, event: Event }

fn is_earlier(a: Entry, b: Entry) -> Bool { a.at < b.at }

pub type Simulation {
  pub readonly scenario: Scenario,
  pub readonly network: Network,
  pub readonly machines: List<Machine>,
  pub readonly autoscaler: Autoscaler,
  scheduler: Scheduler,
  pub readonly provider: Provider,
  pub readonly log: List<Entry> = [],
  upcoming: Heap<Entry> = Heap(),  // For the log, when each starting machine will be ready.
  pub readonly now: Duration = 0s,
  next_tick_at: Duration = 0s,
  arrived_count: Size = 0,
}

pub fn Simulation.new(
  take cluster: Scenario,
  faults: Faults,
  retry_after: RetryTime? = none,
) -> Simulation {
  prices = cluster.machines.map(listed => listed.price)
  var offers = Map<MachineId, Offer>()
  for id, listed in cluster.machines {
    if listed.startup is some(startup) {
      offers[id] = Offer { empty: listed.room.emptied(), startup }
    }
  }

  Simulation {
    network: Network(faults, cluster.outages),
    machines: List.filled_by(cluster.machines.size, id => Machine(id, cluster.machines[id].room)),
    autoscaler: Autoscaler(prices, offers),
    scheduler: Scheduler(prices, can_grow: not offers.is_empty(), retry_after: retry_after),
    provider: Provider(cluster.machines.map(listed => listed.startup)),
    scenario: cluster,
  }
}

pub fn Simulation.run(edit self, until: Duration) {
  while @step(until) {}

  @advance(until)
  for edit host in @machines { host.retire(until) }
}

// Delivers the next message, or ticks the nodes' clocks. Returns false if neither is due in time.
fn Simulation.step(edit self, until: Duration) -> Bool {
  var out = Outbox {}
  if @network.receive(min(@next_tick_at, until)) is some(delivery) {
    @advance(delivery.at)
    @deliver(take delivery.message, edit out)
  } else if @next_tick_at <= until {
    @advance(@next_tick_at)
    @next_tick_at += tick_interval
    @tick(edit out)
  } else {
    return false
  }

  for message in take out.messages { @network.send(message, @now) }
  for event in take out.events { @log.push(Entry { at: @now, event }) }
  true
}

fn Simulation.advance(edit self, now: Duration) {
  @now = now
  while @upcoming.peek() is some(next) and next.at <= now {
    @log.push(next)
    @upcoming.pop(is_earlier)
  }
}

fn Simulation.tick(edit self, edit out: Outbox) {
  while @scenario.arrivals.get(@arrived_count) is some(arrival) and arrival.at <= @now {
    out.events.push(:arrived(arrival.job.name))
    @scheduler.submit(arrival.job)
    @arrived_count += 1
  }

  @scheduler.tick(@now, edit out)
  @autoscaler.tick(@now, edit out)
}

fn Simulation.deliver(edit self, take message: Message, edit out: Outbox) {
  match take message {
    :request(id, request) => @serve(id, request, edit out)
    :release(confirmation) => @release(confirmation, edit out)
    :rent(ask) => @rent(ask, edit out)
    :rented(lease) => @autoscaler.hear_lease(lease)
    :reply(:autoscaler, reply) => @autoscaler.hear(reply, @now, edit out)
    :gone(:autoscaler, id, term) => @autoscaler.forget(id, term)
    :demand(demand) => @autoscaler.hear_demand(demand)
    :reply(:scheduler, reply) => @scheduler.hear(reply, @now, edit out)
    :leases(leases) => @scheduler.hear_leases(leases)
    :gone(:scheduler, id, term) => @scheduler.forget(id, term)
  }
}

fn Simulation.serve(edit self, id: MachineId, request: Request, edit out: Outbox) {
  if not @provider.is_current(id, request.term) {
    return out.messages.push(:gone(request.caller, id, request.term))
  }

  if @provider.is_starting(id, @now) { return }

  edit host = @machines[id]
  host.retire(@now)
  is_new = host.is_new(request)
  reply = host.handle(request) else return
  if is_new and reply.is_accepted {
    // A job may have ended while its order was on the way, and then it never runs here.
    host.retire(@now)
    room = host.status.room
    if request.order is :start(name) and room.find_running(name) is not none {
      out.events.push(:moved(name, id))
    }

    if request.order is :place(job) and room.find_running(job.name) is not none {
      out.events.push(:placed(job.name, id))
    }
  }

  out.messages.push(:reply(request.caller, reply))
}

fn Simulation.release(edit self, confirmation: Confirmation, edit out: Outbox) {
  id = confirmation.status.machine
  if @provider.release(confirmation, @now) {
    // A real provider would take the machine away regardless, and its jobs with it.
    if @machines[id].status.confirmation() is none { panic("a confirmation stays true") }

    @network.suspend_outages(id)  // The provider answers for it now, and is never cut off.
    out.events.push(:released(id))
  }

  out.messages.push(:gone(:autoscaler, id, confirmation.status.term))
}

fn Simulation.rent(edit self, ask: Ask, edit out: Outbox) {
  id = ask.machine
  if @provider.rent(ask, @now) {
    @machines[id] = Machine(id, @scenario.machines[id].room.emptied(), ask.term)
    @network.resume_outages(id)
    out.events.push(:rented(id, ask.job))
    @upcoming.push(Entry { at: @provider.leases[id].ready_at, event: :ready(id) }, is_earlier)
  }

  if @provider.is_current(id, ask.term) { out.messages.push(:rented(@provider.leases[id])) }
}
