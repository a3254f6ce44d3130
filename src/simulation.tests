// Lets the tests in rules/ step through a simulation, and tamper with its network and nodes.
import ./jobs { SharedJob }
import ./network { peek }
import ./samples { calm }

pub fn step(edit world: Simulation, until: Duration) -> Bool { world.step(until) }

// The message that the next step would deliver, or none if that step is a tick.
pub fn next_message(world: Simulation) -> Message? { peek(world.network, world.next_tick_at) }

pub fn lose_next_message(edit world: Simulation) { _ = world.network.receive(world.next_tick_at) }

pub fn send(edit world: Simulation, take message: Message, at: Duration) {
  world.network.send(message, at)
}

// Delivers the message at once, and loses any answer.
pub fn deliver(edit world: Simulation, take message: Message) {
  var out = Outbox {}
  world.deliver(message, edit out)
}

// Ends every fault and outage, and loses the messages that are on their way.
pub fn mend_network(edit world: Simulation) { world.network = Network(calm, []) }

pub fn submit(edit world: Simulation, take new: SharedJob) { world.scheduler.submit(new) }

pub fn scheduler_of(world: Simulation) -> read Scheduler { world.scheduler }

pub fn replace_scheduler(edit world: Simulation, take other: Scheduler) { world.scheduler = other }

pub fn replace_autoscaler(edit world: Simulation, take other: Autoscaler) {
  world.autoscaler = other
}
