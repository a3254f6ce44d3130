// Rule 7: no late or repeated message from one rental of a machine affects another.
import random
import ../clusters { growing_cluster, rented_by_hand }
import ../machine { Lease, MachineId, Request }
import ../messages { Message }
import ../samples { stormy }
import ../scenario { Scenario }
import ../scheduler { Rig, Scheduler }
import ../simulation { Simulation, deliver, next_message, scheduler_of, send, step }

test "late news of a rental that's over doesn't bring its machine back" {
  var rig = Rig(Scheduler([1]), [])
  rig.scheduler.hear_leases([Lease { machine: 0, term: 1 }])
  rig.scheduler.forget(0, 1)
  rig.scheduler.hear_leases([Lease { machine: 0, term: 1 }])
  expect rig.rented().is_empty()
}

test "an order from an earlier rental doesn't reach the machine" {
  var world = rented_by_hand()
  send(edit world, :request(0, Request { caller: :autoscaler, serial: 9, order: :close }), 3m)
  world.run(4m)
  expect not world.machines[0].status.is_closed
}

// Random clusters

// The rental that a message belongs to.
fn rental_of(message: Message) -> (MachineId, Int)? {
  match message {
    :request(id, request) => (id, request.term)
    :reply(_, reply) => (reply.status.machine, reply.status.term)
    :release(confirmation) => (confirmation.status.machine, confirmation.status.term)
    :gone(_, id, term) => (id, term)
    :rent(ask) => (ask.machine, ask.term)
    :rented(lease) | :leases([lease]) => (lease.machine, lease.term)
    :demand(_) | :leases(_) => none
  }
}

// The world after it has been given again each of these messages whose rental is over.
fn after_replaying(take world: Simulation, messages: [Message]) -> Simulation {
  for message in messages {
    (id, term) = rental_of(message) else continue
    if term <= world.provider.leases[id].term and not world.provider.is_current(id, term) {
      deliver(edit world, message)
    }
  }

  world
}

test "no message from a rental that's over changes anything, however late it comes" (seed: u32) {
  set_time_limit(120s)
  var rng = random.new(seed)
  var world = Simulation(Scenario { ..growing_cluster(edit rng), outages: [] }, stormy(seed))
  var delivered = List<Message>()
  for minute in 1..=7 {
    loop {
      if next_message(world) is some(next) { delivered.push(next) }
      if not step(edit world, 1m * minute) { break }
    }

    replayed = after_replaying(world, delivered)
    expect replayed.machines == world.machines and replayed.provider == world.provider
  }

  // Until they've heard that a rental is over, a late message may still be news to these two.
  world.run(20m)
  last = after_replaying(world, delivered)
  expect last.autoscaler == world.autoscaler and scheduler_of(last) == scheduler_of(world)
}
