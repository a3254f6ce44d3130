import ./machine { Request }
import ./samples { calm }

// The message that `receive` would take out.
pub fn peek(network: Network, deadline: Duration) -> Message? {
  next = try network.in_flight.peek()
  if next.at <= deadline { next.message } else { none }
}

// Sends one numbered request each second to machine 0, and returns the numbers as they arrive.
fn arrivals(faults: Faults, count: Int, outages: [Outage] = []) -> List<Int> {
  var network = Network(faults, outages), serials = List<Int>()
  for serial in 0..count {
    network.send(:request(0, Request { caller: :scheduler, serial, order: :look }), 1s * serial)
  }

  while network.receive(24h) is some(delivery) {
    if delivery.message is :request(_, request) { serials.push(request.serial) }
  }

  expect serials.size == network.traffic.sent - network.traffic.lost + network.traffic.duplicated
  serials
}

test "each fault can be turned off or all the way up" {
  expect arrivals(calm, 3) == [0, 1, 2]
  expect arrivals(Faults { ..calm, loss: 100 }, 3) == []
  expect arrivals(Faults { ..calm, duplicates: 100 }, 3) == [0, 0, 1, 1, 2, 2]
}

test "delays reorder messages, in a way that the seed decides" {
  slow = Faults { ..calm, max_delay: 10s }
  expect not arrivals(slow, 20).is_sorted() and arrivals(slow, 20).sorted() == arrivals(calm, 20)
  expect arrivals(slow, 20) == arrivals(slow, 20)
  expect arrivals(slow, 20) != arrivals(Faults { ..slow, seed: 2 }, 20)
}

test "an outage cuts off only its own machine, and only while it lasts" {
  expect arrivals(calm, 5, [Outage { machine: 0, from: 1s, until: 3s }]) == [0, 3, 4]
  expect arrivals(calm, 5, [Outage { machine: 0, from: 2s, until: none }]) == [0, 1]
  expect arrivals(calm, 2, [Outage { machine: 1, from: 0s, until: none }]) == [0, 1]
}
