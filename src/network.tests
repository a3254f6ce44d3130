import ./machine { Request }

// Sends one numbered request each second to machine 0, and returns the numbers as they arrive.
fn arrivals(faults: Faults, count: Int, outages: [Outage] = []) -> List<Int> {
  var network = Network(faults, outages), serials = List<Int>()
  for serial in 0..count {
    network.send(:request(0, Request { caller: :scheduler, serial, order: :look }), 1s * serial)
  }

  while network.receive(24h) is some(delivery) {
    if delivery.message is :request(_, request) { serials.push(request.serial) }
  }

  expect serials.size == network.traffic.sent - network.traffic.lost + network.traffic.duplicated
  serials
}

const perfect = Faults { seed: 1, loss: 0, duplicates: 0, max_delay: 1ms }

test "each fault can be turned off or all the way up" {
  expect arrivals(perfect, 3) == [0, 1, 2]
  expect arrivals(Faults { ..perfect, loss: 100 }, 3) == []
  expect arrivals(Faults { ..perfect, duplicates: 100 }, 3) == [0, 0, 1, 1, 2, 2]
}

test "delays reorder messages, in a way that the seed decides" {
  slow = Faults { ..perfect, max_delay: 10s }
  expect not arrivals(slow, 20).is_sorted() and arrivals(slow, 20).sorted() == arrivals(perfect, 20)
  expect arrivals(slow, 20) == arrivals(slow, 20)
  expect arrivals(slow, 20) != arrivals(Faults { ..slow, seed: 2 }, 20)
}

test "an outage cuts off only its own machine, and only while it lasts" {
  expect arrivals(perfect, 5, [Outage { machine: 0, from: 1s, until: 3s }]) == [0, 3, 4]
  expect arrivals(perfect, 5, [Outage { machine: 0, from: 2s, until: none }]) == [0, 1]
  expect arrivals(perfect, 2, [Outage { machine: 1, from: 0s, until: none }]) == [0, 1]
}
