import ./machine { Machine, Request }
import ./messages { DrainNews, Placement, RentalNews, RetryNews }
import ./rooms { Room, Slot }
import ./samples { contents, job, room }

// The drains that it begins once it has heard from every machine, and these demands in this order.
// Each is written as "source: job>destination ...". The first machine costs the most.
fn first_drains(rooms: [Room], demands: [Demand]) -> List<Text> {
  var scaler = Autoscaler(List.filled_by(rooms.size, id => Price(rooms.size - id)))
  var out = Outbox {}
  for id, space in rooms {
    var host = Machine(id, space)
    reply = host.handle(Request { caller: :autoscaler, serial: 1, order: :look })
      else panic("a new request is answered")
    scaler.hear(reply, 0s, edit out)
  }

  for demand in demands { scaler.hear_demand(demand) }

  scaler.tick(5s, edit out)
  scaler.drains.map(
    each => "{each.source}:" + each.moves.map(move => " {move.job.name}>{move.to}").join("")
  )
}

fn waiting(as_of: Duration, take jobs: List<SharedJob> = []) -> Demand {
  Demand { as_of, drains: DrainNews { waiting: jobs, complete_until: as_of + 1s } }
}

fn restarted(as_of: Duration, take jobs: List<SharedJob>) -> Demand {
  Demand { ..waiting(as_of), retries: RetryNews { restarted: jobs } }
}

test "nothing is drained until the scheduler has said which jobs are waiting" {
  expect first_drains([room(4)], []) == []
  expect first_drains([room(4)], [waiting(0s)]) == ["0:"]
}

test "a machine that a waiting job would fit on is neither drained nor filled" {
  rooms: List<Room> = [
    room(4, [job("a", 2)], ["gpu"]),
    room(4, [job("anchor", 1, is_pinned: true)], ["ssd"]),
  ]

  expect first_drains(rooms, [waiting(0s, [job("huge", 5)])]) == ["0: a>1"]
  expect first_drains(rooms, [waiting(0s, [job("new", 2, needs: ["gpu"])])]) == []
  expect first_drains(rooms, [waiting(0s, [job("new", 2, needs: ["ssd"])])]) == []
}

test "news of waiting jobs isn't replaced by older news that comes late" {
  new = job("new", 1)
  expect first_drains([room(4)], [waiting(2s, [new]), waiting(1s)]) == []
  expect first_drains([room(4)], [waiting(2s, [new]), waiting(3s)]) == ["0:"]
}

// Machine 0 is rented, and is free so that it isn't drained. Machines 1 and 2 are released, have 4
// CPUs, and take a minute to start.
data Bench { scaler: Autoscaler, base: Machine, now: Duration = 0s, is_cut_off: Bool = false }

fn Bench.new(take base: Room) -> Bench {
  offer = Offer { empty: room(4), startup: 1m }
  var bench = Bench {
    scaler: Autoscaler([0, 1, 2], Map.of_pairs([(1, offer), (2, offer)])),
    base: Machine(0, base),
  }

  for id in 1..=2 { bench.scaler.forget(id, 0) }

  _ = bench.asks_until(1s)
  bench
}

// Ticks up to this time, and returns what the last tick asked the provider for.
fn Bench.asks_until(edit self, until: Duration) -> List<Text> {
  var out = Outbox {}
  while @now < until {
    @now += 1s
    out = Outbox {}
    @scaler.tick(@now, edit out)
    for message in copy out.messages {
      if not @is_cut_off
          and message is :request(0, request)
          and @base.handle(request) is some(reply) {
        @scaler.hear(reply, @now, edit out)
      }
    }
  }

  out.messages.filter_map(message => if message is :rent(ask) {
    "{ask.machine} for {ask.job}"
  } else {
    none
  })
}

fn Bench.tell(edit self, take unassigned: List<SharedJob>, take placements: List<Placement> = []) {
  rentals = RentalNews { unassigned, placements }
  @scaler.hear_demand(Demand { ..waiting(@now, unassigned), rentals })
}

test "a request is repeated until it's accepted, and its job rents nothing more meanwhile" {
  var bench = Bench(room(0))
  bench.tell([job("a", 3)])
  expect bench.asks_until(2s) == ["1 for a"] and bench.asks_until(5m) == ["1 for a"]
  bench.scaler.hear_lease(Lease { machine: 1, term: 0, ready_at: 6m })
  expect bench.asks_until(301s) == ["1 for a"]

  // The machine never answers.
  bench.scaler.hear_lease(Lease { machine: 1, term: 1, ready_at: 365s })
  expect bench.asks_until(424s) == [] and bench.asks_until(425s) == ["2 for a"]
}

test "a job counts on a rented machine only while it answers" {
  var bench = Bench(room(4))
  bench.tell([job("a", 3)])
  bench.is_cut_off = true
  expect bench.asks_until(70s) == [] and bench.asks_until(81s) == ["1 for a"]
}

test "a job that's known to be running rents nothing, even if its machine falls silent" {
  var bench = Bench(room(4, [job("a", 3)]))
  bench.tell([job("a", 3)])
  bench.is_cut_off = true
  expect bench.asks_until(5m) == []
}

test "a job counts on reserved room, and on the room of a job that has ended" {
  var base = room(4, [job("over", 2, ends: 2s)])
  _ = base.add(Slot { job: job("moving", 2), is_reserved: true })
  var bench = Bench(base)
  bench.scaler.next_round_at = 1h  // No plan is made while there's a reservation.
  bench.tell([job("a", 4), job("b", 1)])
  expect bench.asks_until(2s) == ["1 for b"]
}

test "a job counts on the room of one that has moved, but has yet to stop" {
  var bench = Bench(room(4, [job("moved", 4)]))
  bench.scaler.links[0].push(:stop("moved"))
  bench.is_cut_off = true
  bench.tell([job("a", 4)])
  expect bench.asks_until(2s) == []
}

test "a job doesn't count on room that the scheduler has just given away in the same rental" {
  var bench = Bench(room(4))
  term = each(0, 1)
  bench.tell([job("b", 3)], [Placement { job: job("a", 3), lease: Lease { machine: 0, term } }])
  expect bench.asks_until(2s) == if term == 0 { ["1 for b"] } else { [] }
}

test "a job's earlier try is stopped once a later one is known to have started, and only then" {
  first = job("a", 1, is_pinned: true)
  second = first.next_try()
  var bench = Bench(room(4, [second, job("b", 1)]))
  started = each(first, second, second.next_try())
  bench.scaler.hear_demand(restarted(1s, [started]))
  _ = bench.asks_until(15s)
  expect contents(bench.base.status.room) == if started.retries == 2 { "b" } else { "a b" }
}

test "a silent machine is given just one stop for an earlier try" {
  var bench = Bench(room(4, [job("a", 1)]))
  bench.is_cut_off = true
  bench.scaler.hear_demand(restarted(1s, [job("a", 1).next_try()]))
  _ = bench.asks_until(5m)
  expect bench.scaler.links[0].unanswered == [:stop("a")]
}

test "no drain is planned until an earlier try has stopped" {
  rooms: List<Room> = [room(4, [job("a", 1)]), room(4, [job("a", 1).next_try()]), room(4)]
  expect first_drains(rooms, [waiting(0s)]) == []
}

test "an earlier try is left to a drain that may still stop it" {
  first = job("a", 1)
  var hosts: List<Machine> = [
    Machine(0, room(4, [first])),
    Machine(1, room(4, [job("anchor", 1, is_pinned: true)])),
  ]
  var scaler = Autoscaler([2, 1])
  for second in 0..180 {
    now = 1s * second
    scaler.hear_demand(restarted(now, if now < 30s { [] } else { [first.next_try()] }))
    var out = Outbox {}
    scaler.tick(now, edit out)
    while out.messages.pop() is some(:request(id, request)) {
      // The destination never hears that it's to start the job.
      if request.order is not :start(_) and hosts[id].handle(request) is some(reply) {
        scaler.hear(reply, now, edit out)
      }
    }
  }

  expect scaler.drains.map(each => each.stage) == [:unsure(0)]
  expect contents(hosts[0].status.room) == "a"
}
