import ./machine { Machine, Request }
import ./rooms { Room }
import ./samples { job, room }

// The drains that it begins once it has heard from every machine, and these demands in this order.
// Each is written as "source: job>destination ...". The first machine costs the most.
fn first_drains(rooms: [Room], demands: [Demand]) -> List<Text> {
  var scaler = Autoscaler(List.filled_by(rooms.size, id => Price(rooms.size - id)))
  var out = Outbox {}
  for id, space in rooms {
    var host = Machine(id, space)
    reply = host.handle(Request { caller: :autoscaler, serial: 1, order: :look })
      else panic("a new request is answered")
    scaler.hear(reply, 0s, edit out)
  }

  for demand in demands { scaler.hear_demand(demand) }

  scaler.tick(5s, edit out)
  scaler.drains.map(
    each => "{each.source}:" + each.moves.map(move => " {move.job.name}>{move.to}").join("")
  )
}

fn waiting(as_of: Duration, take jobs: List<SharedJob> = []) -> Demand {
  Demand { as_of, waiting: jobs, complete_until: as_of + 1s }
}

test "nothing is drained until the scheduler has said which jobs are waiting" {
  expect first_drains([room(4)], []) == []
  expect first_drains([room(4)], [waiting(0s)]) == ["0:"]
}

test "a machine that a waiting job would fit on is neither drained nor filled" {
  rooms: List<Room> = [
    room(4, [job("a", 2)], ["gpu"]),
    room(4, [job("anchor", 1, is_pinned: true)], ["ssd"]),
  ]

  expect first_drains(rooms, [waiting(0s, [job("huge", 5)])]) == ["0: a>1"]
  expect first_drains(rooms, [waiting(0s, [job("new", 2, needs: ["gpu"])])]) == []
  expect first_drains(rooms, [waiting(0s, [job("new", 2, needs: ["ssd"])])]) == []
}

test "news of waiting jobs isn't replaced by older news that comes late" {
  new = job("new", 1)
  expect first_drains([room(4)], [waiting(2s, [new]), waiting(1s)]) == []
  expect first_drains([room(4)], [waiting(2s, [new]), waiting(3s)]) == ["0:"]
}
