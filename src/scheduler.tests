import ./machine { Machine, Request }
import ./rooms { Slot }
import ./samples { contents, job, room }

// What these machines hold once the scheduler has placed the jobs, over a perfect network.
fn after_placing(machines: [(Price, Room)], jobs: [SharedJob]) -> List<Text> {
  var scheduler = Scheduler(machines.map(each => each.0))
  var hosts = List.filled_by(machines.size, id => Machine(id, machines[id].1))
  for each in jobs { scheduler.submit(each) }

  for now in [0s, 1s] {
    var out = Outbox {}
    scheduler.tick(now, edit out)
    while not out.messages.is_empty() {
      :request(id, request) = out.messages.remove(0) else continue
      reply = hosts[id].handle(request) else panic("a new request is answered")
      scheduler.hear(reply, now, edit out)
    }
  }

  hosts.map(host => contents(host.status.room))
}

// All of its room is held for a job that's moving in.
fn reserved(cpu: Int) -> Room {
  var made = room(cpu)
  _ = made.add(Slot { job: job("moving", cpu), is_reserved: true })
  made
}

test "a new job goes to the cheapest machine that has room" {
  jobs = [job("a", 3), job("b", 3), job("c", 1)]
  expect after_placing([(3, room(4)), (1, room(4)), (2, room(4))], jobs) == ["", "a c", "b"]
}

test "a new job takes reserved room only if there's no other" {
  machines: List<(Price, Room)> = [(1, reserved(4)), (2, room(4))]
  expect after_placing(machines, [job("a", 3)]) == ["moving?", "a"]
  expect after_placing(machines, [job("a", 3), job("b", 3)]) == ["b", "a"]
}
