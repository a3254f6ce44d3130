// Lets the tests in rules/ run the scheduler by itself, and see where it has sent jobs.
import ./machine { Machine, meddle }
import ./samples { contents }

// The scheduler and real machines, with nothing else. Messages arrive at once, or not at all.
pub data Rig { scheduler: Scheduler, machines: List<Machine> }

pub fn Rig.new(take scheduler: Scheduler, rooms: [Room]) -> Rig {
  Rig { scheduler, machines: List.filled_by(rooms.size, id => Machine(id, rooms[id])) }
}

pub fn Rig.submit(edit self, jobs: [SharedJob]) {
  for each in jobs { @scheduler.submit(each) }
}

// Ticks once, and returns what the autoscaler is told. Only these machines don't answer.
pub fn Rig.tick(edit self, now: Duration, cut_off: [MachineId] = []) -> ignorable Demand {
  var out = Outbox {}
  @scheduler.tick(now, edit out)
  :demand(told) = out.messages.remove(0) else panic("the demand comes first")
  while not out.messages.is_empty() {
    :request(id, request) = out.messages.remove(0) else continue
    if cut_off.has(id) { continue }
    reply = @machines[id].handle(request) else panic("a new request is answered")
    @scheduler.hear(reply, now, edit out)
  }

  told
}

pub fn Rig.tick_unheard(edit self, now: Duration) -> ignorable Demand {
  @tick(now, cut_off: List.filled_by(@machines.size, id => id))
}

pub fn Rig.meddle(edit self, id: MachineId, take order: Order) { meddle(edit @machines[id], order) }

pub fn Rig.contents(self) -> List<Text> { @machines.map(host => contents(host.status.room)) }

// The machines that the scheduler takes to be rented.
pub fn Rig.rented(self) -> List<MachineId> { @scheduler.rented.keys() }

pub fn line_to(scheduler: Scheduler, id: MachineId) -> read Link { scheduler.hosts[id].line }

// The machine that each job is on its way to.
pub fn destinations(scheduler: Scheduler) -> Map<Text, MachineId> {
  var found = Map<Text, MachineId>()
  for id in scheduler.rented {
    for order in scheduler.hosts[id].line.unanswered {
      if order is :place(sent) { found[sent.name] = id }
    }
  }

  found
}
