// The rules that a machine follows. It has the last word on what it runs: the other nodes act on
// old news, so it checks every order against what it holds now.
import ./jobs { SharedJob }
import ./rooms { Room, Slot, has_place_for, has_place_for_new, is_placed, is_same_machine }

// A machine's position in the scenario's list.
pub type MachineId = Int

// Numbers a machine's rentals from 0. Every message about a machine says which one it belongs to.
pub type Term = Int

// One rental of a machine.
pub data Lease { machine: MachineId, term: Term = 0, ready_at: Duration = 0s }

pub type Order =
  | look              // Changes nothing, but is answered with a status like any other order.
  | place(SharedJob)  // Runs a new job.
  | close             // Refuses new jobs and reservations from now on.
  | reopen
  | reserve(SharedJob)
  | unreserve(Text)
  | start(Text)  // Runs a job in the room that's reserved for it.
  | stop(Text)

  // Stands in for an unanswered `place`, under the same serial. It's always refused, so if the
  // answer accepts, the `place` got there first, and otherwise it can no longer be carried out.
  | withdraw(SharedJob)

pub type Caller = autoscaler | scheduler

// In each term, a caller numbers its requests to a machine from 1, and sends the next only when the
// last has been answered.
pub data Request { caller: Caller, term: Term = 0, serial: Int, order: Order }
pub data Reply { serial: Int, is_accepted: Bool, status: Status }

// Only a machine can make a Status.
pub type Status {
  pub readonly machine: MachineId,
  pub readonly term: Term,
  pub readonly room: Room,
  pub readonly is_closed: Bool,

  // The scheduler may not know yet that its last job was placed here. If the machine vanished now,
  // it would place that job a second time.
  pub readonly owes_answer: Bool,
}

// A machine's own word that it may be released.
pub type Confirmation { pub readonly status: Status }
  claim @status.is_closed and @status.room.slots.is_empty() and not @status.owes_answer

pub fn Status.confirmation(self) -> Confirmation? {
  claim (result is not none) == (@is_closed and @room.slots.is_empty() and not @owes_answer)
  claim if result is some(confirmation) { confirmation.status == self }

  if @is_closed and @room.slots.is_empty() and not @owes_answer {
    Confirmation { status: self }
  } else {
    none
  }
}

// The last request that was carried out for a caller.
data Receipt { serial: Int = 0, is_accepted: Bool = false }

pub type Machine {
  pub readonly status: Status,
  from_autoscaler: Receipt = Receipt {},
  from_scheduler: Receipt = Receipt {},
}

pub fn Machine.new(id: MachineId, take room: Room, term: Term = 0) -> Machine {
  Machine { status: Status { machine: id, term, room, is_closed: false, owes_answer: false } }
}

fn Machine.receipt(self, caller: Caller) -> edit Receipt {
  match caller {
    :autoscaler => @from_autoscaler
    :scheduler => @from_scheduler
  }
}

// The claims have their own way to find a receipt, so that the code can't mix up two callers.
spec fn receipt_for(host: Machine, caller: Caller) -> Receipt {
  if caller == :autoscaler { host.from_autoscaler } else { host.from_scheduler }
}

pub fn Machine.is_new(self, request: Request) -> Bool {
  claim result == (request.serial > receipt_for(self, request.caller).serial)

  request.serial > @receipt(request.caller).serial
}

// Carries out a new request, repeats the answer to the latest one, and ignores any that's older.
pub fn Machine.handle(edit self, request: Request) -> Reply? {
  spec last = receipt_for(old self, request.caller)

  // A request that comes twice, or comes late, changes nothing.
  claim receipt_for(self, request.caller).serial == max(last.serial, request.serial)
  claim if request.serial <= last.serial { self == old self }
  claim every other: Caller {
    other == request.caller or receipt_for(self, other) == receipt_for(old self, other)
  }

  // A reply tells the truth, and a repeated one says what the first did.
  claim (result is none) == (request.serial < last.serial)
  claim if result is some(reply) { reply.serial == request.serial and reply.status == @status }
  claim if result is some(reply) {
    reply.is_accepted == receipt_for(self, request.caller).is_accepted
  }

  claim if request.serial > last.serial and result is some(reply) {
    is_honest_answer(@status, request.order, reply.is_accepted)
      and reply.is_accepted == should_accept(old @status, request.order)
      and if reply.is_accepted {
        has_exact_effect(old @status, @status, request.order)
      } else {
        @status.room == old @status.room and @status.is_closed == old @status.is_closed
      }
  }

  claim is_allowed_change(old @status, @status, request.order)

  // An answer is owed from taking the scheduler's job until its next request, which shows that it
  // has heard. Nothing else sets or clears that.
  claim @status.owes_answer
    == if request.caller == :scheduler and request.serial > last.serial {
      request.order is :place(_) and result is some(reply) and reply.is_accepted
    } else {
      old @status.owes_answer
    }

  if request.serial < @receipt(request.caller).serial { return none }
  if @is_new(request) {
    is_accepted = @status.obey(request.order)
    @receipt(request.caller) = Receipt { serial: request.serial, is_accepted }
    if request.caller == :scheduler {
      @status.owes_answer = is_accepted and request.order is :place(_)
    }
  }

  Reply {
    serial: request.serial,
    is_accepted: @receipt(request.caller).is_accepted,
    status: @status,
  }
}

// What must hold of a machine before and after any order.
pub spec fn is_allowed_change(before: Status, after: Status, order: Order) -> Bool {
  after.machine == before.machine
    and after.term == before.term
    and is_same_machine(after.room, before.room)
    // A closed machine gains nothing, and stays closed until it's told to reopen.
    and (if before.is_closed {
      every slot in after.room.slots { before.room.slots.has(slot) }
    })
    and (if before.is_closed { after.is_closed or order is :reopen })
    // A running job stops only on an order that names it.
    and every slot in before.room.slots {
      slot.is_reserved
        or after.room.slots.has(slot)
        or (order is :stop(name) and name == slot.job.name)
    }
}

// What the caller may count on when it hears that its order was accepted.
pub spec fn is_honest_answer(after: Status, order: Order, is_accepted: Bool) -> Bool {
  slots = after.room.slots
  not is_accepted or match order {
    :look => true
    :place(job) => slots.has(Slot { job, is_reserved: false })
    :close => after.is_closed
    :reopen => not after.is_closed
    :reserve(job) => slots.has(Slot { job, is_reserved: true }) and not job.is_pinned
    :unreserve(name) => not any slot in slots { slot.is_reserved and slot.job.name == name }
    :start(name) => any slot in slots { not slot.is_reserved and slot.job.name == name }
    :stop(name) => not any slot in slots { not slot.is_reserved and slot.job.name == name }
    :withdraw(_) => false
  }
}

// A machine refuses an order only if it has to. Reservations are no reason to refuse a new job.
pub spec fn should_accept(before: Status, order: Order) -> Bool {
  match order {
    :place(job) => not before.is_closed and has_place_for_new(before.room, job)
    :reserve(job) => not before.is_closed and not job.is_pinned and has_place_for(before.room, job)
    :start(name) => not before.is_closed
      and any slot in before.room.slots { slot.is_reserved and slot.job.name == name }
    :look | :close | :reopen | :unreserve(_) | :stop(_) => true
    :withdraw(_) => false
  }
}

// An accepted order does what it says, and nothing else.
pub spec fn has_exact_effect(before: Status, after: Status, order: Order) -> Bool {
  (had, has) = (before.room.slots, after.room.slots)
  after.is_closed == (order is :close or (before.is_closed and order is not :reopen))
    and match order {
      :look | :close | :reopen | :withdraw(_) => has == had
      :place(job) => is_placed(before.room, after.room, job)
      :reserve(job) => has == had + [Slot { job, is_reserved: true }]
      :unreserve(name) => has == had.filter(slot => not slot.is_reserved or slot.job.name != name)
      :start(name) => has
        == had.map(slot => Slot { ..slot, is_reserved: slot.is_reserved and slot.job.name != name })
      :stop(name) => has == had.filter(slot => slot.is_reserved or slot.job.name != name)
    }
}

// Returns false if the order is refused.
fn Status.obey(edit self, order: Order) -> Bool {
  claim is_allowed_change(old self, self, order)
  claim result or self == old self
  claim is_honest_answer(self, order, result)
  claim result == should_accept(old self, order)
  claim if result { has_exact_effect(old self, self, order) }
  claim @owes_answer == old @owes_answer

  match order {
    :look => {}
    :close => @is_closed = true
    :reopen => @is_closed = false
    :place(job) => return not @is_closed and @room.place(job)
    :reserve(job) => {
      return not @is_closed and not job.is_pinned and @room.add(Slot { job, is_reserved: true })
    }
    :start(name) => {
      if @is_closed { return false }
      @room.start(@room.find_reserved(name) else return false)
    }
    :unreserve(name) => if @room.find_reserved(name) is some(at) { @room.remove(at) }
    :stop(name) => if @room.find_running(name) is some(at) { @room.remove(at) }
    :withdraw(_) => return false
  }

  true
}

// Lets the jobs whose time is up exit.
pub fn Machine.retire(edit self, now: Duration) {
  claim self == Machine { ..old self, status: Status { ..old @status, room: @status.room } }
  claim is_same_machine(@status.room, old @status.room)
  claim @status.room.slots == (old @status.room.slots).filter(
    slot => slot.is_reserved or not (slot.job.ends is some(end) and end <= now)
  )

  @status.room.retire(now)
}
