import ./samples { contents, job, room }

// Sends the caller's next request, and returns whether it was accepted.
fn Machine.ask(edit self, caller: Caller, take order: Order) -> Bool {
  reply = @handle(Request { caller, serial: @receipt(caller).serial + 1, order })
  (reply else panic("a new request is answered")).is_accepted
}

// Gives the machine an order from the autoscaler, behind the scheduler's back.
pub fn meddle(edit host: Machine, take order: Order) { _ = host.ask(:autoscaler, order) }

test "two reservations can't have the same room" {
  var host = Machine(0, room(8, [job("a", 2)]))
  expect host.ask(:autoscaler, :reserve(job("b", 4)))
  expect not host.ask(:autoscaler, :reserve(job("c", 4)))
  expect host.ask(:autoscaler, :unreserve("b"))
  expect host.ask(:autoscaler, :reserve(job("c", 4)))
}

test "a job starts only in its reservation, which a new job can take" {
  var host = Machine(0, room(8))
  expect not host.ask(:autoscaler, :start("a"))
  expect not host.ask(:autoscaler, :reserve(job("a", 1, is_pinned: true)))
  expect host.ask(:autoscaler, :reserve(job("b", 3))) and host.ask(:autoscaler, :start("b"))
  expect host.ask(:autoscaler, :reserve(job("c", 3)))
    and host.ask(:scheduler, :place(job("new", 4)))
  expect not host.ask(:autoscaler, :start("c"))
  expect host.ask(:autoscaler, :unreserve("b"))
  expect contents(host.status.room) == "b new"
}

test "a closed machine refuses new jobs until it's reopened" {
  var host = Machine(0, room(8))
  expect host.ask(:autoscaler, :reserve(job("a", 1))) and host.ask(:autoscaler, :close)
  expect not host.ask(:autoscaler, :start("a"))
  expect not host.ask(:autoscaler, :reserve(job("b", 1)))
  expect not host.ask(:scheduler, :place(job("c", 1)))
  expect host.ask(:autoscaler, :reopen) and host.ask(:scheduler, :place(job("c", 1)))
}

test "a repeated request gets its first answer, and a late one gets none" {
  var host = Machine(0, room(8))
  reserve = Request { caller: :autoscaler, serial: 1, order: :reserve(job("a", 1)) }
  first = host.handle(reserve)
  expect first?.is_accepted == true and host.handle(reserve) == first

  expect host.ask(:autoscaler, :unreserve("a"))
  expect host.handle(reserve) is none and contents(host.status.room) == ""
}

test "a machine confirms only when it's closed, empty, and the scheduler has heard from it" {
  var host = Machine(0, room(8))
  expect host.status.confirmation() is none
  expect host.ask(:scheduler, :place(job("a", 1))) and host.ask(:autoscaler, :close)
  expect host.status.confirmation() is none
  expect host.ask(:autoscaler, :stop("a"))
  expect host.status.confirmation() is none
  expect host.ask(:scheduler, :look)
  expect host.status.confirmation() is not none
}
