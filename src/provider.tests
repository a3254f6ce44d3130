import ./machine { Machine, Request }
import ./samples { room }

// Machine 0's word that it's empty and closed, in this term.
fn confirmed(term: Term) -> Confirmation {
  var host = Machine(0, room(4), term)
  _ = host.handle(Request { caller: :autoscaler, term, serial: 1, order: :close })
  host.status.confirmation() else panic("it's empty and closed")
}

test "a machine is released once, on its word from the same rental" {
  var books = Provider([none, none])
  expect not books.release(confirmed(1), 1s) and books.is_current(0, 0)
  expect books.release(confirmed(0), 2s) and not books.release(confirmed(0), 3s)
  expect books.released_at == Map.of_pairs([(0, 2s)])
  expect not books.is_current(0, 0) and books.is_current(1, 0)
}

fn ask(term: Term) -> Ask { Ask { machine: 0, term, job: "web" } }

test "only a released machine with a start-up time is rented again" {
  var plain = Provider([none])
  expect plain.release(confirmed(0), 1s) and not plain.rent(ask(1), 2s)

  var books = Provider([3m])
  expect not books.rent(ask(1), 0s)
  expect books.release(confirmed(0), 1s) and books.rent(ask(1), 1m)
  expect books.is_current(0, 1) and books.is_starting(0, 239s) and not books.is_starting(0, 4m)
  expect books.renewals == [Renewal { machine: 0, released_at: 1s, at: 1m, job: "web" }]
}

test "a late request or release from one rental does nothing to the next" {
  var books = Provider([0s])
  expect books.release(confirmed(0), 1s) and books.rent(ask(1), 2s)
  expect not books.rent(ask(1), 3s) and not books.release(confirmed(0), 4s)
  expect not books.is_current(0, 0)
  expect books.release(confirmed(1), 5s) and not books.rent(ask(1), 6s) and books.rent(ask(2), 7s)
}
