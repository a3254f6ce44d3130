import ./machine { Machine, Request }
import ./samples { room }

// Machine 0's word that it's empty and closed, in this term.
fn confirmed(term: Term) -> Confirmation {
  var host = Machine(0, room(4), term)
  _ = host.handle(Request { caller: :autoscaler, term, serial: 1, order: :close })
  host.status.confirmation() else panic("it's empty and closed")
}

test "a machine is released once, on its word from the same rental" {
  var books = Provider(2)
  expect not books.release(confirmed(1), 1s) and books.is_current(0, 0)
  expect books.release(confirmed(0), 2s) and not books.release(confirmed(0), 3s)
  expect books.released_at == Map.of_pairs([(0, 2s)])
  expect not books.is_current(0, 0) and books.is_current(1, 0)
}
