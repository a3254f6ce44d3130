import ./samples { contents, job, room }

test "a job fits up to the last unit of CPU and of memory" {
  half_full = room(8, [job("a", 4, memory: 50)])
  expect half_full.fits(job("b", 4, memory: 50))
  expect half_full.misfit(job("b", 5)) == :no_room
  expect half_full.misfit(job("b", 1, memory: 51)) == :no_room
  expect half_full.misfit(job("b", Int.max_value())) == :no_room
}

test "a job needs every one of its labels" {
  fast = room(8, labels: ["ssd"])
  expect fast.fits(job("a", 1, needs: ["ssd"]))
  expect fast.misfit(job("a", 1, needs: ["ssd", "gpu"])) == :lacks_label("gpu")
}

test "jobs stay apart whichever of them asks, by name or by group" {
  host = room(8, [job("db", 1, group: "data", apart_from: ["batch"])])
  expect host.misfit(job("web", 1, apart_from: ["db"])) == :clashes_with("db")
  expect host.misfit(job("web", 1, apart_from: ["data"])) == :clashes_with("db")
  expect host.misfit(job("batch", 1)) == :clashes_with("db")
  expect host.misfit(job("index", 1, group: "batch")) == :clashes_with("db")
  expect host.fits(job("replica", 1, group: "data"))
  expect host.misfit(job("db", 1)) == :already_there
}

test "a reservation holds its room and its restrictions until it's removed" {
  var host = room(8)
  expect host.add(Slot { job: job("a", 5, apart_from: ["c"]), is_reserved: true })
  expect not host.add(Slot { job: job("b", 5), is_reserved: true })
  expect not host.add(Slot { job: job("c", 1), is_reserved: true })
  expect contents(host) == "a?"

  host.start(0)
  expect contents(host) == "a" and host.free_cpu == 3
  host.remove(0)
  expect host == room(8)
}

test "a new job takes the room of only the reservations that are in its way" {
  var host = room(10, [job("a", 2)])
  for held in [job("b", 2), job("c", 4), job("d", 1)] {
    expect host.add(Slot { job: held, is_reserved: true })
  }

  expect not host.place(job("huge", 9))
  expect host.place(job("tiny", 1)) and contents(host) == "a b? c? d? tiny"
  expect host.place(job("big", 3)) and contents(host) == "a tiny big b? d?"
  expect host.place(job("shy", 1, apart_from: ["b"])) and contents(host) == "a tiny big shy d?"
}

test "a job leaves when its time is up" {
  var host = room(8, [job("a", 1, ends: 5s), job("b", 1), job("c", 1, ends: 6s)])
  host.retire(5s)
  expect contents(host) == "b c"
}
