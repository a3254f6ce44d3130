import ./machine { Machine, Request }
import ./samples { contents, job, room }

// Machine 0 is being drained of a and b, onto machines 1 and 2, over a perfect network.
data Bench {
  drain: Drain,
  machines: List<Machine>,
  queue: List<Command>,
  serial: Int = 0,
  complete_until: Duration = 1s,  // Every reply comes at 0 s, so by default the drain never waits.
}

fn Bench.new(a_ends: Duration? = none, b_to: MachineId = 2) -> Bench {
  (a, b) = (job("a", 2, ends: a_ends), job("b", 2))
  Bench {
    drain: Drain(Evacuation {
      source: 0,
      moves: [Move { job: a, to: 1 }, Move { job: b, to: b_to }],
    }),
    machines: [Machine(0, room(8, [a, b])), Machine(1, room(4)), Machine(2, room(4))],
    queue: [Command { to: 0, order: :close }],
  }
}

// Carries out up to this many commands.
fn Bench.run(edit self, count: Int = 100) {
  for _ in 0..count {
    if @queue.is_empty() { return }
    command = @queue.remove(0)
    @serial += 1
    request = Request { caller: :autoscaler, serial: @serial, order: command.order }
    reply = @machines[command.to].handle(request) else panic("a new request is answered")
    @queue += @drain.hear(command.order, reply, 0s)
    @queue += @drain.resume(@complete_until)
  }
}

fn Bench.from_scheduler(edit self, to: MachineId, take order: Order) {
  @serial += 1
  _ = @machines[to].handle(Request { caller: :scheduler, serial: @serial, order })
}

fn Bench.contents(self) -> List<Text> { @machines.map(host => contents(host.status.room)) }

test "a drain reserves every place first, and starts each job before it stops it" {
  var bench = Bench()
  bench.run(3)
  expect bench.contents() == ["a b", "a?", "b?"]
  bench.run(1)
  expect bench.contents() == ["a b", "a", "b?"]
  bench.run()
  expect bench.contents() == ["", "a", "b"] and bench.drain.stage is :releasing(_)
}

test "a drain backs out when a new job takes its room" {
  var bench = Bench()
  steps_before = each(0..=5)
  bench.run(steps_before)
  bench.from_scheduler(2, :place(job("new", 3)))
  bench.run()
  expect bench.contents() == if steps_before < 3 { ["a b", "", "new"] } else { ["b", "a", "new"] }
  expect bench.drain.setback == :lost_room(Move { job: job("b", 2), to: 2 })
  expect bench.drain.stage == :canceled and not bench.machines[0].status.is_closed
}

test "a poll that shows a lost reservation saves the drain from moving any more jobs" {
  var bench = Bench()
  bench.run(3)
  bench.from_scheduler(2, :place(job("new", 3)))
  bench.queue.insert(0, Command { to: 2, order: :look })
  bench.run(1)
  expect bench.drain.stage == :unsure(0)
}

test "a drain backs out before any move if a reply shows that an earlier place was lost" {
  var bench = Bench(b_to: 1)
  bench.run(2)
  bench.from_scheduler(1, :place(job("rival", 1, apart_from: ["a"])))
  bench.run(1)
  expect bench.contents()[1] == "rival b?" and bench.drain.stage == :canceled
  bench.run()
  expect bench.contents() == ["a b", "rival", ""]
  expect bench.drain.setback == :lost_room(Move { job: job("a", 2), to: 1 })
}

test "a job that ended before its machine closed isn't started again elsewhere" {
  var bench = Bench(a_ends: 1s)
  bench.machines[0].retire(1s)
  bench.run()
  expect bench.contents() == ["", "", "b"] and bench.drain.stage is :releasing(_)
}

test "backing out at any step leaves each job running once, and nothing closed or reserved" {
  var bench = Bench()
  steps_before = each(0..=6)
  bench.run(steps_before)
  bench.queue += bench.drain.back_out(:silent(1))
  bench.run()
  expect bench.contents() == match steps_before {
    0..=2 => ["a b", "", ""]
    3..=4 => ["b", "a", ""]
    else => ["", "a", "b"]
  }

  expect bench.drain.stage == :canceled and not bench.machines[0].status.is_closed
}

test "a drain backs out when a job lands before the machine closes" {
  var bench = Bench()
  bench.from_scheduler(0, :place(job("new", 1)))
  bench.run()
  expect bench.contents() == ["a b new", "", ""] and bench.drain.setback == :new_job("new")
}

test "the release waits until the scheduler has heard about its last job" {
  var bench = Bench()
  bench.from_scheduler(0, :place(job("brief", 1, ends: 1s)))
  bench.machines[0].retire(1s)
  bench.run()
  expect bench.contents() == ["", "a", "b"] and bench.drain.stage == :confirming

  bench.from_scheduler(0, :look)
  bench.run()
  expect bench.drain.stage is :releasing(_)
}

test "the release waits for news of the jobs that had arrived when the machine confirmed" {
  var bench = Bench()
  bench.run(6)
  bench.complete_until = 0s
  bench.run()
  expect bench.contents() == ["", "a", "b"] and bench.drain.stage is :emptied(_, _)

  expect bench.drain.resume(1ms) == [] and bench.drain.stage is :releasing(_)
}

test "the first move waits for news of the jobs that had arrived when its places were reserved" {
  var bench = Bench()
  bench.complete_until = 0s
  bench.run()
  expect bench.contents() == ["a b", "a?", "b?"]
  expect bench.drain.resume(1ms) == [Command { to: 1, order: :start("a") }]
}

test "a drain that has paused before its first move backs out if it loses a place" {
  var bench = Bench()
  bench.complete_until = 0s
  bench.run()
  to = each(1, 2)
  bench.from_scheduler(to, :place(job("new", 3)))
  bench.queue.push(Command { to, order: :look })
  bench.run()
  expect bench.contents() == if to == 1 { ["a b", "new", ""] } else { ["a b", "", "new"] }
  expect bench.drain.stage == :canceled
}
