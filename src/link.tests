import ./machine { Machine }
import ./samples { contents, job, room }

test "an order is repeated until it's answered, and then the link polls" {
  var link = Link(:autoscaler, Lease { machine: 0 }), host = Machine(0, room(8))
  request = link.due(0s) else panic("a new link asks for a status")
  expect link.due(1s) is none and link.due(2s) == request
  expect not link.is_settled() and not link.is_silent(59s) and link.is_silent(60s)

  reply = host.handle(request) else panic("a new request is answered")
  expect link.receive(reply, 61s) == :look and link.receive(reply, 62s) is none
  expect link.is_settled() and not link.is_silent(200s)
  expect link.due(70s) is none and link.due(71s)?.serial == 2
}

test "a link waits until its machine is ready, and ignores replies from another rental" {
  var link = Link(:autoscaler, Lease { machine: 0, term: 1, ready_at: 3m })
  expect link.due(179s) is none and not link.is_silent(179s)
  request = link.due(3m) else panic("the machine is ready")
  expect request.term == 1

  term = each(0..=2)
  var host = Machine(0, room(8), term)
  reply = host.handle(request) else panic("a new request is answered")
  expect (link.receive(reply, 3m) == :look) == (term == 1)
}

test "the answer to a withdrawal says whether the job got there first" {
  var link = Link(:scheduler, Lease { machine: 0 }), host = Machine(0, room(8))
  link.unanswered = [:place(job("a", 1)), :place(job("b", 1))]
  order = link.due(0s) else panic("an order is queued")
  link.withdraw("a")
  withdrawal = link.due(1m) else panic("it's unanswered")
  expect link.is_silent(1m)

  is_in_time = each(true, false)
  if not is_in_time { _ = host.handle(order) }
  reply = host.handle(withdrawal) else panic("the latest request is answered")
  _ = host.handle(order)
  expect link.receive(reply, 1m) == :withdraw(job("a", 1)) and reply.is_accepted != is_in_time
  expect contents(host.status.room) == if is_in_time { "" } else { "a" }
  expect link.unanswered == [:place(job("b", 1))]
}

// A message that has been sent may arrive at any later time, any number of times, or never.
type Step = send | deliver_request(u8) | deliver_reply(u8)

test "orders take effect once and in order, whatever the network does" (steps: List<Step>) {
  var link = Link(:autoscaler, Lease { machine: 0 }), host = Machine(0, room(8))
  for order in [Order.reserve(job("a", 1)), :start("a"), :stop("a"), :reserve(job("b", 1))] {
    link.push(order)
  }

  var requests = List<Request>(), replies = List<Reply>(), history: List<Text> = [""]
  finish: List<Step> = [:send, :deliver_request(0), :deliver_reply(0)]
  for second, step in steps + finish + finish + finish + finish + finish {
    now = 2s * second
    match step {
      :send => if link.due(now) is some(request) { requests.insert(0, request) }
      :deliver_request(age) => if not requests.is_empty() {
        if host.handle(requests[age % requests.size]) is some(reply) { replies.insert(0, reply) }
      }
      :deliver_reply(age) => if not replies.is_empty() {
        _ = link.receive(replies[age % replies.size], now)
      }
    }

    history.push(contents(host.status.room))
  }

  history.dedup()
  expect history == ["", "a?", "a", "", "b?"]
  expect link.is_settled() and link.status == host.status
}
