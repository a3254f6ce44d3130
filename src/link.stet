// A caller's end of its line to one rental of a machine. It sends one order at a time and repeats
// it until it's answered. With the machine's receipts, that carries out each order once and in
// order.
import ./machine { Caller, Lease, Order, Reply, Request, Status }

const resend_after = 2s
pub const poll_after = 10s
pub const patience = 60s

// When the oldest unanswered order was first sent, and last sent.
data Attempt { first: Duration, last: Duration }

pub type Link {
  caller: Caller,
  pub readonly lease: Lease,
  pub readonly unanswered: List<Order> = [:look],
  pub readonly status: Status? = none,  // The latest that the machine has reported.
  answered_count: Int = 0,
  answered_at: Duration = 0s,
  attempt: Attempt? = none,
}

pub fn Link.new(caller: Caller, lease: Lease) -> Link { Link { caller, lease } }

pub fn Link.push(edit self, take order: Order) { @unanswered.push(order) }

// Takes back the orders that have yet to be sent, which the machine can't have seen.
pub fn Link.recall_unsent(edit self) -> List<Order> {
  @unanswered.split_off(if @attempt is none { 0 } else { 1 })
}

// Turns any order to place this job into its withdrawal, whether or not it has been sent.
pub fn Link.withdraw(edit self, name: Str) {
  claim not any order in @unanswered { order is :place(job) and job.name == name }

  // Every order keeps its serial, so the machine's answer still says whether it took the job.
  claim self == Link { ..old self, unanswered: @unanswered }
  claim @unanswered.size == (old @unanswered).size
  claim every at, order in old @unanswered {
    @unanswered[at]
      == if order is :place(job) and job.name == name { :withdraw(job) } else { order }
  }

  @unanswered = @unanswered.map(order => if order is :place(job) and job.name == name {
    Order.withdraw(job)
  } else {
    order
  })
}

// Returns the request to send now, if there is one. An idle link asks for news now and then.
pub fn Link.due(edit self, now: Duration) -> Request? {
  claim if result is some(request) {
    request.serial == @answered_count + 1 and @unanswered.first() == request.order
  }

  claim if result is some(request) { request.term == @lease.term and now >= @lease.ready_at }

  if now < @lease.ready_at { return none }
  if @unanswered.is_empty() {
    if now - @answered_at < poll_after { return none }
    @unanswered.push(:look)
  }

  if @attempt is some(attempt) and now - attempt.last < resend_after { return none }
  @attempt = Attempt { first: @attempt?.first else now, last: now }
  Request { caller: @caller, term: @lease.term, serial: @answered_count + 1, order: @unanswered[0] }
}

// Returns the order that this reply answers, or none if the reply is a late copy.
pub fn Link.receive(edit self, reply: Reply, now: Duration) -> Order? {
  // Old news never replaces new.
  claim if reply.serial <= old @answered_count { result is none and self == old self }
  claim if result is some(order) { old @unanswered == [order] + @unanswered }

  // Nor does anything from another rental.
  claim if reply.status.term != old @lease.term { result is none and self == old self }

  if reply.status.term != @lease.term { return none }
  if @unanswered.is_empty() or reply.serial != @answered_count + 1 { return none }
  @answered_count += 1
  @answered_at = now
  @attempt = none
  if @status != reply.status { @status = reply.status }  // Comparing is quicker than copying.
  @unanswered.remove(0)
}

// True if the machine has left an order unanswered for so long that nobody should count on it.
pub fn Link.is_silent(self, now: Duration) -> Bool { @has_waited(patience, now) }

// True if the oldest unanswered order was first sent at least this long ago.
pub fn Link.has_waited(self, time: Duration, now: Duration) -> Bool {
  @attempt is some(attempt) and now - attempt.first >= time
}

// When the unanswered order at this position was first sent, or else the soonest that it can be.
pub fn Link.sent_at(self, position: Int, now: Duration) -> Duration {
  if position == 0 and @attempt is some(attempt) { attempt.first } else { now }
}

// A machine that's rented again first answers before its jobs can get there, so it only looks idle.
pub fn Link.is_just_rented(self) -> Bool { @lease.term > 0 and @answered_count < 2 }

// True if the status shows the effect of every order that's been given.
pub fn Link.is_settled(self) -> Bool {
  @status is not none and @unanswered.all(order => order is :look)
}
