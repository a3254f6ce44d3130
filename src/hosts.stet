// What the scheduler knows of one rental of a machine.
import ./events { Outbox }
import ./jobs { SharedJob }
import ./link { Link }
import ./machine { Lease, Order, Status }
import ./money { Price }
import ./rooms { Room }

pub data Host {
  price: Price,
  line: Link,

  // What it will hold once the jobs on their way have landed, or none if it isn't known to be open.
  forecast: Room? = none,

  // When its latest answer was asked for, if that showed it open, with room for those jobs.
  checked_at: Duration? = none,

  has_changed: Bool = false,  // A waiting job may fit here where it didn't at the last tick.
}

pub fn Host.new(price: Price, lease: Lease) -> Host {
  Host { price, line: Link(:scheduler, lease) }
}

// Takes in the machine's answer to an order that was first sent at this time.
pub fn Host.update_forecast(edit self, status: Status, asked_at: Duration) {
  var forecast: Room? = if status.is_closed { none } else { status.room }
  @checked_at = none
  if edit forecast is some(room) {
    if place_all(edit room, @line.unanswered) { @checked_at = asked_at }
  }

  if forecast != @forecast {
    @forecast = forecast
    @has_changed = true
  }
}

// Returns false if any of the jobs didn't fit.
fn place_all(edit room: Room, orders: [Order]) -> Bool {
  var do_all_fit = true
  for order in orders {
    if order is :place(job) and not room.place(job) { do_all_fit = false }
  }

  do_all_fit
}

// Counts on this job's room being taken.
pub fn Host.take_room(edit self, job: SharedJob) {
  if edit @forecast is some(room) { _ = room.place(job) }
}

// True if its forecast may already have been wrong at this time.
pub fn Host.is_stale(self, time: Duration) -> Bool {
  not (@checked_at is some(asked_at) and asked_at >= time)
}

// Frees the room of the jobs that have ended since the machine last answered.
pub fn Host.retire(edit self, now: Duration) {
  if edit @forecast is some(room) {
    count = room.slots.size
    room.retire(now)
    if room.slots.size < count { @has_changed = true }
  }
}

pub fn Host.transmit(edit self, now: Duration, edit out: Outbox) {
  if @line.due(now) is some(request) { out.messages.push(:request(@line.lease.machine, request)) }
}
