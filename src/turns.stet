// How the scheduler gives out room. Each second it goes down the queue, and each job in turn takes
// the cheapest machine that has room for it. But the scheduler's news may be old, so a job is held
// while an earlier one may need its place.
part of scheduler

// Until this time into the run, a job waits for the first answer of every cheaper machine.
const first_answers_due = 60s

// One pass down the queue.
data Pass {
  now: Duration,
  last_turn: Turn?,
  have_all_been_passed_over: Bool,  // Every job in the queue found no room at an earlier tick.

  // Thousands of jobs may be waiting, so one that has found no room is then offered only the
  // machines that have changed. Both lists are in order of price.
  everywhere: List<MachineId>,
  changed: List<MachineId>,
  has_retired: Bool = false,

  // The jobs that a later one may be held for, besides those that have no room.
  held: List<Turn> = [],
  travelers: List<Traveler>,

  // A held job borrows its room until the end of the pass. So the jobs behind it choose as if it
  // had been sent, and all their machines are asked at once. These are the forecasts to put back.
  borrowed: Map<MachineId, Room?> = Map(),
  is_borrowed_room_missed: Bool = false,  // A job was passed over while some room was borrowed.
}

// A job that keeps its turn while it's on its way to this machine, which may yet refuse it.
data Traveler { turn: Turn, to: MachineId }

fn Scheduler.assign_in_turn(edit self, now: Duration) {
  var pass = @begin_pass(now) else return
  for turn in @newcomers.take_queue(now) {
    match @find_place(turn, edit pass) {
      none => @pass_over(turn, edit pass)
      some(id) if @may_be_wanted(id, turn, pass) => @hold(turn, id, edit pass)
      some(id) => @send(turn, id, edit pass)
    }
  }

  @end_pass(pass)
}

// Returns none if nothing has happened since the last pass.
fn Scheduler.begin_pass(self, now: Duration) -> Pass? {
  queue = @newcomers.queue
  have_all_been_passed_over = queue.all(turn => @newcomers.get(turn).standing == :no_room)
  changed = @rented_where(host => host.has_changed)
  if changed.is_empty() and have_all_been_passed_over { return none }

  Pass {
    now,
    last_turn: queue.last(),
    have_all_been_passed_over,
    everywhere: @rented.keys(),
    changed,
    travelers: @travelers(now),
  }
}

fn Scheduler.end_pass(edit self, pass: Pass) {
  for id in pass.changed { @hosts[id].has_changed = false }
  for id, forecast in pass.borrowed {
    edit host = @hosts[id]
    host.forecast = forecast
    host.has_changed = pass.is_borrowed_room_missed
  }
}

// Finding a place

fn Scheduler.find_place(edit self, turn: Turn, edit pass: Pass) -> MachineId? {
  newcomer = @newcomers.get(turn)
  among = if newcomer.standing == :no_room { pass.changed[..] } else { pass.everywhere[..] }
  choice = @choose(newcomer.job, among)
  if choice is not none or pass.has_retired or turn == pass.last_turn { return choice }

  // It may fit where a job has just ended, and a later job could take part of that room before the
  // machine says so.
  @retire_ended_jobs(edit pass)
  @choose(@newcomers.get(turn).job, pass.changed)
}

fn Scheduler.retire_ended_jobs(edit self, edit pass: Pass) {
  among = if pass.have_all_been_passed_over { pass.changed[..] } else { pass.everywhere[..] }
  for id in among { @hosts[id].retire(pass.now) }

  pass.has_retired = true
  pass.changed = @rented_where(host => host.has_changed)
}

// Reserved room is the last resort, since taking it cancels a drain.
fn Scheduler.choose(self, job: SharedJob, among: [MachineId]) -> MachineId? {
  allowed = if @ceiling is none {
    among
  } else {
    among[..among.partition_point(id => @may_take(job, id))]
  }

  @first_host(allowed, room => room.fits(job)) else @first_host(
    allowed,
    room => room.has_reservations() and room.without_reservations().fits(job),
  )
}

fn Scheduler.first_host(self, among: [MachineId], suits: fn(Room) -> Bool) -> MachineId? {
  for id in among {
    if @hosts[id].forecast is some(room) and suits(room) { return id }
  }

  none
}

// What becomes of a job

fn Scheduler.pass_over(edit self, turn: Turn, edit pass: Pass) {
  // Under a ceiling, it may only be waiting for first answers. Once those are overdue, a job that
  // already had no room isn't judged again.
  is_judged = pass.now <= first_answers_due or @newcomers.get(turn).standing != :no_room
  @newcomers.pass_over(turn, lacks_room: is_judged and @ceiling is none)
  pass.is_borrowed_room_missed = not pass.borrowed.is_empty()
}

fn Scheduler.hold(edit self, turn: Turn, id: MachineId, edit pass: Pass) {
  newcomer = @newcomers.get(turn)
  edit host = @hosts[id]
  if not pass.borrowed.has(id) { pass.borrowed[id] = host.forecast }
  host.take_room(newcomer.job)
  if host.is_stale(newcomer.queued_since) and host.line.unanswered.is_empty() {
    host.line.push(:look)
  }

  pass.held.push(turn)
  @newcomers.hold(turn)
}

fn Scheduler.send(edit self, turn: Turn, id: MachineId, edit pass: Pass) {
  newcomer = @newcomers.get(turn)
  @hosts[id].take_room(newcomer.job)
  @hosts[id].line.push(:place(newcomer.job))
  if newcomer.keeps_turn_when_sent { pass.travelers.push(Traveler { turn, to: id }) }
  @newcomers.send(turn)
}

// When a job is held

// Whether an earlier job may have had a place on this machine when the job with this turn joined
// the queue. Any room may have come free there since it was checked, and any may have gone
// elsewhere.
fn Scheduler.may_be_wanted(self, id: MachineId, turn: Turn, pass: Pass) -> Bool {
  if pass.borrowed.has(id) { return true }

  since = @newcomers.get(turn).queued_since
  empty = (@hosts[id].forecast else panic("a job has chosen it")).emptied()

  // On fresh news, the jobs that have no room are known not to fit here.
  ahead = if @hosts[id].is_stale(since) { @newcomers.queue[..] } else { pass.held[..] }
  if ahead.any(earlier => @could_use(earlier, id, empty)) { return true }

  // One that's on its way to this very machine goes first, and a refusal takes back both.
  pass.travelers.any(
    other => other.turn < turn
      and other.to != id
      and @hosts[other.to].is_stale(since)
      and @could_use(other.turn, id, empty)
  )
}

// Whether the job with this turn could take the machine, if that were empty.
fn Scheduler.could_use(self, turn: Turn, id: MachineId, empty: Room) -> Bool {
  job = @newcomers.get(turn).job
  empty.fits(job) and @may_take(job, id)
}

// A job whose machine is silent holds up no other.
fn Scheduler.travelers(self, now: Duration) -> List<Traveler> {
  var found = List<Traveler>()
  for to in @rented {
    line = @hosts[to].line
    for order in line.unanswered {
      :place(job) = order else continue
      turn = @newcomers.turn_of(job.name)
      if @newcomers.get(turn).keeps_turn_when_sent and not line.is_silent(now) {
        found.push(Traveler { turn, to })
      }
    }
  }

  found
}

// The first minute

// False if the job has to wait for a cheaper machine's first answer.
fn Scheduler.may_take(self, job: SharedJob, id: MachineId) -> Bool {
  ceiling = @ceiling else return true
  job.has_ended(first_answers_due) or @hosts[id].price <= ceiling
}

fn Scheduler.update_ceiling(edit self, now: Duration) {
  ceiling: Price? = if now < first_answers_due { @cheapest_unheard() } else { none }
  if ceiling == @ceiling { return }
  @ceiling = ceiling
  for id in @rented {
    edit host = @hosts[id]
    host.retire(now)  // A job that didn't have to wait may have been here, and gone.
    host.has_changed = true
  }
}

// A machine that's rented again has answered before, or it couldn't have been released.
fn Scheduler.cheapest_unheard(self) -> Price? {
  for id in @rented {
    host = @hosts[id]
    if host.line.lease.term == 0 and host.line.status is none { return host.price }
  }

  none
}
