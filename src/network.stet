// A simulated network, which loses, repeats, delays and so reorders messages. The same seed gives
// the same faults.
import random
import ./machine { MachineId }
import ./messages { Message }

pub type Percent = Int where 0 <= it <= 100
pub type Delay = Duration where it >= 1ms, "must be at least 1ms"

pub data Faults { seed: Int, loss: Percent, duplicates: Percent, max_delay: Delay }

// A time during which no message reaches or leaves a machine. Its jobs keep running.
pub data Outage { machine: MachineId, from: Duration, until: Duration? }

pub data Traffic { sent: Int = 0, lost: Int = 0, duplicated: Int = 0 }

pub data Delivery { at: Duration, message: Message }

fn is_sooner(a: Delivery, b: Delivery) -> Bool { a.at < b.at }

pub type Network {
  faults: Faults,
  outages: Map<MachineId, List<Outage>>,
  exempt: Set<MachineId> = Set(),  // These machines' outages don't apply for now.
  rng: random.Rng,
  in_flight: Heap<Delivery>,
  pub readonly traffic: Traffic = Traffic {},
}

pub fn Network.new(faults: Faults, outages: [Outage]) -> Network {
  Network {
    faults,
    outages: outages.group_by(outage => outage.machine),
    rng: random.new(faults.seed),
    in_flight: Heap(),
  }
}

pub fn Network.is_cut_off(self, id: MachineId, now: Duration) -> Bool {
  outages = @outages.get(id) else return false
  if @exempt.has(id) { return false }
  outages.any(outage => outage.from <= now and not (outage.until is some(end) and end <= now))
}

pub fn Network.suspend_outages(edit self, id: MachineId) { @exempt.add(id) }
pub fn Network.resume_outages(edit self, id: MachineId) { @exempt.swap_remove(id) }

pub fn Network.send(edit self, take message: Message, now: Duration) {
  @traffic.sent += 1
  if @rng.below(100) < @faults.loss {
    @traffic.lost += 1
    return
  }

  if @rng.below(100) < @faults.duplicates {
    @traffic.duplicated += 1
    @carry(message, now)
  }

  @carry(message, now)
}

fn Network.carry(edit self, take message: Message, now: Duration) {
  at = now + 1ms * @rng.between(1, @faults.max_delay.ms())
  if message.machine() is some(id) and (@is_cut_off(id, now) or @is_cut_off(id, at)) {
    @traffic.lost += 1
  } else {
    @in_flight.push(Delivery { at, message }, is_sooner)
  }
}

// Takes out the next message, if it arrives by the deadline.
pub fn Network.receive(edit self, deadline: Duration) -> Delivery? {
  if (try @in_flight.peek()).at > deadline { return none }
  @in_flight.pop(is_sooner)
}
