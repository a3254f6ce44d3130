// The rules that the provider follows. Its books say which machines are being paid for.
import ./machine { Confirmation, Lease, MachineId, Term }

// A request to begin this term of a released machine, for the sake of this job.
pub data Ask { machine: MachineId, term: Term, job: Text }

// A time that a machine was rented again.
pub data Renewal { machine: MachineId, released_at: Duration, at: Duration, job: Text }

pub type Provider {
  startups: List<Duration?>,
  pub readonly leases: List<Lease>,                            // The latest of each machine.
  pub readonly released_at: Map<MachineId, Duration> = Map(),  // The unrented ones, oldest first.
  pub readonly renewals: List<Renewal> = [],
}

pub fn Provider.new(take startups: List<Duration?>) -> Provider {
  Provider { leases: List.filled_by(startups.size, id => Lease { machine: id }), startups }
}

// True if this very rental is still going. No other's messages may reach the machine.
pub fn Provider.is_current(self, id: MachineId, term: Term) -> Bool {
  term == @leases[id].term and not @released_at.has(id)
}

pub fn Provider.is_starting(self, id: MachineId, now: Duration) -> Bool {
  now < @leases[id].ready_at
}

// Returns false, and changes nothing, if the rental that was confirmed is already over.
pub fn Provider.release(edit self, confirmation: Confirmation, now: Duration) -> Bool {
  spec status = confirmation.status
  claim result
    == (status.term == old @leases[status.machine].term
      and not (old @released_at).has(status.machine))
  claim if result { @released_at.get(status.machine) == now } else { self == old self }

  claim @leases == old @leases and @renewals == old @renewals
  claim every other: MachineId {
    other == status.machine or @released_at.get(other) == (old @released_at).get(other)
  }

  id = confirmation.status.machine
  if not @is_current(id, confirmation.status.term) { return false }
  @released_at[id] = now
  true
}

// Returns false, and changes nothing, unless the request is for a released machine's next term.
pub fn Provider.rent(edit self, ask: Ask, now: Duration) -> Bool {
  // Terms only go up, so one request never rents a machine twice.
  claim result
    == ((old @released_at).has(ask.machine)
      and old @startups[ask.machine] is not none
      and ask.term == old @leases[ask.machine].term + 1)
  claim result or self == old self
  claim if result {
    @startups[ask.machine] is some(startup)
      and @leases == (old @leases).with_item_at(ask.machine, Lease {
        machine: ask.machine,
        term: ask.term,
        ready_at: now + startup,
      })
  }

  // The unpaid time ends now, and not when the machine is ready.
  claim if result {
    not @released_at.has(ask.machine)
      and (old @released_at).get(ask.machine) is some(released_at)
      and @renewals
        == old @renewals + [Renewal { machine: ask.machine, released_at, at: now, job: ask.job }]
  }

  claim every other: MachineId {
    other == ask.machine or @released_at.get(other) == (old @released_at).get(other)
  }

  id = ask.machine
  released_at = @released_at.get(id) else return false
  startup = @startups[id] else return false
  if ask.term != @leases[id].term + 1 { return false }

  @leases[id] = Lease { machine: id, term: ask.term, ready_at: now + startup }
  @renewals.push(Renewal { machine: id, released_at, at: now, job: ask.job })
  @released_at.retain((other, _) => other != id)
  true
}
