// The rules that the provider follows. Its books say which machines are being paid for.
import ./machine { Confirmation, Lease, MachineId, Term }

pub type Provider {
  pub readonly leases: List<Lease>,                            // The latest of each machine.
  pub readonly released_at: Map<MachineId, Duration> = Map(),  // The unrented ones, oldest first.
}

pub fn Provider.new(count: Size) -> Provider {
  Provider { leases: List.filled_by(count, id => Lease { machine: id }) }
}

// True if this very rental is still going. No other's messages may reach the machine.
pub fn Provider.is_current(self, id: MachineId, term: Term) -> Bool {
  claim result == (term == @leases[id].term and not @released_at.has(id))

  term == @leases[id].term and not @released_at.has(id)
}

// Returns false, and changes nothing, if the rental that was confirmed is already over.
pub fn Provider.release(edit self, confirmation: Confirmation, now: Duration) -> Bool {
  spec status = confirmation.status
  claim result
    == (status.term == old @leases[status.machine].term
      and not (old @released_at).has(status.machine))
  claim if result { @released_at.get(status.machine) == now } else { self == old self }

  claim @leases == old @leases
  claim every other: MachineId {
    other == status.machine or @released_at.get(other) == (old @released_at).get(other)
  }

  id = confirmation.status.machine
  if not @is_current(id, confirmation.status.term) { return false }
  @released_at[id] = now
  true
}
