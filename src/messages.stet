// Everything that nodes say to each other. The nodes are the machines, the autoscaler, the
// scheduler that places new jobs, and the provider that rents out the machines.
import ./jobs { SharedJob }
import ./machine { Caller, Confirmation, Lease, MachineId, Reply, Request, Term }
import ./provider { Ask }

pub data Demand {
  as_of: Duration,
  waiting: List<SharedJob>,  // The new jobs that the scheduler has found no place for.

  // A job that arrived at this time or later isn't listed yet, though it may still be turned away.
  complete_until: Duration,
}

pub type Message =
  | request(MachineId, Request)
  | reply(Caller, Reply)
  | demand(Demand)
  | release(Confirmation)          // So a release can't even be written without the machine's word.
  | gone(Caller, MachineId, Term)  // The provider's answer to anything about a rental that's over.
  | rent(Ask)
  | rented(Lease)  // The provider's answer to that.

// The machine at one end of the message, if there is one.
pub fn Message.machine(self) -> MachineId? {
  match self {
    :request(id, _) => id
    :reply(_, reply) => reply.status.machine
    :demand(_) | :release(_) | :gone(_, _, _) | :rent(_) | :rented(_) => none
  }
}
