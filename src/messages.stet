// Everything that nodes say to each other. The nodes are the machines, the autoscaler, the
// scheduler that places new jobs, and the provider that rents out the machines.
import ./jobs { SharedJob }
import ./machine { Caller, Confirmation, Lease, MachineId, Reply, Request, Term }
import ./provider { Ask }

pub data Placement { job: SharedJob, lease: Lease }

pub data Demand {
  as_of: Duration,
  waiting: List<SharedJob>,  // The new jobs that the scheduler has found no place for.

  // The new jobs whose machine is slow to answer, and that will be tried again if it doesn't.
  unanswered: List<SharedJob> = [],

  // A job that arrived at this time or later isn't listed yet, though it may still be turned away.
  complete_until: Duration,

  // These three are left empty if no machine can be rented again, or no job is without one.
  unassigned: List<SharedJob> = [],  // The jobs that are on their way to no machine, oldest first.
  placements: List<Placement> = [],  // Those that are on their way to one, or have just landed.
  abandoned: List<Lease> = [],  // The machines that have been silent since a job was taken back.

  restarted: List<SharedJob> = [],  // The jobs that were tried again, and that a machine then took.
}

pub type Message =
  | request(MachineId, Request)
  | reply(Caller, Reply)
  | demand(Demand)
  | release(Confirmation)          // So a release can't even be written without the machine's word.
  | gone(Caller, MachineId, Term)  // The provider's answer to anything about a rental that's over.
  | rent(Ask)
  | rented(Lease)        // The provider's answer to that.
  | leases(List<Lease>)  // Tells the scheduler of the machines that are rented again.

// The machine at one end of the message, if there is one.
pub fn Message.machine(self) -> MachineId? {
  match self {
    :request(id, _) => id
    :reply(_, reply) => reply.status.machine
    :demand(_) | :release(_) | :gone(_, _, _) | :rent(_) | :rented(_) | :leases(_) => none
  }
}
