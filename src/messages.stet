// Everything that nodes say to each other. The nodes are the machines, the autoscaler, the
// scheduler that places new jobs, and the provider that rents out the machines.
import ./jobs { SharedJob }
import ./machine { Caller, Confirmation, Lease, MachineId, Reply, Request, Term }
import ./provider { Ask }

pub data Placement { job: SharedJob, lease: Lease }

// What the scheduler tells the autoscaler about new jobs, once a second.
pub data Demand {
  as_of: Duration,
  drains: DrainNews,
  rentals: RentalNews = RentalNews {},
  retries: RetryNews = RetryNews {},
}

// Which new jobs a drain has to give way to.
pub data DrainNews {
  waiting: List<SharedJob> = [],  // The scheduler has found no place for these.

  // A job that arrived at this time or later isn't listed yet, though it may still be turned away.
  complete_until: Duration,
}

// Which jobs may need a machine rented, and which room they can't count on. It's left empty if no
// machine can be rented again, or no job is without one.
pub data RentalNews {
  unassigned: List<SharedJob> = [],  // The jobs that are on their way to no machine, oldest first.
  placements: List<Placement> = [],  // Those that are on their way to one, or have just landed.
  abandoned: List<Lease> = [],  // The machines that have been silent since a job was taken back.
}

// It's left empty without --retry-after.
pub data RetryNews {
  // The jobs whose machine is slow to answer, and that will be tried again if it doesn't. Room is
  // kept for them meanwhile.
  on_standby: List<SharedJob> = [],

  restarted: List<SharedJob> = [],  // The jobs that were tried again, and that a machine then took.
}

pub type Message =
  | request(MachineId, Request)
  | reply(Caller, Reply)
  | demand(Demand)
  | release(Confirmation)          // So a release can't even be written without the machine's word.
  | gone(Caller, MachineId, Term)  // The provider's answer to anything about a rental that's over.
  | rent(Ask)
  | rented(Lease)        // The provider's answer to that.
  | leases(List<Lease>)  // Tells the scheduler of the machines that are rented again.

// The machine at one end of the message, if there is one.
pub fn Message.machine(self) -> MachineId? {
  match self {
    :request(id, _) => id
    :reply(_, reply) => reply.status.machine
    :demand(_) | :release(_) | :gone(_, _, _) | :rent(_) | :rented(_) | :leases(_) => none
  }
}
