// A slow, plain account of where jobs may run and which machines they rent, by the rules in
// SPEC.md, README.md and NOTES.md. It calls none of the program.
import ./jobs { SharedJob }
import ./rooms { Room }
import ./scenario { ListedMachine }

pub fn may_run_together(host: Room, together: [SharedJob]) -> Bool {
  for i, job in together {
    if job.needs.any(label => not host.labels.has(label)) { return false }
    for j, other in together {
      if i == j { continue }
      if job.name == other.name or job.apart_from.has(other.name) { return false }
      if other.group is some(group) and job.apart_from.has(group) { return false }
    }
  }

  together.sum(job => job.cpu) <= host.cpu and together.sum(job => job.memory) <= host.memory
}

// Tries every way of adding the jobs to what the hosts already hold.
pub fn can_all_move(moving: [SharedJob], hosts: [Room]) -> Bool {
  can_add(moving, hosts, hosts.map(host => host.slots.map(slot => slot.job)))
}

fn can_add(moving: [SharedJob], hosts: [Room], held: [List<SharedJob>]) -> Bool {
  job = moving.first() else return true
  if job.is_pinned { return false }
  for at, host in hosts {
    var next = copy held
    next[at].push(job)
    if may_run_together(host, next[at]) and can_add(moving[1..], hosts, next) { return true }
  }

  false
}

// What a burst of jobs rents now, as pairs of a machine and a job. The machines that hold jobs are
// rented, and the rest are released.
pub fn rentals_for(
  burst: [SharedJob],
  machines: [ListedMachine],
  now: Duration,
) -> List<(Int, Text)> {
  var held = machines.map(listed => listed.room.jobs())
  by_price = List.filled_by(machines.size, id => id).sorted_by(id => machines[id].price)
  rented = by_price.filter(id => not held[id].is_empty())
  var rentals = List<(Int, Text)>()
  for job in burst {
    in_time = by_price.filter(
      id => machines[id].startup is some(startup) and now + startup < (job.ends else 1000h)
    )

    asked = rentals.map(rental => rental.0)
    order = rented + asked.filter(id => in_time.has(id)) + in_time.filter(id => held[id].is_empty())
    id = order.first_where(id => may_run_together(machines[id].room, held[id] + [job]))
      else continue
    if held[id].is_empty() { rentals.push((id, "{job.name}")) }
    held[id].push(job)
  }

  rentals
}
