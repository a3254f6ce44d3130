// A slow, plain account of where jobs may run, written from SPEC.md. It calls none of the program.
import ./jobs { SharedJob }
import ./rooms { Room }

pub fn may_run_together(host: Room, together: [SharedJob]) -> Bool {
  for i, job in together {
    if job.needs.any(label => not host.labels.has(label)) { return false }
    for j, other in together {
      if i == j { continue }
      if job.name == other.name or job.apart_from.has(other.name) { return false }
      if other.group is some(group) and job.apart_from.has(group) { return false }
    }
  }

  together.sum(job => job.cpu) <= host.cpu and together.sum(job => job.memory) <= host.memory
}

// Tries every way of adding the jobs to what the hosts already hold.
pub fn can_all_move(moving: [SharedJob], hosts: [Room]) -> Bool {
  can_add(moving, hosts, hosts.map(host => host.slots.map(slot => slot.job)))
}

fn can_add(moving: [SharedJob], hosts: [Room], held: [List<SharedJob>]) -> Bool {
  job = moving.first() else return true
  if job.is_pinned { return false }
  for at, host in hosts {
    var next = copy held
    next[at].push(job)
    if may_run_together(host, next[at]) and can_add(moving[1..], hosts, next) { return true }
  }

  false
}
