// A job that's tried again may already be running. This works out which of its copies have to stop.
// The autoscaler gives those stops, since one of its drains may have moved a copy.
import ./drain { Command, Drain }
import ./jobs { SharedJob }
import ./link { Link }
import ./machine { MachineId }

data Instance { job: SharedJob, machine: MachineId }

// Goes by the autoscaler's own links and drains, and the later tries that the scheduler says have
// started.
pub fn stops_for_earlier_tries(
  links: Map<MachineId, Link>,
  drains: [Drain],
  restarted: [SharedJob],
) -> List<Command> {
  started = instances(links, job => job.retries > 0).map(each => each.job) + restarted
  if started.is_empty() { return [] }

  superseded(instances(links, _ => true), started)
    .filter(each => not each.may_yet_stop(links[each.machine], drains))
    .map(each => Command { to: each.machine, order: :stop(each.job.name) })
}

// Where these jobs were running at their machines' last answers, even if those are now silent.
fn instances(links: Map<MachineId, Link>, is_wanted: fn(SharedJob) -> Bool) -> List<Instance> {
  var found = List<Instance>()
  for id, line in links {
    status = line.status else continue
    for slot in status.room.slots {
      if not slot.is_reserved and is_wanted(slot.job) {
        found.push(Instance { job: slot.job, machine: id })
      }
    }
  }

  found
}

// A stop only names its job, so a second one could end a later try that has come in between.
fn Instance.may_yet_stop(self, line: Link, drains: [Drain]) -> Bool {
  line.unanswered.has(:stop(@job.name))
    or drains.any(
      each => each.source == @machine and each.stage is :unsure(at) and each.moves[at].job == @job
    )
}

spec fn has_later_try(job: SharedJob, started: [SharedJob]) -> Bool {
  any other in started { other.name == job.name and other.retries > job.retries }
}

// Finds the copies whose job has started again since. The latest try is never among them, so no job
// is lost, however old the news in `started` is.
fn superseded(running: [Instance], started: [SharedJob]) -> List<Instance> {
  claim result == running.filter(each => has_later_try(each.job, started))

  // No two tries of a job are left running, once the later one is known of.
  claim every a in running {
    every b in running {
      if a.job.name == b.job.name and started.has(b.job) and not result.has(a) {
        a.job.retries >= b.job.retries
      }
    }
  }

  latest = latest_tries(started)
  running.filter(each => latest.get(each.job.name) is some(retries) and retries > each.job.retries)
}

fn latest_tries(started: [SharedJob]) -> Map<Text, Int> {
  claim every job in started {
    result.get(job.name) is some(retries) and retries >= job.retries
  }

  claim every name, retries in result {
    any job in started { job.name == name and job.retries == retries }
  }

  var latest = Map<Text, Int>()
  for job in started {
    latest[job.name] = max(latest.get(job.name) else job.retries, job.retries)
  }

  latest
}
