// A job that's tried again may already be running. This works out which of its copies have to stop.
import ./jobs { SharedJob }
import ./machine { MachineId }

pub data Instance { job: SharedJob, machine: MachineId }

spec fn has_later_try(job: SharedJob, started: [SharedJob]) -> Bool {
  any other in started { other.name == job.name and other.retries > job.retries }
}

// Finds the copies whose job has started again since. The latest try is never among them, so no job
// is lost, however old the news in `started` is.
pub fn superseded(running: [Instance], started: [SharedJob]) -> List<Instance> {
  claim result == running.filter(each => has_later_try(each.job, started))

  // No two tries of a job are left running, once the later one is known of.
  claim every a in running {
    every b in running {
      if a.job.name == b.job.name and started.has(b.job) and not result.has(a) {
        a.job.retries >= b.job.retries
      }
    }
  }

  latest = latest_tries(started)
  running.filter(each => latest.get(each.job.name) is some(retries) and retries > each.job.retries)
}

fn latest_tries(started: [SharedJob]) -> Map<Text, Int> {
  claim every job in started {
    result.get(job.name) is some(retries) and retries >= job.retries
  }

  claim every name, retries in result {
    any job in started { job.name == name and job.retries == retries }
  }

  var latest = Map<Text, Int>()
  for job in started {
    latest[job.name] = max(latest.get(job.name) else job.retries, job.retries)
  }

  latest
}
