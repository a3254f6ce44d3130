// Jobs, and the restrictions on where they may run.

// An amount of CPU or memory, in any unit, as long as machines and jobs use the same one.
pub type Amount = Int where it >= 0

pub data Job {
  name: Text,
  cpu: Amount,
  memory: Amount,
  needs: List<Text> = [],  // The labels that its machine must have.
  group: Text? = none,
  apart_from: List<Text> = [],  // The jobs and groups that it won't share a machine with.
  is_pinned: Bool = false,
  ends: Duration? = none,  // Like every time here, this counts from the start of the run.
  retries: Int = 0,  // How many tries came before this one. A copy keeps its number when it moves.
}

// Every node holds copies of the jobs, and they never change.
pub type SharedJob = Frozen<Job>

pub spec fn objects_to(job: Job, other: Job) -> Bool {
  any name in job.apart_from { name == other.name or other.group == name }
}

fn Job.avoids(self, other: Job) -> Bool {
  claim result == objects_to(self, other)

  @apart_from.any(name => name == other.name or other.group == name)
}

// A rule to stay apart binds both jobs, whichever of them states it.
pub fn Job.clashes_with(self, other: Job) -> Bool {
  claim result == (objects_to(self, other) or objects_to(other, self))

  @avoids(other) or other.avoids(self)
}

pub fn Job.next_try(self) -> SharedJob { Frozen.of(Job { ..self, retries: @retries + 1 }) }

pub fn Job.has_ended(self, now: Duration) -> Bool { @ends is some(end) and end <= now }
