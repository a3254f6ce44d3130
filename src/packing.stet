// Searches for a way to fit some jobs onto some machines all at once, or names the job that stands
// in the way.
import ./jobs { SharedJob }
import ./rooms { Room, Slot }

// Packing is NP-hard, so a search gives up after taking back this many choices.
const max_backtracks = 2000

pub data Obstacle { job: SharedJob, cause: Cause }

pub type Cause =
  | pinned
  | fits_nowhere
  | crowded_out(List<SharedJob>)  // It fits alone, and these fit together, but not all at once.
  | gave_up(List<SharedJob>)      // The same, as far as the search got.

// A job, and the rooms where it would fit if no other job moved.
data Mover { job: SharedJob, options: List<Int> }

// Reserves a slot for every job, in the rooms that `destinations` lists from best to worst. If it
// can't, it leaves the rooms as they were.
pub fn pack(edit rooms: List<Room>, destinations: [Int], jobs: [SharedJob]) -> Obstacle? {
  if jobs.first_where(job => job.is_pinned) is some(job) { return Obstacle { job, cause: :pinned } }

  var movers = List<Mover>()
  for job in jobs.sorted_by(job => (-job.cpu, -job.memory)) {
    // The other jobs can spoil one room each, so more options than jobs would never be needed.
    options = first_fits(rooms, destinations, job, jobs.size)
    if options.is_empty() { return Obstacle { job, cause: :fits_nowhere } }
    movers.push(Mover { job, options })
  }

  movers.sort_by(mover => mover.options.size)
  search(edit rooms, movers)
}

fn first_fits(rooms: [Room], destinations: [Int], job: SharedJob, count: Int) -> List<Int> {
  var found = List<Int>()
  for at in destinations {
    if found.size == count { break }
    if rooms[at].fits(job) { found.push(at) }
  }

  found
}

// A depth-first search, in which `choices[i]` is the option that mover i has taken.
fn search(edit rooms: List<Room>, movers: [Mover]) -> Obstacle? {
  // Twins take their options in order, since swapping two of them can't help.
  follows_twin = List.filled_by(movers.size, at => at > 0 and are_twins(movers, at - 1, at))
  var choices = List<Int>(), first_untried = 0, deepest = 0, backtracks = 0
  while choices.size < movers.size {
    depth = choices.size
    deepest = max(deepest, depth)
    lowest = if follows_twin[depth] {
      max(first_untried, choices[depth - 1])
    } else {
      first_untried
    }

    if reserve(edit rooms, movers[depth], lowest) is some(choice) {
      choices.push(choice)
      first_untried = 0
    } else if depth > 0 and backtracks < max_backtracks {
      backtracks += 1
      first_untried = take_back(edit rooms, movers, edit choices) + 1
    } else {
      while not choices.is_empty() { _ = take_back(edit rooms, movers, edit choices) }
      ahead = movers[..deepest].map(mover => mover.job)
      cause: Cause = if depth == 0 { :crowded_out(ahead) } else { :gave_up(ahead) }
      return Obstacle { job: movers[deepest].job, cause }
    }
  }

  none
}

fn are_twins(movers: [Mover], first: Int, second: Int) -> Bool {
  a = movers[first]
  b = movers[second]
  (a.job.cpu, a.job.memory) == (b.job.cpu, b.job.memory)
    and a.options == b.options
    and movers.all(
      other => other.job.name == a.job.name
        or other.job.name == b.job.name
        or other.job.clashes_with(a.job) == other.job.clashes_with(b.job)
    )
}

// Takes the mover's first option, from `lowest` on, that still has room.
fn reserve(edit rooms: List<Room>, mover: Mover, lowest: Int) -> Int? {
  for choice in lowest..mover.options.size {
    if rooms[mover.options[choice]].add(Slot { job: mover.job, is_reserved: true }) {
      return choice
    }
  }

  none
}

// Undoes the latest choice, and returns it.
fn take_back(edit rooms: List<Room>, movers: [Mover], edit choices: List<Int>) -> Int {
  choice = choices.pop() else panic("there's a choice to take back")
  edit room = rooms[movers[choices.size].options[choice]]
  room.remove(room.slots.size - 1)
  choice
}
