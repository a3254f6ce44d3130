// Searches for a way to fit some jobs onto some machines all at once, or names the job that stands
// in the way.
part proofs/packing

import ./jobs { SharedJob }
import ./rooms { Room, Slot, has_place_for, is_same_machine }

// Packing is NP-hard, so a search gives up after taking back this many choices.
const max_backtracks = 2000

pub data Obstacle { job: SharedJob, cause: Cause }

pub type Cause =
  | pinned
  | fits_nowhere
  | crowded_out(List<SharedJob>)  // It fits alone, and these fit together, but not all at once.
  | gave_up(List<SharedJob>)      // The same, as far as the search got.

// A job, and the rooms where it would fit if no other job moved.
data Mover { job: SharedJob, options: List<Int> }

// The room still holds all that it did, and has gained nothing but reservations for these jobs.
pub spec fn only_reserves(before: Room, after: Room, jobs: [SharedJob]) -> Bool {
  is_same_machine(after, before)
    and before.slots.is_prefix_of(after.slots)
    and every i in before.slots.size..after.slots.size {
      after.slots[i].is_reserved and jobs.has(after.slots[i].job)
    }
}

pub spec fn is_reserved_in(rooms: [Room], among: [Int], job: SharedJob) -> Bool {
  any at in among {
    0 <= at < rooms.size and rooms[at].slots.has(Slot { job, is_reserved: true })
  }
}

spec fn fits_in(rooms: [Room], among: [Int], job: SharedJob) -> Bool {
  any at in among { 0 <= at < rooms.size and has_place_for(rooms[at], job) }
}

spec fn slot_count(rooms: [Room]) -> Int { rooms.sum(room => room.slots.size) }

// Reserves a slot for every job, in the rooms that `destinations` lists from best to worst. If it
// can't, it leaves the rooms as they were.
pub fn pack(edit rooms: List<Room>, destinations: [Int], jobs: [SharedJob]) -> Obstacle? {
  claim rooms.size == (old rooms).size
  claim if result is not none { rooms == old rooms }

  // Each job gets one reservation, in a listed room, and nothing else changes.
  claim if result is none {
    every job in jobs {
      not job.is_pinned and is_reserved_in(rooms, destinations, job)
    }
  }

  claim if result is none { slot_count(rooms) == slot_count(old rooms) + jobs.size }
  claim every at, room in rooms { only_reserves((old rooms)[at], room, jobs) }
  claim every at, room in rooms { destinations.has(at) or room == (old rooms)[at] }

  // The job that's blamed is one of these, and what's said of that job by itself is true.
  claim if result is some(obstacle) {
    jobs.has(obstacle.job) and match obstacle.cause {
      :pinned => obstacle.job.is_pinned
      :fits_nowhere => not fits_in(rooms, destinations, obstacle.job)
      :crowded_out(ahead) | :gave_up(ahead) => fits_in(rooms, destinations, obstacle.job)
        and not ahead.is_empty()
        and every job in ahead { jobs.has(job) }
    }
  }

  if jobs.first_where(job => job.is_pinned) is some(job) { return Obstacle { job, cause: :pinned } }

  var movers = List<Mover>()
  for job in jobs.sorted_by(job => (-job.cpu, -job.memory)) {
    // The other jobs can spoil one room each, so more options than jobs would never be needed.
    options = first_fits(rooms, destinations, job, jobs.size)
    if options.is_empty() { return Obstacle { job, cause: :fits_nowhere } }
    movers.push(Mover { job, options })
  }

  movers.sort_by(mover => mover.options.size)
  prove every mover in movers {
    has_options(mover, rooms, destinations) and jobs.has(mover.job)
  }

  // Sorting has lost no job, so what the search does for every mover it does for every job.
  prove every job in jobs {
    any mover in movers { mover.job == job }
  }

  prove every mover in movers { fits_in(rooms, destinations, mover.job) } by {
    prove destinations.has(mover.options[0])
  }

  found = search(edit rooms, movers)
  prove every mover in movers {
    if is_reserved_in(rooms, mover.options, mover.job) {
      is_reserved_in(rooms, destinations, mover.job)
    }
  }

  found
}

fn first_fits(rooms: [Room], destinations: [Int], job: SharedJob, count: Int) -> List<Int> {
  claim every at in result {
    destinations.has(at) and 0 <= at < rooms.size and has_place_for(rooms[at], job)
  }

  claim if result.is_empty() and count > 0 { not fits_in(rooms, destinations, job) }

  var found = List<Int>()
  for at in destinations {
    if found.size == count { break }
    if rooms[at].fits(job) { found.push(at) }
  }

  found
}

// A depth-first search, in which `choices[i]` is the option that mover i has taken.
fn search(edit rooms: List<Room>, movers: [Mover]) -> Obstacle? {
  proved require every mover in movers {
    mover.options.size > 0
      and every at in mover.options { 0 <= at < rooms.size and has_place_for(rooms[at], mover.job) }
  }

  claim rooms.size == (old rooms).size
  claim if result is not none { rooms == old rooms }
  claim if result is none {
    every mover in movers { is_reserved_in(rooms, mover.options, mover.job) }
  }

  claim if result is none { slot_count(rooms) == slot_count(old rooms) + movers.size }
  claim every at, room in rooms {
    only_reserves((old rooms)[at], room, movers.map(mover => mover.job))
  }

  claim every at, room in rooms {
    room == (old rooms)[at] or any mover in movers { mover.options.has(at) }
  }

  claim if result is some(obstacle) {
    obstacle.cause is :crowded_out(ahead) | :gave_up(ahead) and any depth in 1..movers.size {
      obstacle.job == movers[depth].job and ahead == movers[..depth].map(mover => mover.job)
    }
  }

  spec before = rooms

  // Twins take their options in order, since swapping two of them can't help.
  follows_twin = List.filled_by(movers.size, at => at > 0 and are_twins(movers, at - 1, at))
  var choices = List<Int>(), first_untried = 0, deepest = 0, backtracks = 0
  while choices.size < movers.size {
    invariant holds_choices(before, rooms, movers, choices)
    invariant slot_count(rooms) == slot_count(before) + choices.size
    invariant deepest == 0 or 0 < deepest < movers.size
    invariant deepest > 0 or (first_untried == 0 and choices.size <= 1)

    depth = choices.size
    deepest = max(deepest, depth)
    lowest = if follows_twin[depth] {
      max(first_untried, choices[depth - 1])
    } else {
      first_untried
    }

    spec held = rooms
    if reserve(edit rooms, movers[depth], lowest) is some(choice) {
      proof choice_made(before, held, rooms, movers, choices, choice)
      choices.push(choice)
      first_untried = 0
    } else if depth > 0 and backtracks < max_backtracks {
      backtracks += 1
      first_untried = take_back(edit rooms, movers, edit choices) + 1
      proof choice_undone(before, held, rooms, movers, choices, first_untried - 1)
    } else {
      while not choices.is_empty() {
        invariant holds_choices(before, rooms, movers, choices)

        spec fuller = rooms
        spec undone = choices[choices.size - 1]
        _ = take_back(edit rooms, movers, edit choices)
        proof choice_undone(before, fuller, rooms, movers, choices, undone)
      }

      ahead = movers[..deepest].map(mover => mover.job)
      cause: Cause = if depth == 0 { :crowded_out(ahead) } else { :gave_up(ahead) }
      return Obstacle { job: movers[deepest].job, cause }
    }
  }

  proof all_chosen(before, rooms, movers, choices)
  none
}

fn are_twins(movers: [Mover], first: Int, second: Int) -> Bool {
  a = movers[first]
  b = movers[second]
  (a.job.cpu, a.job.memory) == (b.job.cpu, b.job.memory)
    and a.options == b.options
    and movers.all(
      other => other.job.name == a.job.name
        or other.job.name == b.job.name
        or other.job.clashes_with(a.job) == other.job.clashes_with(b.job)
    )
}

// Takes the mover's first option, from `lowest` on, that still has room.
fn reserve(edit rooms: List<Room>, mover: Mover, lowest: Int) -> Int? {
  claim if result is some(choice) {
    0 <= choice < mover.options.size
      and gains(old rooms, rooms, mover.options[choice], Slot { job: mover.job, is_reserved: true })
  } else {
    rooms == old rooms
  }

  claim if result is none and lowest == 0 { not fits_in(rooms, mover.options, mover.job) }

  for choice in lowest..mover.options.size {
    at = mover.options[choice]
    if rooms[at].has_space_for(mover.job)
        and rooms[at].add(Slot { job: mover.job, is_reserved: true }) {
      return choice
    }
  }

  none
}

// Undoes the latest choice, and returns it.
fn take_back(edit rooms: List<Room>, movers: [Mover], edit choices: List<Int>) -> Int {
  claim old choices == choices + [result]
  claim choices.size < movers.size and 0 <= result < movers[choices.size].options.size
  claim loses_last(old rooms, rooms, movers[choices.size].options[result])

  choice = choices.pop() else panic("there's a choice to take back")
  edit room = rooms[movers[choices.size].options[choice]]
  room.remove(room.slots.size - 1)
  choice
}
