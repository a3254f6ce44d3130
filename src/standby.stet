// Keeps room for the jobs that may yet be tried again. Such a job can't take a place until then,
// and nobody knows which it will need, so it keeps one on every machine that it fits.
import ./jobs { Job, SharedJob }
import ./planner { Site }
import ./rooms { Room, Slot, has_place_for, has_place_for_new, is_same_machine }

// No reservation here is in the job's way, unless the job itself is moving here.
spec fn is_let_in(room: Room, job: Job) -> Bool {
  has_place_for(room, job)
    or not has_place_for_new(room, job)
    or any slot in room.slots { slot.job.name == job.name }
}

// Finds a job that would fit here, but not beside the reservations and the jobs before it.
pub fn crowded_out(room: Room, jobs: [SharedJob]) -> SharedJob? {
  claim if result is none {
    every job in jobs { is_let_in(room, job) }
  }

  claim if result is some(job) { jobs.has(job) and has_place_for_new(room, job) }

  if jobs.is_empty() { return none }
  bare = room.without_reservations()
  var filled = copy room
  for at, job in jobs {
    invariant is_same_machine(filled, room) and room.slots.is_prefix_of(filled.slots)
    invariant every earlier in jobs[..at] { is_let_in(room, earlier) }

    if not bare.fits(job) or room.find_reserved(job.name) is not none { continue }
    if not filled.add(Slot { job, is_reserved: true }) { return job }
  }

  none
}

// Pins a stand-in for each job on each machine that it fits, so that a plan neither empties that
// machine nor takes the job's place. A machine that can't hold all of those jobs is left out.
pub fn with_room_kept(sites: [Site], jobs: [SharedJob]) -> List<Site> {
  residents = sites.flat_map(site => site.room.jobs())
  stand_ins = jobs.map(job => stand_in(job, residents))
  sites.filter(site => crowded_out(site.room, jobs) is none).filter_map(site => {
    var room = copy site.room
    for at, job in jobs {
      if not site.room.fits(job) { continue }

      // A plan can't list one name twice. No real job's has a tab.
      renamed = Frozen.of(Job { ..stand_ins[at], name: "{job.name}\t{site.id}" })
      if not room.add(Slot { job: renamed, is_reserved: false }) { return none }
    }

    Site { ..site, room }
  })
}

// Under any name, this keeps away the jobs that object to this one by name.
fn stand_in(job: Job, residents: [SharedJob]) -> Job {
  rivals = residents.filter(other => other.apart_from.has(job.name))
  Job { ..job, is_pinned: true, apart_from: job.apart_from + rivals.map(other => other.name) }
}
