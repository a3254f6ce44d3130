// A quick way to tell that a job gets along with all the jobs on a machine. There may be hundreds,
// and a plan asks millions of times, so this scans short hashes of their names in place of the
// jobs.
import fnv
import ./jobs { Job, objects_to }
import ./rooms { Slot }

// Two names may have the same tag, so only a miss settles anything.
type Tag = u16

fn tag(name: Str) -> Tag {
  hash = fnv.hash_32(name)
  u16.wrap(hash ^ (hash >> 16))
}

pub type Roster {
  known_as: List<Tag> = [],  // Each job's name and group.
  avoided: List<Tag> = [],   // The names that each job stays apart from.
}

spec fn known_as(job: Job) -> [Tag] {
  if job.group is some(group) { [tag(job.name), tag(group)] } else { [tag(job.name)] }
}

spec fn avoided_by(job: Job) -> [Tag] { job.apart_from.map(name => tag(name)) }

pub spec fn is_roster_of(roster: Roster, slots: [Slot]) -> Bool {
  roster.known_as == slots.flat_map(slot => known_as(slot.job))
    and roster.avoided == slots.flat_map(slot => avoided_by(slot.job))
}

pub fn Roster.new(slots: [Slot]) -> Roster {
  claim is_roster_of(result, slots)

  var made = Roster {}
  for slot in slots { made.push(slot.job) }

  made
}

pub fn Roster.push(edit self, job: Job) {
  claim @known_as == old @known_as + known_as(job) and @avoided == old @avoided + avoided_by(job)

  @known_as.push(tag(job.name))
  if job.group is some(group) { @known_as.push(tag(group)) }
  for name in job.apart_from { @avoided.push(tag(name)) }
}

// Takes off the job that was pushed last.
pub fn Roster.pop(edit self, job: Job) {
  @known_as.truncate(@known_as.size - if job.group is none { 1 } else { 2 })
  @avoided.truncate(@avoided.size - job.apart_from.size)
}

// If this is false, no job here has this one's name, or has to stay apart from it.
pub fn Roster.may_clash_with(self, job: Job) -> Bool {
  name = tag(job.name)
  has_tag(@known_as, name)
    or job.apart_from.any(other => has_tag(@known_as, tag(other)))
    or (not @avoided.is_empty()
      and (has_tag(@avoided, name) or (job.group is some(group) and has_tag(@avoided, tag(group)))))
}

simd fn has_tag(tags: [Tag], wanted: Tag) -> Bool { tags.has(wanted) }
