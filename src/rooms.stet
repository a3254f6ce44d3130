// The space on one machine, and what it's promised to. Machines keep their real space in a Room,
// and the autoscaler plans on copies, so neither can overbook it or break a placement restriction.
import ./jobs { Amount, Job, SharedJob, objects_to }
import ./roster { Roster, is_roster_of }

// Looking at this many jobs is as quick as asking the roster.
const max_scanned_slots = 12

// A reserved slot takes up room, and keeps other jobs away, just as a running one does.
pub data Slot { job: SharedJob, is_reserved: Bool }

pub type Misfit = lacks_label(Text) | no_room | clashes_with(Text) | already_there

pub type Room {
  pub readonly cpu: Amount,
  pub readonly memory: Amount,
  pub readonly labels: List<Text>,
  pub readonly slots: List<Slot> = [],
  pub readonly free_cpu: Amount,
  pub readonly free_memory: Amount,
  roster: Frozen<Roster> = Frozen.of(Roster([])),  // Every reply carries a copy.
}
  claim is_roster_of(@roster, @slots)

  // No capacity is counted twice: running jobs, reservations and free space add up to the machine.
  claim @slots.sum(slot => slot.job.cpu) + @free_cpu == @cpu
  claim @slots.sum(slot => slot.job.memory) + @free_memory == @memory

  // Every job has the labels that it needs.
  claim every slot in @slots {
    every label in slot.job.needs { @labels.has(label) }
  }

  // No job is here twice, or beside one that it objects to.
  claim every i, slot in @slots {
    every j, other in @slots {
      i == j or (slot.job.name != other.job.name and not objects_to(slot.job, other.job))
    }
  }

pub fn Room.new(cpu: Amount, memory: Amount, take labels: List<Text>) -> Room {
  Room { cpu, memory, labels, free_cpu: cpu, free_memory: memory }
}

// The same machine with nothing on it.
pub fn Room.emptied(self) -> Room { Room.new(@cpu, @memory, @labels) }

pub spec fn has_place_for(room: Room, job: Job) -> Bool { has_place_beside(room, room.slots, job) }

// Whether the job could run on this machine if it held just these slots.
pub spec fn has_place_beside(room: Room, slots: [Slot], job: Job) -> Bool {
  slots.sum(slot => slot.job.cpu) + job.cpu <= room.cpu
    and slots.sum(slot => slot.job.memory) + job.memory <= room.memory
    and (every label in job.needs { room.labels.has(label) })
    and every slot in slots {
      slot.job.name != job.name and not objects_to(job, slot.job) and not objects_to(slot.job, job)
    }
}

pub fn Room.fits(self, job: Job) -> Bool {
  claim result == has_place_for(self, job)

  @has_space_for(job)
    and job.needs.all(label => @labels.has(label))
    and ((@slots.size > max_scanned_slots and not @roster.may_clash_with(job))
      or @slots.all(slot => slot.job.name != job.name and not slot.job.clashes_with(job)))
}

// Most machines that a job is tried on fail this, so a hot loop saves a call by asking it first.
pub fn Room.has_space_for(self, job: Job) -> Bool {
  job.cpu <= @free_cpu and job.memory <= @free_memory
}

// Says why a job doesn't fit. Of several reasons, it gives the one that's least likely to pass.
pub fn Room.misfit(self, job: Job) -> Misfit? {
  claim (result is none) == has_place_for(self, job)

  if job.needs.first_where(label => not @labels.has(label)) is some(label) {
    return :lacks_label(label)
  }

  if @slots.any(slot => slot.job.name == job.name) { return :already_there }
  if @slots.first_where(slot => slot.job.clashes_with(job)) is some(slot) {
    return :clashes_with(slot.job.name)
  }

  if job.cpu > @free_cpu or job.memory > @free_memory { :no_room } else { none }
}

pub spec fn is_same_machine(a: Room, b: Room) -> Bool {
  a.cpu == b.cpu and a.memory == b.memory and a.labels == b.labels
}

// Returns false, and changes nothing, if the job doesn't fit.
pub fn Room.add(edit self, take slot: Slot) -> Bool {
  claim result == has_place_for(old self, (old slot).job)
  claim @slots == if result { old @slots + [old slot] } else { old @slots }
  claim is_same_machine(self, old self)

  if not @fits(slot.job) { return false }
  @free_cpu -= slot.job.cpu
  @free_memory -= slot.job.memory
  @roster.edit_value(roster => roster.push(slot.job))
  @slots.push(slot)
  true
}

pub fn Room.remove(edit self, at: Int) {
  require 0 <= at < @slots.size
  claim @slots == (old @slots).without(at)
  claim is_same_machine(self, old self)

  @free_cpu += @slots[at].job.cpu
  @free_memory += @slots[at].job.memory
  removed = @slots.remove(at)

  // A search only takes back its latest choice.
  if at == @slots.size {
    @roster.edit_value(roster => roster.pop(removed.job))
  } else {
    @roster = Frozen.of(Roster(@slots))
  }
}

// Turns a reservation into a running job.
pub fn Room.start(edit self, at: Int) {
  require 0 <= at < @slots.size
  claim @slots
    == (old @slots).with_item_at(at, Slot { job: (old @slots)[at].job, is_reserved: false })
  claim is_same_machine(self, old self)

  @slots[at].is_reserved = false
}

// The jobs that are running here, or have a reservation.
pub fn Room.jobs(self) -> List<SharedJob> { @slots.map(slot => slot.job) }

pub fn Room.has_reservations(self) -> Bool { @slots.any(slot => slot.is_reserved) }

pub fn Room.find_running(self, name: Str) -> Int? {
  @slots.find_where(slot => not slot.is_reserved and slot.job.name == name)
}

pub fn Room.find_reserved(self, name: Str) -> Int? {
  @slots.find_where(slot => slot.is_reserved and slot.job.name == name)
}

// The room as a new job sees it.
pub fn Room.without_reservations(self) -> Room {
  claim result.slots == @slots.filter(slot => not slot.is_reserved)
  claim every slot in result.slots { not slot.is_reserved and @slots.has(slot) }
  claim every slot in @slots { slot.is_reserved or result.slots.has(slot) }
  claim is_same_machine(result, self)

  var bare = self
  for at in reverse 0..@slots.size {
    invariant at <= bare.slots.size and bare.slots[..at] == @slots[..at]
    invariant bare.slots[at..] == @slots[at..].filter(slot => not slot.is_reserved)

    if @slots[at].is_reserved { bare.remove(at) }
  }

  bare
}

// Only the running jobs can be in a new job's way.
pub spec fn has_place_for_new(room: Room, job: Job) -> Bool {
  has_place_beside(room, room.slots.filter(slot => not slot.is_reserved), job)
}

// The new job is running, nothing else has come, and reservations went only if there was no room.
pub spec fn is_placed(before: Room, after: Room, job: SharedJob) -> Bool {
  placed = Slot { job, is_reserved: false }
  after.slots.has(placed)
    and (every slot in after.slots { slot == placed or before.slots.has(slot) })
    and if has_place_for(before, job) { after.slots == before.slots + [placed] }
}

// Starts a new job. It takes the room of reservations if it has to, but never of a running job.
pub fn Room.place(edit self, job: SharedJob) -> Bool {
  claim result == has_place_for_new(old self, job)
  claim if result { is_placed(old self, self, job) } else { self == old self }
  claim every slot in old @slots { slot.is_reserved or @slots.has(slot) }
  claim is_same_machine(self, old self)

  if @add(Slot { job, is_reserved: false }) { return true }

  var rebuilt = @without_reservations()
  if not rebuilt.add(Slot { job, is_reserved: false }) { return false }
  for slot in @slots {
    if slot.is_reserved { _ = rebuilt.add(slot) }
  }

  self = rebuilt
  true
}

// Removes the running jobs whose time is up.
pub fn Room.retire(edit self, now: Duration) {
  claim @slots == (old @slots).filter(slot => slot.is_reserved or not slot.job.has_ended(now))
  claim is_same_machine(self, old self)

  spec before = self
  for at in reverse 0..@slots.size {
    invariant at <= @slots.size and @slots[..at] == before.slots[..at]
    invariant @slots[at..]
      == before.slots[at..].filter(slot => slot.is_reserved or not slot.job.has_ended(now))

    if not @slots[at].is_reserved and @slots[at].job.has_ended(now) { @remove(at) }
  }
}
