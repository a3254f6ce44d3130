// Checks each reason that the report gives, sentence by sentence, against the real machines.
import ./jobs { SharedJob }
import ./machine { MachineId }
import ./model { can_all_move, may_run_together }
import ./rooms { Room }
import ./simulation { Simulation }
import ./witness { Witness, is_over }

// Whether this is a true account of why the machine is still rented.
pub fn is_why_kept(world: Simulation, seen: Witness, id: MachineId, remark: Str) -> Bool {
  running = seen.running[id]
  runs = if running.is_empty() { "no job" } else { running.map(job => "{job.name}").join(", ") }
  if seen.starting.has(id) { return remark == "it's starting up" }
  if is_cut_off(world, id) { return remark == "it can't be reached, and runs {runs}" }
  if is_draining(world, id) or has_room_reserved(world, seen, id) {
    return remark == "its drain is unfinished, and it runs {runs}"
  }

  others = seen.rented.filter(other => other != id)
  open = others
    .filter(other => not seen.starting.has(other))
    .filter(other => not is_cut_off(world, other) and not is_draining(world, other))
    .map(other => room_of(world, other))
  (subject, some(rest)) = remark.cut(' ') else return false
  if can_all_move(running, open) {
    if world.scenario.machines[id].price == 0 {
      return remark == "it costs nothing, and runs {runs}"
    }

    if rest == "is waiting, and would fit here" {
      job = seen.never_ran(world).first_where(job => job.name == subject) else return false
      return not is_over(job, world.now) and may_run_together(room_of(world, id), running + [job])
    }

    return remark == "it could be emptied, but isn't being drained, and it runs {runs}"
  }

  job = running.first_where(job => job.name == subject) else return false
  if rest == "is pinned" { return job.is_pinned }
  if rest.strip_prefix("can't move: ") is some(refusals) {
    return not can_all_move([job], open) and are_refusals(world, seen, others, job, refusals)
  }

  names = rest.strip_prefix("fits elsewhere, but not along with ") else return false
  ahead = running.filter(other => names.split_text(", ").has(other.name))
  ahead.size == names.split_text(", ").size
    and not ahead.has(job)
    and can_all_move([job], open)
    and can_all_move(ahead, open)
    and not can_all_move(ahead + [job], open)
}

// Whether this is a true account of why the job never ran. Reserved room is no excuse, since a new
// job may take it.
pub fn is_why_never_ran(world: Simulation, seen: Witness, job: SharedJob, remark: Str) -> Bool {
  if is_over(job, world.now) {
    return remark == "it was still waiting when its time ran out"
  }

  has_place = seen.rented.any(
    id => not seen.starting.has(id)
      and not is_cut_off(world, id)
      and not is_draining(world, id)
      and may_run_together(room_of(world, id), seen.running[id] + [job])
  )

  if has_place {
    return remark == "it would fit, but hasn't reached a machine"
  }

  for id in seen.rented {
    if seen.starting.has(id) and may_run_together(room_of(world, id), [job]) {
      return remark == "it would fit on m{id}, which is starting up"
    }
  }

  are_refusals(world, seen, seen.rented, job, remark)
}

// Every refusal that's spelled out is true, and with the "more like it" they cover every machine.
fn are_refusals(
  world: Simulation,
  seen: Witness,
  machines: [MachineId],
  job: SharedJob,
  text: Str,
) -> Bool {
  if machines.is_empty() { return text == "no machine is left for it" }

  var count = 0
  for clause in text.split_text("; ") {
    (said, more) = clause.cut_text(" (and ")
    (name, some(refusal)) = said.cut(' ') else return false
    id = machines.first_where(id => name == "m{id}") else return false
    alike_count = (more else "0").trim_suffix(" more like it)").to_int() else return false
    if not is_refusal(world, seen, id, job, refusal) { return false }
    count += 1 + alike_count
  }

  count == machines.size
}

fn is_refusal(
  world: Simulation,
  seen: Witness,
  id: MachineId,
  job: SharedJob,
  refusal: Str,
) -> Bool {
  room = room_of(world, id)
  running = seen.running[id]
  if refusal.strip_prefix("lacks the label ") is some(label) {
    return job.needs.has(label) and not room.labels.has(label)
  }

  if refusal.strip_prefix("runs ")?.strip_suffix(", and they must stay apart") is some(name) {
    rival = running.first_where(other => other.name == name) else return false
    return not may_run_together(Room.new(999, 999, ["ssd"]), [job, rival])
  }

  match refusal {
    "is starting up" => seen.starting.has(id)
    "can't be reached" => is_cut_off(world, id)
    "is being drained" => is_draining(world, id)
    "still has a copy of it" => running.any(other => other.name == job.name)
    "has too little room" => (running + [job]).sum(each => each.cpu) > room.cpu
      or (running + [job]).sum(each => each.memory) > room.memory
    "has a reservation in the way" =>
      may_run_together(room, running + [job]) and not may_run_together(room, room.jobs() + [job])
    else => false
  }
}

fn room_of(world: Simulation, id: MachineId) -> Room { world.machines[id].status.room }

fn is_cut_off(world: Simulation, id: MachineId) -> Bool {
  world.scenario.outages.any(
    outage => outage.machine == id and outage.from <= world.now < (outage.until else 1000h)
  )
}

// It's closed, or its last drain hasn't backed out, or has but may have left a job running twice.
fn is_draining(world: Simulation, id: MachineId) -> Bool {
  begun = world.log.count(entry => entry.event is :drain_began(plan) and plan.source == id)
  backed_out = world.log.count(entry => entry.event is :backed_out(source, _) and source == id)
  released = world.log.count(entry => entry.event == :released(id))
  world.machines[id].status.is_closed
    or begun > backed_out + released
    or world.autoscaler.drains.any(each => each.source == id and each.stage is :unsure(_))
}

// A machine that can be reached is still holding a place for one of this machine's jobs.
fn has_room_reserved(world: Simulation, seen: Witness, id: MachineId) -> Bool {
  seen.rented.any(
    other => not is_cut_off(world, other)
      and room_of(world, other).slots
        .any(slot => slot.is_reserved and seen.running[id].has(slot.job))
  )
}
