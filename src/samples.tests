// Short ways for tests to make jobs and rooms.
import random
import ./jobs { Amount, Job, SharedJob }
import ./rooms { Room, Slot }

pub fn job(
  name: Str,
  cpu: Amount,
  memory: Amount = 1,
  take needs: List<Text> = [],
  take group: Text? = none,
  take apart_from: List<Text> = [],
  is_pinned: Bool = false,
  ends: Duration? = none,
) -> SharedJob {
  Frozen.of(Job { name, cpu, memory, needs, group, apart_from, is_pinned, ends })
}

// A room with 100 of memory, in which these jobs are running.
pub fn room(cpu: Amount, take running: List<SharedJob> = [], take labels: List<Text> = []) -> Room {
  var made = Room.new(cpu, 100, labels)
  for resident in running {
    if not made.add(Slot { job: resident, is_reserved: false }) { panic("a sample must fit") }
  }

  made
}

// The names of a room's jobs, with a ? after each that's only reserved.
pub fn contents(shown: Room) -> Text {
  shown.slots
    .map(slot => if slot.is_reserved { "{slot.job.name}?" } else { "{slot.job.name}" })
    .join(" ")
}

// A small job, with few enough labels and groups that its restrictions often matter.
pub fn random_job(edit rng: random.Rng, name: Str) -> SharedJob {
  job(
    name,
    rng.between(0, 4),
    memory: 20 * rng.between(0, 2),
    needs: if rng.chance(0.15) { ["ssd"] } else { [] },
    group: if rng.chance(0.4) { "group{rng.below(2)}" } else { none },
    apart_from: if rng.chance(0.25) { ["group{rng.below(2)}"] } else { [] },
    is_pinned: rng.chance(0.05),
  )
}

// A room in which up to three random jobs are running. Their names begin with the prefix.
pub fn random_room(edit rng: random.Rng, prefix: Str) -> Room {
  var made = room(rng.between(4, 10), labels: if rng.chance(0.6) { ["ssd"] } else { [] })
  for number in 0..rng.between(0, 3) {
    _ = made.add(Slot { job: random_job(edit rng, "{prefix}-{number}"), is_reserved: false })
  }

  made
}
