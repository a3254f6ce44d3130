// Short ways for tests to make jobs and rooms.
import ./jobs { Amount, Job, SharedJob }
import ./rooms { Room, Slot }

pub fn job(
  name: Str,
  cpu: Amount,
  memory: Amount = 1,
  take needs: List<Text> = [],
  take group: Text? = none,
  take apart_from: List<Text> = [],
  is_pinned: Bool = false,
  ends: Duration? = none,
) -> SharedJob {
  Frozen.of(Job { name, cpu, memory, needs, group, apart_from, is_pinned, ends })
}

// A room with 100 of memory, in which these jobs are running.
pub fn room(cpu: Amount, take running: List<SharedJob> = [], take labels: List<Text> = []) -> Room {
  var made = Room.new(cpu, 100, labels)
  for resident in running {
    if not made.add(Slot { job: resident, is_reserved: false }) { panic("a sample must fit") }
  }

  made
}

// The names of a room's jobs, with a ? after each that's only reserved.
pub fn contents(shown: Room) -> Text {
  shown.slots
    .map(slot => if slot.is_reserved { "{slot.job.name}?" } else { "{slot.job.name}" })
    .join(" ")
}
