// Short ways for tests to make jobs, rooms and faults.
import random
import ./jobs { Amount, Job, SharedJob }
import ./network { Delay, Faults, Percent }
import ./rooms { Room, Slot }
import ./scenario { Arrival }

pub fn job(
  name: Str,
  cpu: Amount,
  memory: Amount = 1,
  take needs: List<Text> = [],
  take group: Text? = none,
  take apart_from: List<Text> = [],
  is_pinned: Bool = false,
  ends: Duration? = none,
) -> SharedJob {
  Frozen.of(Job { name, cpu, memory, needs, group, apart_from, is_pinned, ends })
}

// A room with 100 of memory, in which these jobs are running.
pub fn room(cpu: Amount, take running: List<SharedJob> = [], take labels: List<Text> = []) -> Room {
  var made = Room.new(cpu, 100, labels)
  for resident in running {
    if not made.add(Slot { job: resident, is_reserved: false }) { panic("a sample must fit") }
  }

  made
}

// A room that can't be emptied, since it runs a pinned job of this name.
pub fn anchored(
  cpu: Amount,
  name: Str = "anchor",
  take labels: List<Text> = [],
  anchor_cpu: Amount = 1,
) -> Room {
  room(cpu, [job(name, anchor_cpu, is_pinned: true)], labels)
}

// The names of a room's jobs, with a ? after each that's only reserved.
pub fn contents(shown: Room) -> Text {
  shown.slots
    .map(slot => if slot.is_reserved { "{slot.job.name}?" } else { "{slot.job.name}" })
    .join(" ")
}

// A small job, with few enough labels and groups that its restrictions often matter. It may object
// to one of the jobs in `known`, and may end within 90 s of when it begins.
pub fn random_job(
  edit rng: random.Rng,
  name: Str,
  known: [Text] = [],
  begins: Duration = 0s,
) -> SharedJob {
  var apart_from = List<Text>()
  if rng.chance(0.25) { apart_from.push("group{rng.below(2)}") }
  if rng.chance(0.3) and rng.choice(known) is some(other) { apart_from.push(other) }

  job(
    name,
    rng.between(0, 4),
    memory: 20 * rng.between(0, 2),
    needs: if rng.chance(0.15) { ["ssd"] } else { [] },
    group: if rng.chance(0.4) { "group{rng.below(2)}" } else { none },
    apart_from: apart_from,
    is_pinned: rng.chance(0.05),
    ends: if rng.chance(0.3) { begins + 1ms + random_time(edit rng, 90s) } else { none },
  )
}

// A time below the limit. Short ones are common, since on a quick network a drain is soon over.
pub fn random_time(edit rng: random.Rng, limit: Duration) -> Duration {
  1ms * rng.below(if rng.chance(0.5) { limit.ms() } else { limit.ms() / 10 })
}

// Rooms in each of which up to three random jobs are running, with names such as "m0-2".
pub fn random_rooms(edit rng: random.Rng, count: Size) -> List<Room> {
  var made = List<Room>()
  for at in 0..count {
    var next = room(rng.between(4, 10), labels: if rng.chance(0.6) { ["ssd"] } else { [] })
    for number in 0..rng.between(0, 3) {
      resident = random_job(edit rng, "m{at}-{number}", job_names(made))
      _ = next.add(Slot { job: resident, is_reserved: false })
    }

    made.push(next)
  }

  made
}

pub const calm = Faults { seed: 1, loss: 0, duplicates: 0, max_delay: 1ms }

pub fn stormy(seed: Int) -> Faults { Faults { seed, loss: 25, duplicates: 25, max_delay: 3s } }

// From a perfect network to one that loses everything, or is slower than the autoscaler's patience.
pub fn random_faults(edit rng: random.Rng) -> Faults {
  percents: List<Percent> = [0, 0, 10, 25, 25, 50, 80, 100]
  delays: List<Delay> = [1ms, 200ms, 1s, 3s, 10s, 90s]
  Faults {
    seed: rng.below(1_000_000),
    loss: percents[rng.below(percents.size)],
    duplicates: percents[rng.below(percents.size)],
    max_delay: delays[rng.below(delays.size)],
  }
}

pub fn job_names(rooms: [Room]) -> List<Text> {
  rooms.flat_map(each => each.slots.map(slot => "{slot.job.name}"))
}

// Lists the jobs that are running, and then those that arrive.
pub fn job_positions(rooms: [Room], arrivals: [Arrival]) -> Map<Text, Int> {
  names = job_names(rooms) + arrivals.map(arrival => "{arrival.job.name}")
  Map.of_pairs(List.filled_by(names.size, at => (names[at], at)))
}
