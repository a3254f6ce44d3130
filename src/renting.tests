import random
import ./openings { Sieve }
import ./rooms { Room }
import ./samples { job, random_job, random_rooms, room }

fn opening(machine: MachineId, take space: Room, ready_at: Duration = 1m) -> Opening {
  Opening { machine, room: space, ready_at }
}

fn prospect(
  machine: MachineId,
  price: Price,
  take space: Room,
  ready_at: Duration = 1m,
) -> Prospect {
  Prospect { opening: opening(machine, space, ready_at), price }
}

fn choices(take pool: Pool, jobs: [SharedJob]) -> List<Choice> {
  jobs.map(each => pool.choose(each))
}

test "a job rents the cheapest machine that it fits, and the first listed on a tie" {
  released: List<Prospect> = [
    prospect(0, 8, room(8)),
    prospect(2, 2, room(4)),
    prospect(1, 2, room(4)),
    prospect(3, 1, room(1)),
  ]

  expect choices(Pool { coming: [], released }, List.filled_by(6, at => job("j{at}", 3)))
    == [:rents(1), :rents(2), :rents(0), :counts_on(0), :waits, :waits]
}

test "a job counts on a machine that's coming, if there's room beside the jobs ahead" {
  pool = Pool { coming: [opening(0, room(5))], released: [prospect(1, 1, room(4))] }
  expect choices(pool, [job("a", 3), job("huge", 99), job("b", 3), job("c", 2)])
    == [:counts_on(0), :waits, :rents(1), :counts_on(0)]
  expect choices(pool, [job("a", 1, apart_from: ["b"]), job("b", 1), job("c", 1, needs: ["gpu"])])
    == [:counts_on(0), :rents(1), :waits]
}

test "a job neither rents nor counts on a machine that wouldn't be ready before it ends" {
  pool = Pool {
    coming: [opening(0, room(4), 30m)],
    released: [prospect(1, 1, room(4), 20m), prospect(2, 5, room(4), 10m)],
  }

  expect choices(pool, [job("a", 1, ends: 10m), job("b", 1, ends: 20m), job("c", 1, ends: 31m)])
    == [:waits, :rents(2), :counts_on(0)]
}

test "a job is left out just when it would have had to wait, whatever was sifted before" (
  seed: u32,
) {
  var rng = random.new(seed)
  spaces = random_rooms(edit rng, 4)
  jobs = List.filled_by(8, at => random_job(edit rng, "j{at}"))
  var sieve = Sieve()
  for _ in 0..10 {
    openings = List.filled_by(
      rng.below(4),
      id => opening(id, spaces[rng.below(spaces.size)], 30s * rng.below(3)),
    )
    waiting = jobs.filter(_ => rng.chance(0.8))
    pool = Pool { coming: openings, released: [] }
    expect sieve.sift(waiting, openings)
      == waiting.filter(each => choices(pool, [each]) != [:waits])
  }
}
