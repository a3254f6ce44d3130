import random
import ./model { may_run_together }
import ./planner { plan }
import ./samples { job, job_names, random_job, random_rooms, room }

fn sites_of(rooms: [Room]) -> List<Site> {
  List.filled_by(rooms.size, id => Site { id, price: 1, room: rooms[id] })
}

test "a machine may be filled, so long as the jobs that fit on it still do, all at once" {
  sites = sites_of([room(1, [job("a", 1)]), room(each(2..=6), labels: ["ssd"])])
  kept = with_room_kept(sites, [job("b", 2, needs: ["ssd"]), job("c", 2, needs: ["ssd"])])
  expect plan(kept).map(each => each.source) == if sites[1].room.cpu >= 5 { [0] } else { [] }
}

test "no plan takes a place from a job that it keeps room for, or is backed out for it" (
  seed: u32,
) {
  for round in 0..20 {
    var rng = random.stream(seed, round)
    var rooms = random_rooms(edit rng, rng.between(2, 5))
    _ = rooms[0].add(Slot { job: job("rival", 1, apart_from: ["new0"]), is_reserved: false })
    known = job_names(rooms) + ["new0", "new1"]
    jobs = List.filled_by(rng.between(1, 2), at => random_job(edit rng, "new{at}", known))
    if rng.chance(0.2) { _ = rooms[1].add(Slot { job: jobs[0], is_reserved: false }) }

    evacuations = plan(with_room_kept(sites_of(rooms), jobs))
    for id, space in rooms {
      fitting = jobs.filter(each => may_run_together(space, space.jobs() + [each]))
      if evacuations.any(each => each.source == id) { expect fitting == [] }

      incoming = evacuations.flat_map(each => each.moves).filter(move => move.to == id)
      if incoming.is_empty() { continue }
      moving = incoming.map(move => move.job)
      homeless = fitting.filter(each => not moving.has(each))  // A first try may be running.
      expect may_run_together(space, space.jobs() + moving + homeless)

      var reserved = copy space
      for move in incoming {
        expect reserved.add(Slot { job: move.job, is_reserved: true })
      }

      expect crowded_out(reserved, jobs) is none
    }
  }
}
