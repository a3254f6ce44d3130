import random
import ./model { can_all_move, may_run_together }
import ./samples { anchored, job, random_rooms, room }

// Plans for these prices and rooms, and writes each drain as "source: job>destination ...".
fn planned(machines: [(Price, Room)]) -> List<Text> {
  sites =
    List.filled_by(machines.size, id => Site { id, price: machines[id].0, room: machines[id].1 })
  plan(sites)
    .map(each => "{each.source}:" + each.moves.map(move => " {move.job.name}>{move.to}").join(""))
}

test "of two machines that need the same spare room, only the dearer is emptied" {
  expect planned([
    (1, room(4, [job("a", 4)])),
    (2, room(4, [job("b", 4)])),
    (1, anchored(5, anchor_cpu: 0)),
  ]) == ["1: b>2"]
}

test "two cheaper machines are emptied if that saves more than one dear one" {
  expect planned([
    (10, room(8, [job("big", 8)])),
    (6, room(4, [job("a", 4)])),
    (6, room(4, [job("b", 4)])),
    (1, anchored(8, anchor_cpu: 0)),
  ]) == ["1: a>3", "2: b>3"]
}

test "an earlier move makes way, so that two machines can be emptied together" {
  expect planned([
    (5, room(4, [job("any", 4)])),
    (4, room(4, [job("picky", 4, needs: ["ssd"])], ["ssd"])),
    (1, anchored(4, "other", ["ssd"], anchor_cpu: 0)),
    (2, anchored(5, anchor_cpu: 0)),
  ]) == ["0: any>3", "1: picky>2"]
}

test "an empty machine goes, unless it's free or a dearer one's jobs can use it" {
  expect planned([]) == [] and planned([(1, room(4))]) == ["0:"] and planned([(0, room(4))]) == []
  expect planned([(1, room(4)), (2, room(4, [job("a", 1)]))]) == ["1: a>0"]
}

test "a cluster can't be planned for if it lists a machine or a job twice" {
  first = Site { id: 0, price: 1, room: room(4, [job("a", 1)]) }
  second = Site { id: 1, price: 1, room: room(4, [job("b", 1)]) }
  expect has_no_repeats([]) and has_no_repeats([first, second])
  expect not has_no_repeats([first, Site { ..second, id: 0 }])
  expect not has_no_repeats([first, Site { ..first, id: 1 }])
}

test "a plan's moves all fit at once, and no other machine could go too" (seed: u32) {
  for round in 0..10 {
    var rng = random.stream(seed, round)
    hosts = random_rooms(edit rng, rng.between(2, 5))

    // Once machines have been released, the numbers of the rest aren't their positions.
    sites = List.filled_by(hosts.size, at => Site {
      id: 2 * at,
      price: Dollars.units(rng.between(0, 5)),
      room: hosts[at],
    })

    evacuations = plan(sites)
    moves = evacuations.flat_map(each => each.moves)
    kept = sites.filter(site => evacuations.all(each => each.source != site.id))
    expect kept.size + evacuations.size == sites.size
    expect evacuations.all(
      each => each.moves.map(move => move.job) == sites[each.source / 2].room.jobs()
    )
    expect moves.all(move => not move.job.is_pinned and kept.any(site => site.id == move.to))
    for site in kept {
      incoming = moves.filter(move => move.to == site.id).map(move => move.job)
      expect may_run_together(site.room, site.room.jobs() + incoming)

      others = kept.filter(other => other.id != site.id).map(other => other.room)
      expect site.price == 0
        or not can_all_move(site.room.jobs() + moves.map(move => move.job), others)
    }
  }
}
