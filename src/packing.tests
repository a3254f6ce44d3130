import random
import ./model { can_all_move, may_run_together }
import ./samples { contents, job, job_names, random_job, random_rooms, room }

test "the search takes back a choice that leaves no room for the rest" {
  var hosts: List<Room> = [room(7), room(6)]
  expect pack(edit hosts, [0, 1], [job("a", 4), job("b", 3), job("c", 3), job("d", 3)]) is none
  expect hosts.map(contents) == ["a? b?", "c? d?"]

  hosts = [room(6), room(4)]
  expect pack(edit hosts, [0, 1], [job("a", 4), job("b", 3), job("c", 3)]) is none
  expect hosts.map(contents) == ["b? c?", "a?"]
}

test "jobs of one size aren't taken for twins if they fit in different rooms" {
  var hosts: List<Room> = [
    room(2, labels: ["x", "y"]),
    room(2, labels: ["x"]),
    room(2, labels: ["y", "z"]),
  ]
  jobs = [job("x", 2, needs: ["x"]), job("y", 2, needs: ["y"]), job("z", 2, needs: ["z"])]
  expect pack(edit hosts, [0, 1, 2], jobs) is none
  expect hosts.map(contents) == ["y?", "x?", "z?"]
}

test "an obstacle names its job" {
  var hosts: List<Room> = [room(4)]
  (small, big, fixed) = (job("small", 2), job("big", 3), job("fixed", 1, is_pinned: true))
  expect pack(edit hosts, [0], [small, fixed]) == Obstacle { job: fixed, cause: :pinned }
  expect pack(edit hosts, [], [small]) == Obstacle { job: small, cause: :fits_nowhere }
  expect pack(edit hosts, [0], [small, big]) == Obstacle { job: small, cause: :crowded_out([big]) }
}

test "a hopeless search ends, and says whether it tried everything" {
  var hosts = List.filled(9, room(30))
  before = hosts
  all = List.filled_by(9, at => at)
  alike = List.filled_by(10, at => job("job{at}", 20))
  expect pack(edit hosts, all, alike)?.cause is some(:crowded_out(_))

  unlike = List.filled_by(10, at => job("job{at}", 20 + at))
  expect pack(edit hosts, all, unlike)?.cause is some(:gave_up(_))
  expect hosts == before
}

test "the search agrees with trying every way" (seed: u32) {
  for round in 0..20 {
    var rng = random.stream(seed, round)
    before = random_rooms(edit rng, 3)
    known = job_names(before) + ["job0", "job1", "job2"]
    moving = List.filled_by(rng.between(0, 5), at => random_job(edit rng, "job{at}", known))
    var hosts = copy before
    obstacle = pack(edit hosts, [2, 0, 1], moving) else {
      expect hosts.all(host => may_run_together(host, host.slots.map(slot => slot.job)))
      reserved = hosts.flat_map(host => host.slots.filter(slot => slot.is_reserved))
      expect reserved.map(slot => slot.job).sorted_by(each => each.name[..]) == moving
      expect can_all_move(moving, before)
      continue
    }

    expect hosts == before and not can_all_move(moving, before) and moving.has(obstacle.job)
    match obstacle.cause {
      :pinned => expect obstacle.job.is_pinned
      :fits_nowhere => expect not can_all_move([obstacle.job], before)
      :crowded_out(ahead) => {
        expect can_all_move(ahead, before) and can_all_move([obstacle.job], before)
        expect not can_all_move(ahead + [obstacle.job], before)
      }
      :gave_up(_) => panic("a search this small is finished")
    }
  }
}
