// Why a plan keeps its claims. Every job that moves has a reservation in one of the draft's rooms,
// no two jobs have the same one, and a Room can't be overbooked or break a restriction.
part of planner

spec fn is_listed_once(sites: [Site]) -> Bool {
  every i, site in sites {
    every j, other in sites {
      i == j
        or (site.id != other.id and every slot in site.room.slots {
          every another in other.room.slots { slot.job.name != another.job.name }
        })
    }
  }
}

spec fn is_in_cluster(sites: [Site], job: SharedJob) -> Bool {
  any site in sites {
    any slot in site.room.slots { slot.job == job }
  }
}

// Each room is its machine's, with some of the cluster's jobs added.
spec fn are_rooms_of(sites: [Site], rooms: [Room]) -> Bool {
  rooms.size == sites.size and every at, room in rooms {
    is_same_machine(room, sites[at].room)
      and sites[at].room.slots.is_prefix_of(room.slots)
      and every slot in room.slots { is_in_cluster(sites, slot.job) }
  }
}

// Every job of the emptied machines may move, and has a reservation on a machine that's kept.
spec fn are_rehoused(sites: [Site], rooms: [Room], kept: [Int], emptied: [Int]) -> Bool {
  every at in emptied {
    0 <= at < sites.size and every slot in sites[at].room.slots {
      not slot.job.is_pinned and is_reserved_in(rooms, kept, slot.job)
    }
  }
}

spec fn is_sound(made: Draft, sites: [Site]) -> Bool {
  made.untouched == sites.map(site => site.room)
    and are_rooms_of(sites, made.rooms)
    and are_rehoused(sites, made.rooms, made.kept, made.emptied)
    and made.emptied.all_distinct(at => at)
    and every at in made.emptied {
      0 <= at < sites.size and sites[at].price > 0 and not made.kept.has(at)
    }
}

// What a successful `pack` leaves.
spec fn is_packed(before: [Room], after: [Room], destinations: [Int], jobs: [SharedJob]) -> Bool {
  after.size == before.size
    and (every at, room in after { only_reserves(before[at], room, jobs) })
    and every job in jobs {
      not job.is_pinned and is_reserved_in(after, destinations, job)
    }
}

proof fn packing_keeps_rooms(
  sites: [Site],
  before: [Room],
  after: [Room],
  others: [Int],
  jobs: [SharedJob],
) {
  require are_rooms_of(sites, before), is_packed(before, after, others, jobs)
  require every job in jobs { is_in_cluster(sites, job) }
  claim are_rooms_of(sites, after)
}

proof fn packed_beside(
  sites: [Site],
  made: Draft,
  at: Int,
  rooms: [Room],
  others: [Int],
  leaving: [SharedJob],
) {
  require are_rooms_of(sites, made.rooms), are_rehoused(sites, made.rooms, made.kept, made.emptied)
  require 0 <= at < sites.size, others == made.kept.filter(other => other != at)
  require leaving == made.rooms[at].slots.map(slot => slot.job)
  require is_packed(made.rooms, rooms, others, leaving)
  claim are_rooms_of(sites, rooms)
  claim are_rehoused(sites, rooms, others, made.emptied + [at])

  packing_keeps_rooms(sites, made.rooms, rooms, others, leaving)
  prove every job: SharedJob {
    if is_reserved_in(made.rooms, made.kept, job) { is_reserved_in(rooms, others, job) }
  }
}

proof fn repacked(
  sites: [Site],
  rooms: [Room],
  others: [Int],
  emptied: [Int],
  moving: [SharedJob],
) {
  require every at in emptied { 0 <= at < sites.size }
  require moving == emptied.flat_map(at => jobs_at(sites, at))
  require is_packed(sites.map(site => site.room), rooms, others, moving)
  claim are_rooms_of(sites, rooms)
  claim are_rehoused(sites, rooms, others, emptied)

  prove every job in moving { is_in_cluster(sites, job) }
}

spec fn jobs_at(sites: [Site], at: Int) -> [SharedJob] {
  if 0 <= at < sites.size { sites[at].room.slots.map(slot => slot.job) } else { [] }
}

// This machine is kept, and has a reservation for a job of this name.
spec fn is_expected(made: Draft, sites: [Site], name: Text, id: MachineId) -> Bool {
  any at in made.kept {
    0 <= at < made.rooms.size
      and at < sites.size
      and sites[at].id == id
      and any slot in made.rooms[at].slots { slot.is_reserved and slot.job.name == name }
  }
}

spec fn is_written_from(evacuations: [Evacuation], made: Draft, sites: [Site]) -> Bool {
  evacuations.size == made.emptied.size and every i, each in evacuations {
    at = made.emptied[i]
    0 <= at < sites.size
      and each.source == sites[at].id
      and each.moves.map(move => move.job) == sites[at].room.slots.map(slot => slot.job)
      and every move in each.moves { is_expected(made, sites, move.job.name, move.to) }
  }
}

proof fn sources_are_emptied(sites: [Site], made: Draft, evacuations: [Evacuation]) {
  require is_listed_once(sites), is_sound(made, sites), is_written_from(evacuations, made, sites)
  claim empties_its_sources(sites, evacuations)
  claim moves_to_kept_machines(sites, evacuations)

  prove every each in evacuations {
    every move in each.moves { not move.job.is_pinned }
  }
}

proof fn moves_all_fit(sites: [Site], made: Draft, evacuations: [Evacuation]) {
  require every site in sites {
    every slot in site.room.slots { not slot.is_reserved }
  }

  require is_listed_once(sites), is_sound(made, sites), is_written_from(evacuations, made, sites)

  spec moves = evacuations.flat_map(each => each.moves)
  claim every site in sites { can_take(site, moves) }

  no_job_moves_twice(sites, made, evacuations)
  prove every each in evacuations {
    every move in each.moves { is_in_cluster(sites, move.job) }
  }

  prove every move in moves {
    is_in_cluster(sites, move.job) and is_expected(made, sites, move.job.name, move.to)
  }

  prove every at, site in sites { can_take(site, moves) } by {
    prove every move in moves {
      if move.to == site.id {
        made.rooms[at].slots.has(Slot { job: move.job, is_reserved: true })
      }
    }

    reserved_moves_fit(site, made.rooms[at], moves)
  }
}

proof fn no_job_moves_twice(sites: [Site], made: Draft, evacuations: [Evacuation]) {
  require is_listed_once(sites),
    made.emptied.all_distinct(at => at),
    is_written_from(evacuations, made, sites)
  claim evacuations.flat_map(each => each.moves).all_distinct(move => move.job.name)

  joined_moves_differ(evacuations)
}

proof fn joined_moves_differ(evacuations: [Evacuation]) {
  require every each in evacuations { each.moves.all_distinct(move => move.job.name) }
  require every i, each in evacuations {
    every j in 0..i {
      every move in each.moves {
        every other in evacuations[j].moves { move.job.name != other.job.name }
      }
    }
  }

  claim evacuations.flat_map(each => each.moves).all_distinct(move => move.job.name)

  if evacuations.last() is some(last) {
    earlier = evacuations[..evacuations.size - 1]
    joined_moves_differ(earlier)
  }
}

proof fn reserved_moves_fit(site: Site, room: Room, moves: [Move]) {
  require is_same_machine(room, site.room), site.room.slots.is_prefix_of(room.slots)
  require every slot in site.room.slots { not slot.is_reserved }
  require moves.all_distinct(move => move.job.name)
  require every move in moves {
    if move.to == site.id { room.slots.has(Slot { job: move.job, is_reserved: true }) }
  }

  claim can_take(site, moves)

  added = room.slots[site.room.slots.size..]

  // A Room can't be overbooked, so its own jobs and the added slots fit together.
  prove room.slots == site.room.slots + added
  moves_need_no_more(moves, site.id, added)
}

// Moves that each have a different one of these slots need no more than the slots hold.
proof fn moves_need_no_more(moves: [Move], id: MachineId, slots: [Slot]) {
  require moves.all_distinct(move => move.job.name)
  require every move in moves {
    if move.to == id { slots.has(Slot { job: move.job, is_reserved: true }) }
  }

  spec incoming = moves.filter(move => move.to == id)
  claim incoming.sum(move => move.job.cpu) <= slots.sum(slot => slot.job.cpu)
  claim incoming.sum(move => move.job.memory) <= slots.sum(slot => slot.job.memory)

  if moves.last() is some(last) {
    earlier = moves[..moves.size - 1]
    if last.to == id and slots.find(Slot { job: last.job, is_reserved: true }) is some(at) {
      moves_need_no_more(earlier, id, slots.without(at))
    } else {
      moves_need_no_more(earlier, id, slots)
    }
  }
}
