// Why the search keeps its claims: at every step, the rooms hold just what its choices reserved.
part of packing

// The mover has somewhere to go, and each of its options is a destination that it fits in.
spec fn has_options(mover: Mover, rooms: [Room], destinations: [Int]) -> Bool {
  mover.options.size > 0 and every at in mover.options {
    destinations.has(at) and 0 <= at < rooms.size and has_place_for(rooms[at], mover.job)
  }
}

// The reservations that these choices have made in one room, in order.
spec fn chosen_slots(movers: [Mover], choices: [Int], room: Int) -> [Slot] {
  claim every slot in result {
    slot.is_reserved and any mover in movers { mover.job == slot.job and mover.options.has(room) }
  }

  claim every i, choice in choices {
    if i < movers.size and movers[i].options.get(choice) == room {
      result.has(Slot { job: movers[i].job, is_reserved: true })
    }
  }

  choice = choices.last() else return []
  earlier = chosen_slots(movers, choices[..choices.size - 1], room)
  if movers.get(choices.size - 1) is some(mover) and mover.options.get(choice) == room {
    earlier + [Slot { job: mover.job, is_reserved: true }]
  } else {
    earlier
  }
}

// The rooms are as they were before the search, but for the reservations of these choices.
spec fn holds_choices(before: [Room], rooms: [Room], movers: [Mover], choices: [Int]) -> Bool {
  rooms.size == before.size
    and choices.size <= movers.size
    and (every i, choice in choices { 0 <= choice < movers[i].options.size })
    and every at, room in rooms {
      is_same_machine(room, before[at])
        and room.slots == before[at].slots + chosen_slots(movers, choices, at)
    }
}

// One room has this slot added, and the others are unchanged.
spec fn gains(before: [Room], after: [Room], at: Int, slot: Slot) -> Bool {
  after.size == before.size
    and 0 <= at < before.size
    and after == before.with_item_at(at, after[at])
    and is_same_machine(after[at], before[at])
    and after[at].slots == before[at].slots + [slot]
}

spec fn loses_last(before: [Room], after: [Room], at: Int) -> Bool {
  0 <= at < before.size and before[at].slots.last() is some(slot) and gains(after, before, at, slot)
}

proof fn choice_made(
  before: [Room],
  held: [Room],
  rooms: [Room],
  movers: [Mover],
  choices: [Int],
  choice: Int,
) {
  require holds_choices(before, held, movers, choices), choices.size < movers.size

  spec mover = movers[choices.size]

  require 0 <= choice < mover.options.size
  require gains(held, rooms, mover.options[choice], Slot { job: mover.job, is_reserved: true })

  claim holds_choices(before, rooms, movers, choices + [choice])
  claim slot_count(rooms) == slot_count(held) + 1
}

proof fn choice_undone(
  before: [Room],
  held: [Room],
  rooms: [Room],
  movers: [Mover],
  choices: [Int],
  choice: Int,
) {
  require holds_choices(before, held, movers, choices + [choice]), choices.size < movers.size
  require 0 <= choice < movers[choices.size].options.size
  require loses_last(held, rooms, movers[choices.size].options[choice])
  claim holds_choices(before, rooms, movers, choices)
  claim slot_count(rooms) == slot_count(held) - 1
}

// Once every mover has chosen, every job has its reservation.
proof fn all_chosen(before: [Room], rooms: [Room], movers: [Mover], choices: [Int]) {
  require holds_choices(before, rooms, movers, choices), choices.size == movers.size
  require every mover in movers {
    every at in mover.options { 0 <= at < rooms.size }
  }

  claim every mover in movers { is_reserved_in(rooms, mover.options, mover.job) }
}
