// Reads the log and the report as an operator would, and checks them against a witness.
import ./model { may_run_together }
import ./reasons { is_why_kept, is_why_never_ran }
import ./report
import ./simulation { Simulation }
import ./witness { Witness }

pub fn expect_true_report(world: Simulation, seen: Witness) {
  expect_true_log(world, seen)

  text = report.summary(world)
  expect_true_totals(world, seen, text)
  expect section(text, "Released").map(words => words.join(" "))
    == seen.history.filter_map(entry => {
      :released(id) = entry.event else return none
      is_latest = seen.history.last_where(other => other.event == entry.event) == entry
      if seen.rented.has(id) or not is_latest { return none }
      "m{id} {dollars(world.scenario.machines[id].price.units)}/h at {clock(entry.at)}"
    })

  expect_true_rentals(world, seen, text)

  kept = section(text, "Still rented")
  expect kept.map(words => words[..2].join(" "))
    == seen.rented.map(id => "m{id} {dollars(world.scenario.machines[id].price.units)}/h")
  var untrue = List<Text>()
  for at, id in seen.rented {
    if not is_why_kept(world, seen, id, kept[at][2..].join(" ")) { untrue.push(kept[at].join(" ")) }
  }

  never_ran = seen.never_ran(world)
  listed = section(text, "Jobs that never ran")
  expect listed.map(words => words[0]) == never_ran.map(job => job.name)
  for at, job in never_ran {
    if not is_why_never_ran(world, seen, job, listed[at][1..].join(" ")) {
      untrue.push(listed[at].join(" "))
    }
  }

  expect untrue == []
}

// The log has every placement, move and release, when it happened, and no others.
fn expect_true_log(world: Simulation, seen: Witness) {
  lines = report.timeline(world)
    .lines()
    .filter(
      line => line.contains(" is placed on ")
        or line.contains(" moves to ")
        or line.ends_with(" is released")
    )

  changes = seen.history.filter(entry => entry.event is not :rented(_, _) | :ready(_))
  expect lines.map(line => "{line}") == changes.map(entry => match entry.event {
    :placed(name, id) => "{clock(entry.at)}  {name} is placed on m{id}"
    :moved(name, id) => "{clock(entry.at)}  {name} moves to m{id}"
    :released(id) => "{clock(entry.at)}  m{id} is released"
    else => panic("a witness sees nothing else")
  })

  expect world.log.map(entry => entry.at).is_sorted()
  expect report.timeline(world)
      .lines()
      .filter(line => line.ends_with(" is ready"))
      .map(line => "{line}")
      .sorted()
    == seen.history
      .filter_map(entry => {
        :ready(id) = entry.event else return none
        "{clock(entry.at)}  m{id} is ready"
      })
      .sorted()
}

// Every rental is listed and logged, for a job that had arrived and would fit. Only then is the
// longest wait given.
fn expect_true_rentals(world: Simulation, seen: Witness, text: Str) {
  rentals = seen.history
    .filter_map(entry => if entry.event is :rented(id, _) { (entry.at, id) } else { none })
    .sorted()
  rows = section(text, "Rented again")
  log = report.timeline(world)
  expect rows.size == rentals.size and log.count(" is rented again for ") == rentals.size
  for number, (at, id) in rentals {
    listed = world.scenario.machines[id]
    expect rows[number][..5].join(" ") == "m{id} {dollars(listed.price.units)}/h at {clock(at)} for"
    expect log.contains("{clock(at)}  m{id} is rented again for {rows[number][5]}\n")
    expect world.scenario.arrivals.any(
      arrival => arrival.job.name == rows[number][5]
        and arrival.at <= at
        and may_run_together(listed.room, [arrival.job])
    )
  }

  var longest = -1s, ending = " duplicated.\n"
  for arrival in world.scenario.arrivals {
    placed = seen.history.first_where(
      entry => entry.event is :placed(name, _) and name == arrival.job.name
    ) else continue
    if not rentals.is_empty() and placed.at - arrival.at > longest {
      longest = placed.at - arrival.at
      ending = " duplicated.\nLongest wait: {clock(longest)}, for {arrival.job.name}.\n"
    }
  }

  expect text.ends_with(ending)
}

fn expect_true_totals(world: Simulation, seen: Witness, text: Str) {
  machines = world.scenario.machines
  lines = text.lines()
  expect lines[0]
    == "Released {machines.size - seen.rented.size} of {machines.size} machines, "
      + "and saved {dollars(Int(100 * seen.cents_saved(world)))} in {clock(seen.now)}."
  expect lines[1]
    == "The cluster cost {dollars(machines.sum(listed => listed.price.units))} an hour, "
      + "and now costs {dollars(seen.hourly_cost(world))}."

  // Every drain that began has backed out, released its machine, or is still going.
  released_count = seen.history.count(entry => entry.event is :released(_))
  going_count =
    world.autoscaler.drains.count(each => each.setback is none and seen.rented.has(each.source))
  begun_count = report.timeline(world).count("  draining ")
  backed_out_count = begun_count - released_count - going_count
  moves_count = seen.history.count(entry => entry.event is :moved(_, _))
  expect lines[lines.size - if text.contains("Longest wait") { 3 } else { 2 }]
    == "Drains: {begun_count} begun, {backed_out_count} backed out. Jobs moved: {moves_count}."
}

// The words of each row under this title.
fn section(text: Str, title: Str) -> List<List<Text>> {
  (_, some(rest)) = text.cut_text("\n{title}:\n") else return []
  rest.cut_text("\n\n").0.lines().map(line => line.words().map(word => "{word}"))
}

fn dollars(units: Int) -> Text {
  digits = (units % 10_000).zero_pad(4)
  shown = if units % 100 == 0 { 2 } else if units % 10 == 0 { 3 } else { 4 }
  "${units / 10_000}.{digits[..shown]}"
}

// These runs are shorter than an hour.
fn clock(time: Duration) -> Text {
  "0:{(time.seconds() / 60).zero_pad(2)}:{(time.seconds() % 60).zero_pad(2)}"
}
