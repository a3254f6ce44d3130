// Puts a finished run into words.
import unicode
import ./drain { Setback }
import ./events { Event }
import ./jobs { SharedJob }
import ./machine { MachineId }
import ./money { Dollars }
import ./outcome { Refusal, Remaining }
import ./packing { Obstacle }
import ./scenario { describe }
import ./simulation { Simulation }

pub fn summary(world: Simulation) -> Text {
  released = world.provider.released_at.map((id, at) => row(world, id, "at {clock(at)}"))
  renewals = world.provider.renewals
    .sorted_by(each => (each.at, each.machine))
    .map(each => row(world, each.machine, "at {clock(each.at)} for {each.job}"))
  remaining = outcome.remaining(world).map(each => row(world, each.machine, why_kept(world, each)))
  never_ran = outcome.never_ran(world).map(job => job_row(world, job))
  headline(world)
    + section("Released", released)
    + section("Rented again", renewals)
    + section("Still rented", remaining)
    + section("Jobs that never ran", never_ran)
    + footer(world)
    + if renewals.is_empty() { "" } else { longest_wait(world) }
}

fn headline(world: Simulation) -> Text {
  machines = world.scenario.machines
  cents = outcome.cents_saved(outcome.savings(world))
  before = machines.sum(listed => Dollars(listed.price))
  after = outcome.rented(world).sum(id => Dollars(machines[id].price))
  "Released {world.provider.released_at.size.with_commas()} of {machines.size.with_noun("machine", "machines")}, "
    + "and saved ${cents / 100}.{Int(cents % 100).zero_pad(2)} in {clock(world.now)}.\n"
    + "The cluster cost {money(before)} an hour, and now costs {money(after)}.\n"
}

fn footer(world: Simulation) -> Text {
  moves = world.log.count(entry => entry.event is :moved(_, _))
  drains = world.log.count(entry => entry.event is :drain_began(_))
  setbacks = world.log.count(entry => entry.event is :backed_out(_, _))
  traffic = world.network.traffic
  "\nDrains: {drains} begun, {setbacks} backed out. Jobs moved: {moves}.\n"
    + "Messages: {traffic.sent} sent, {traffic.lost} lost, {traffic.duplicated} duplicated.\n"
}

fn longest_wait(world: Simulation) -> Text {
  wait = outcome.longest_wait(world) else return ""
  "Longest wait: {clock(wait.length)}, for {wait.job}.\n"
}

fn row(world: Simulation, id: MachineId, take remark: Text) -> List<Text> {
  ["", name(world, id), "{money(world.scenario.machines[id].price)}/h", remark]
}

fn job_row(world: Simulation, job: SharedJob) -> List<Text> {
  ["", job.name, why_never_ran(world, job)]
}

fn section(title: Str, rows: [List<Text>]) -> Text {
  if rows.is_empty() { "" } else { "\n{title}:\n{unicode.format_table(rows, [])}" }
}

fn why_kept(world: Simulation, kept: Remaining) -> Text {
  running = outcome.running_on(world, kept.machine)
  contents = if running.is_empty() { "no job" } else { names(running) }
  match kept.keeper {
    :blocked(obstacle) => why_blocked(world, kept.machine, obstacle)
    :starting => "it's starting up"
    :cut_off => "it can't be reached, and runs {contents}"
    :draining => "its drain is unfinished, and it runs {contents}"
    :wanted_for(job) => "{job.name} is waiting, and would fit here"
    :costs_nothing => "it costs nothing, and runs {contents}"
    :not_tried => "it could be emptied, but isn't being drained, and it runs {contents}"
  }
}

fn why_blocked(world: Simulation, id: MachineId, obstacle: Obstacle) -> Text {
  job = obstacle.job
  others = outcome.rented(world).filter(other => other != id)
  match obstacle.cause {
    :pinned => "{job.name} is pinned"
    :fits_nowhere => "{job.name} can't move: {refusals(world, others, job)}"
    :crowded_out(ahead) => "{job.name} fits elsewhere, but not along with {names(ahead)}"
    :gave_up(ahead) =>
      "{job.name} fits elsewhere, but a search gave up on fitting it along with {names(ahead)}"
  }
}

fn why_never_ran(world: Simulation, job: SharedJob) -> Text {
  machines = outcome.rented(world)
  if job.has_ended(world.now) { return "it was still waiting when its time ran out" }
  if machines.any(id => outcome.can_take_new(world, id, job)) {
    return "it would fit, but hasn't reached a machine"
  }

  if machines.first_where(id => outcome.refusal(world, id, job) == :starting) is some(id) {
    return "it would fit on {name(world, id)}, which is starting up"
  }

  refusals(world, machines, job)
}

// Names only a few machines for each kind of refusal, so that the line stays short in a large
// cluster.
fn refusals(world: Simulation, machines: [MachineId], job: SharedJob) -> Text {
  if machines.is_empty() { return "no machine is left for it" }

  refused = machines.map(id => (id, outcome.refusal(world, id, job) else panic("it fits on none")))
  var parts = List<Text>()
  for _, alike in refused.group_by(((_, refusal)) => kind(refusal)) {
    reasons = alike.map(((id, refusal)) => "{name(world, id)} {describe_refusal(refusal)}")
    if reasons.size <= 2 {
      parts.append(reasons)
    } else {
      parts.push("{reasons[0]} (and {reasons.size - 1} more like it)")
    }
  }

  parts.join("; ")
}

type RefusalKind = label | room | clash | duplicate | starting | cut_off | draining | reserved

table kind(refusal: Refusal) -> RefusalKind {
  :misfit(:lacks_label(_))  => :label
  :misfit(:no_room)         => :room
  :misfit(:clashes_with(_)) => :clash
  :misfit(:already_there)   => :duplicate
  :starting                 => :starting
  :cut_off                  => :cut_off
  :draining                 => :draining
  :reserved                 => :reserved
}

fn describe_refusal(refusal: Refusal) -> Text {
  match refusal {
    :misfit(misfit) => describe(misfit)
    :starting => "is starting up"
    :cut_off => "can't be reached"
    :draining => "is being drained"
    :reserved => "has a reservation in the way"
  }
}

// Where the machines and jobs ended up. It has no times or counts of messages, so that runs can be
// compared.
pub fn final_state(world: Simulation) -> Text {
  machines = List.filled_by(world.machines.size, id => "{name(world, id)} {state(world, id)}\n")
  never_ran = outcome.never_ran(world)
  machines.join("")
    + "Rented again: {world.provider.renewals.size}\n"
    + if never_ran.is_empty() { "" } else { "Never ran: {names_as_listed(world, never_ran)}\n" }
}

fn state(world: Simulation, id: MachineId) -> Text {
  if world.provider.released_at.has(id) { return "is released" }
  if world.provider.is_starting(id, world.now) { return "is starting up" }

  running = outcome.running_on(world, id)
  if running.is_empty() { "runs no job" } else { "runs {names_as_listed(world, running)}" }
}

fn names_as_listed(world: Simulation, jobs: [SharedJob]) -> Text {
  names(jobs.sorted_by(job => world.scenario.job_positions[job.name]))
}

// Every event of the run, one to a line.
pub fn timeline(world: Simulation) -> Text {
  world.log.map(entry => "{clock(entry.at)}  {describe_event(world, entry.event)}\n").join("")
}

fn describe_event(world: Simulation, event: Event) -> Text {
  match event {
    :arrived(job) => "{job} arrives"
    :placed(job, id) => "{job} is placed on {name(world, id)}"
    :tried_again(job, id) => "{job} is tried again: {name(world, id)} isn't answering"
    :drain_began(plan) => {
      moves = plan.moves.map(move => "{move.job.name} to {name(world, move.to)}")
      "draining {name(world, plan.source)}: {if moves.is_empty() { "it's empty" } else { moves.join(", ") }}"
    }
    :moved(job, id) => "{job} moves to {name(world, id)}"
    :backed_out(id, setback) =>
      "backing out of {name(world, id)}: {describe_setback(world, setback)}"
    :released(id) => "{name(world, id)} is released"
    :rented(id, job) => "{name(world, id)} is rented again for {job}"
    :ready(id) => "{name(world, id)} is ready"
  }
}

fn describe_setback(world: Simulation, setback: Setback) -> Text {
  match setback {
    :lost_room(move) => "{name(world, move.to)} no longer has a place for {move.job.name}"
    :new_job(job) => "{job} has just started there"
    :wanted_for(job) => "{job} is waiting, and would fit there"
    :room_wanted_for(job, id) => "{job} is waiting, and would fit on {name(world, id)}"
    :silent(id) => "{name(world, id)} isn't answering"
  }
}

fn name(world: Simulation, id: MachineId) -> Text { world.scenario.machines[id].name }

fn names(jobs: [SharedJob]) -> Text { jobs.map(job => "{job.name}").join(", ") }

// Shows cents, and any smaller digits that a price has.
fn money(amount: Dollars) -> Text { "${amount.text().trim_suffix("0").trim_suffix("0")}" }

fn clock(time: Duration) -> Text {
  seconds = time.seconds()
  "{seconds / 3600}:{(seconds / 60 % 60).zero_pad(2)}:{(seconds % 60).zero_pad(2)}"
}

test money {
  0      => "$0.00"
  10     => "$10.00"
  0.125  => "$0.125"
  0.0416 => "$0.0416"
}

test clock {
  999ms => "0:00:00"
  3661s => "1:01:01"
  100h  => "100:00:00"
}
