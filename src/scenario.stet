// Reads and checks the operator's description of a cluster.
import json { Json }
import time
import ./jobs { Amount, Job, SharedJob }
import ./money { Dollars, Price }
import ./network { Outage }
import ./rooms { Misfit, Room, Slot }

// A machine as the scenario lists it, with the jobs that it starts with.
pub data ListedMachine {
  name: Text,
  price: Price,
  room: Room,
  startup: Duration? = none,  // Without one, it can't be rented again after its release.
}

pub data Arrival { at: Duration, job: SharedJob }

pub data Scenario {
  machines: List<ListedMachine>,
  arrivals: List<Arrival>,  // In order of time, and then as listed.
  outages: List<Outage>,
  job_positions: Map<Text, Int>,  // Where each job is listed.
}

pub data Invalid { message: Text }

type Name = Text where is_name(it), "must be some text with no control characters"

fn is_name(text: Str) -> Bool {
  not text.is_blank() and not text.char_list().any(c => c.is_unsafe_to_print() or c is '\n' | '\t')
}

// A time since the start of the run, or a length of time, such as "90s" or "2h30m".
data Time { offset: Duration }

Time is Shown {
  fn text(self) -> Text { "{@offset}" }
}

Time is FromText {
  misfit = "must be a time such as 90s or 2h30m"

  fn read(text: Str) -> Time? {
    offset = try time.parse_duration(text)
    if offset >= 0s { Time { offset } } else { none }
  }
}

data File is Json { machines: List<MachineEntry>, jobs: List<JobEntry> = [] }
data OutageEntry { from: Time, until: Time? = none }

data MachineEntry {
  name: Name,
  price: Price,
  cpu: Amount,
  memory: Amount,
  labels: List<Name> = [],
  outages: List<OutageEntry> = [],
  startup: Time? = none,
}

data JobEntry {
  name: Name,
  cpu: Amount,
  memory: Amount,
  on: Name? = none,
  arrives: Time? = none,
  ends: Time? = none,
  needs: List<Name> = [],
  group: Name? = none,
  apart_from: List<Name> = [],
  pinned: Bool = false,
}

pub fn parse(source: [u8]) -> Scenario {
  file = json.decode_strict<File>(source) catch e { fail Invalid { message: "{e}" } }
  check_names(file)

  var scenario = Scenario { machines: [], arrivals: [], outages: [], job_positions: Map() }
  var ids = Map<Text, Int>(), total: Dollars = 0
  for id, entry in file.machines {
    if ids.put(entry.name, id) is not none { fail invalid("two machines are named {entry.name}") }
    total = total.checked_add(entry.price) else fail invalid("the prices are too large to add up")
    scenario.add_machine(entry)
  }

  for entry in file.jobs { scenario.add_job(entry, ids) }

  scenario.arrivals.sort_by(arrival => arrival.at)
  scenario
}

fn invalid(take message: Text) -> Invalid { Invalid { message } }

// A misspelled name would silently let two jobs share a machine, so it's refused.
fn check_names(file: File) {
  var known = Set<Text>()
  for entry in file.jobs {
    if known.has(entry.name) { fail invalid("two jobs are named {entry.name}") }
    known.add(entry.name)
  }

  for entry in file.jobs {
    if entry.group is some(group) { known.add(group) }
  }

  for entry in file.jobs {
    if entry.apart_from.first_where(name => not known.has(name)) is some(name) {
      fail invalid("job {entry.name} must stay apart from {name}, which is no job or group")
    }
  }
}

fn Scenario.add_machine(edit self, entry: MachineEntry) {
  for outage in entry.outages {
    if outage.until is some(until) and until.offset <= outage.from.offset {
      fail invalid("an outage of {entry.name} must end after it begins")
    }

    @outages.push(Outage {
      machine: @machines.size,
      from: outage.from.offset,
      until: outage.until?.offset,
    })
  }

  room = Room(entry.cpu, entry.memory, texts(entry.labels))
  @machines.push(ListedMachine {
    name: entry.name,
    price: entry.price,
    room,
    startup: entry.startup?.offset,
  })
}

fn Scenario.add_job(edit self, entry: JobEntry, ids: Map<Text, Int>) {
  job = Frozen.of(Job {
    name: entry.name,
    cpu: entry.cpu,
    memory: entry.memory,
    needs: texts(entry.needs),
    group: entry.group,
    apart_from: texts(entry.apart_from),
    is_pinned: entry.pinned,
    ends: entry.ends?.offset,
  })

  @job_positions[job.name] = @job_positions.size
  begins = entry.arrives?.offset else 0s
  if job.has_ended(begins) { fail invalid("job {job.name} must end after it begins") }

  host = entry.on else return @arrivals.push(Arrival { at: begins, job })
  if entry.arrives is not none {
    fail invalid("job {job.name} can't have both on and arrives")
  }

  id = ids.get(host) else fail invalid("job {job.name} is on {host}, which is no machine")
  edit room = @machines[id].room
  if room.misfit(job) is some(misfit) {
    fail invalid("job {job.name} can't be on {host}, which {describe(misfit)}")
  }

  _ = room.add(Slot { job, is_reserved: false })
}

fn texts(names: [Name]) -> List<Text> { names.map(name => "{name}") }

// Completes a sentence about a machine.
pub fn describe(misfit: Misfit) -> Text {
  match misfit {
    :lacks_label(label) => "lacks the label {label}"
    :no_room => "has too little room"
    :clashes_with(other) => "runs {other}, and they must stay apart"
    :already_there => "still has a copy of it"
  }
}
