// Scenarios as the operator writes them, for the tests that run the command. These are apart from
// scenario.stet's own types, so that a change to the format fails those tests.
import json { Json }
import ./money { Price }

pub data Input is Json { machines: List<MachineInput>, jobs: List<JobInput> }
pub data OutageInput { from: Text, until: Text? = none }

pub data MachineInput {
  name: Text,
  price: Price,
  cpu: Int,
  memory: Int = 16,
  labels: List<Text> = [],
  outages: List<OutageInput> = [],
  startup: Text? = none,
}

pub data JobInput {
  name: Text,
  cpu: Int,
  memory: Int = 1,
  on: Text? = none,
  arrives: Text? = none,
  ends: Text? = none,
  needs: List<Text> = [],
  group: Text? = none,
  apart_from: List<Text> = [],
  pinned: Bool = false,
}

// A machine's only outage.
pub fn cut_off(take from: Text, take until: Text? = none) -> List<OutageInput> {
  [OutageInput { from, until }]
}

pub fn Input.text(self) -> Text { json.encode(self) }

pub fn Input.machine(self, name: Str) -> edit MachineInput {
  @machines.first_where(each => each.name == name) else panic("the scenario has that machine")
}

pub fn Input.job(self, name: Str) -> edit JobInput {
  @jobs.first_where(each => each.name == name) else panic("the scenario has that job")
}

// The job web arrives at 10m, and is sent to cheap just as that's cut off for good.
pub const three_machines = Input {
  machines: [
    MachineInput { name: "cheap", price: 0.1, cpu: 4, outages: cut_off("10m") },
    MachineInput { name: "dear", price: 0.8, cpu: 4 },
    MachineInput { name: "mid", price: 0.4, cpu: 4 },
  ],
  jobs: [
    JobInput { name: "db-1", cpu: 1, on: "cheap", pinned: true },
    JobInput { name: "db-2", cpu: 1, on: "dear", pinned: true },
    JobInput { name: "db-3", cpu: 1, on: "mid", pinned: true },
    JobInput { name: "web", cpu: 2, arrives: "10m" },
  ],
}
