// These tests run the real main on a simulated machine, and check its options, its output and its
// exit codes. The tests of each rule are in rules/.
import server/scenarios { CommandResult, run_command, start_command }
import ./inputs { Input, JobInput, MachineInput, cut_off }

const night: [u8] = embed "../examples/night.json"

pub fn with_tool(scene: fn()) {
  scenarios.run(main, autostart: false, () => {
    scenarios.write_file("night.json", night)
    scene()
  })
}

pub const perfect = "--loss 0 --duplicates 0 --delay 1ms"

// Expects `--final` to print these lines, on each of three seeds.
pub fn expect_final(input: Input, options: Str, lines: [Str]) {
  with_tool(() => {
    expect run_command("--final {options} --seed {each(1..=3)}", input: input.text())
      == CommandResult { stdout: lines.join("\n") + "\n" }
  })
}

// The report

const pair = `
  {"machines": [{"name": "dear", "price": 3.60, "cpu": 4, "memory": 4, "labels": ["gpu"]},
                {"name": "cheap", "price": 0.0416, "cpu": 4, "memory": 4}],
   "jobs": [{"name": "web", "cpu": 1, "memory": 1, "on": "dear"},
            {"name": "train", "cpu": 1, "memory": 1, "needs": ["gpu"], "arrives": "1m"}]}
  `

const pair_report = """
  0:00:01  draining dear: web to cheap
  0:00:01  web moves to cheap
  0:00:02  dear is released
  0:01:00  train arrives

  Released 1 of 2 machines, and saved $0.11 in 0:02:00.
  The cluster cost $3.6416 an hour, and now costs $0.0416.

  Released:
    dear  $3.60/h  at 0:00:02

  Still rented:
    cheap  $0.0416/h  web can't move: no machine is left for it

  Jobs that never ran:
    train  cheap lacks the label gpu

  Drains: 1 begun, 0 backed out. Jobs moved: 1.
  Messages: 181 sent, 0 lost, 0 duplicated.

  """

test "a whole report" with scenarios {
  with_tool(() => {
    expect run_command("--for 2m --log {perfect}", input: pair)
      == CommandResult { stdout: pair_report }
    expect pair_report.ends_with(run_command("--for 2m {perfect}", input: pair).stdout)
  })
}

test "in the example, new demand cancels drains, and the seed decides the rest" with scenarios {
  with_tool(() => {
    output = run_command("night.json --for 2m --log").stdout
    expect output.contains("backing out of large-1: store no longer has a place for web-1")
    expect output.contains("Released 2 of 7 machines") and output.contains("postgres is pinned")
    expect output.contains("training can't move: large-1 lacks the label gpu (and 3 more like it)")
    expect run_command("night.json --for 2m --log").stdout == output
    expect run_command("night.json --for 2m --log --seed 2").stdout != output
  })
}

const crowded = Input {
  machines: [
    MachineInput { name: "a", price: 1, cpu: 5, memory: 9 },
    MachineInput { name: "b", price: 1, cpu: 5, memory: 9 },
    MachineInput { name: "c", price: 1, cpu: 9, memory: 9, outages: cut_off("0s") },
  ],
  jobs: [
    JobInput { name: "big", cpu: 3, on: "a" },
    JobInput { name: "small", cpu: 2, on: "a" },
    JobInput { name: "loner", cpu: 1, on: "b", apart_from: ["stray"] },
    JobInput { name: "stray", cpu: 1, on: "c" },
    JobInput { name: "giant", cpu: 99, ends: "1m" },
  ],
}

test "the report explains each machine that's left" with scenarios {
  with_tool(() => {
    lines = run_command("--for 2m", input: crowded.text()).stdout
    expect lines.contains("a  $1.00/h  small fits elsewhere, but not along with big\n")
    expect lines.contains("b  $1.00/h  loner can't move: a has too little room; c runs stray, and")
    expect lines.contains("c  $1.00/h  it can't be reached, and runs stray\n")
    expect lines.contains("giant  it was still waiting when its time ran out\n")
  })
}

const four_machines = `
  {"machines": [
    {"name": "base", "price": 0.1, "cpu": 4, "memory": 16},
    {"name": "disk", "price": 0.4, "cpu": 2, "memory": 16, "labels": ["ssd"]},
    {"name": "edge", "price": 0.2, "cpu": 2, "memory": 16},
    {"name": "spare", "price": 3.6, "cpu": 4, "memory": 16}],
   "jobs": [
    {"name": "db", "cpu": 1, "memory": 1, "on": "base", "pinned": true},
    {"name": "web-1", "cpu": 1, "memory": 1, "on": "base", "group": "web", "apart_from": ["web"]},
    {"name": "index", "cpu": 2, "memory": 1, "on": "disk", "needs": ["ssd"]},
    {"name": "web-2", "cpu": 2, "memory": 1, "on": "edge", "group": "web", "apart_from": ["web"]},
    {"name": "mail", "cpu": 1, "memory": 1, "on": "spare"}]}
  `

const four_machines_output = """
  Released 1 of 4 machines, and saved $3.59 in 1:00:00.
  The cluster cost $4.30 an hour, and now costs $0.70.

  Released:
    spare  $3.60/h  at 0:00:02

  Still rented:
    base  $0.10/h  db is pinned
    disk  $0.40/h  index can't move: base lacks the label ssd; edge lacks the label ssd
    edge  $0.20/h  web-2 can't move: base runs web-1, and they must stay apart; disk has too little room

  Drains: 1 begun, 0 backed out. Jobs moved: 1.
  Messages: 7553 sent, 0 lost, 0 duplicated.

  """

test "a whole report of a scenario in a file" with scenarios {
  with_tool(() => {
    scenarios.write_file("cluster.json", four_machines)
    expect run_command("cluster.json --for 1h {perfect}")
      == CommandResult { stdout: four_machines_output }
  })
}

const rented_back = `
  {"machines": [
    {"name": "base", "price": 0.1, "cpu": 2, "memory": 16},
    {"name": "extra", "price": 3.6, "cpu": 4, "memory": 16, "startup": "3m"}],
   "jobs": [
    {"name": "db", "cpu": 1, "memory": 1, "on": "base", "pinned": true},
    {"name": "web", "cpu": 3, "memory": 1, "arrives": "10m", "pinned": true},
    {"name": "train", "cpu": 1, "memory": 1, "arrives": "20m", "needs": ["gpu"]}]}
  `

const rented_back_output = """
  Released 0 of 2 machines, and saved $0.59 in 1:00:00.
  The cluster cost $3.70 an hour, and now costs $3.70.

  Rented again:
    extra  $3.60/h  at 0:10:01 for web

  Still rented:
    base   $0.10/h  db is pinned
    extra  $3.60/h  web is pinned

  Jobs that never ran:
    train  base lacks the label gpu; extra lacks the label gpu

  Drains: 1 begun, 0 backed out. Jobs moved: 0.
  Messages: 8954 sent, 0 lost, 0 duplicated.
  Longest wait: 0:03:03, for web.

  """

test "a whole report in which one job rents a machine, and another never runs" with scenarios {
  with_tool(() => {
    expect run_command("--for 1h {perfect}", input: rented_back)
      == CommandResult { stdout: rented_back_output }
  })
}

const unreachable = `
  {"machines": [
    {"name": "own", "price": 0, "cpu": 4, "memory": 16},
    {"name": "lost", "price": 0.5, "cpu": 4, "memory": 16, "outages": [{"from": "0s"}]}],
   "jobs": [
    {"name": "db", "cpu": 1, "memory": 1, "on": "own"},
    {"name": "api", "cpu": 1, "memory": 1, "on": "lost"},
    {"name": "big", "cpu": 4, "memory": 1, "arrives": "5m"},
    {"name": "brief", "cpu": 4, "memory": 1, "arrives": "5m", "ends": "10m"}]}
  `

const unreachable_output = """
  Released 0 of 2 machines, and saved $0.00 in 0:30:00.
  The cluster cost $0.50 an hour, and now costs $0.50.

  Still rented:
    own   $0.00/h  db can't move: lost can't be reached
    lost  $0.50/h  it can't be reached, and runs api

  Jobs that never ran:
    big    own has too little room; lost has too little room
    brief  it was still waiting when its time ran out

  Drains: 0 begun, 0 backed out. Jobs moved: 0.
  Messages: 4259 sent, 1802 lost, 0 duplicated.

  """

test "a whole report in which a machine can't be reached" with scenarios {
  with_tool(() => {
    expect run_command("--for 30m {perfect}", input: unreachable)
      == CommandResult { stdout: unreachable_output }
  })
}

const regrown = `
  {"machines": [{"name": "a", "price": 3.6, "cpu": 1, "memory": 1, "startup": "1m"},
                {"name": "b", "price": 1.8, "cpu": 1, "memory": 1, "startup": "1m"}],
   "jobs": [{"name": "late", "cpu": 1, "memory": 1, "arrives": "10m"},
            {"name": "first", "cpu": 1, "memory": 1, "arrives": "1m", "ends": "5m"},
            {"name": "second", "cpu": 1, "memory": 1, "arrives": "1m", "ends": "6m"}]}
  `

const regrown_report = """
  Released 1 of 2 machines, and saved $0.79 in 0:15:00.
  The cluster cost $5.40 an hour, and now costs $1.80.

  Released:
    a  $3.60/h  at 0:05:12

  Rented again:
    a  $3.60/h  at 0:01:01 for second
    b  $1.80/h  at 0:01:01 for first
    b  $1.80/h  at 0:10:01 for late

  Still rented:
    b  $1.80/h  late can't move: no machine is left for it

  Drains: 4 begun, 0 backed out. Jobs moved: 1.
  Messages: 1813 sent, 0 lost, 0 duplicated.
  Longest wait: 0:01:03, for late.

  """

test "a whole report with rentals, in which ties go to the first listed" with scenarios {
  with_tool(() => {
    expect run_command("--for 15m {perfect}", input: regrown)
      == CommandResult { stdout: regrown_report }
  })
}

const small: [u8] = embed "../examples/small.json"
const readme: [u8] = embed "../README.md"

test "README.md's scenario and commands run as shown" with scenarios {
  with_tool(() => {
    scenarios.write_file("small.json", small)
    arguments = each("small.json", "small.json --log --final")
    output = run_command(arguments).stdout
    expect readme.contains(small)
      and readme.contains("$ tmp/main examples/{arguments}\n{output}```")
  })
}

// --final and --log

const unsorted = `
  {"machines": [{"name": "spare", "price": 1, "cpu": 4, "memory": 4},
                {"name": "base", "price": 1, "cpu": 4, "memory": 4},
                {"name": "free", "price": 0, "cpu": 0, "memory": 0}],
   "jobs": [{"name": "giant", "cpu": 9, "memory": 1, "arrives": "40s"},
            {"name": "huge", "cpu": 9, "memory": 1, "arrives": "30s", "ends": "1m"},
            {"name": "tomorrow", "cpu": 1, "memory": 1, "arrives": "24h"},
            {"name": "web", "cpu": 1, "memory": 1, "arrives": "1m"},
            {"name": "db", "cpu": 1, "memory": 1, "on": "base", "pinned": true}]}
  `

test "--final lists machines and jobs in the scenario's order" with scenarios {
  with_tool(() => {
    state = "spare is released\nbase runs web, db\nfree runs no job\n"
      + "Rented again: 0\nNever ran: giant, huge\n"
    expect run_command("--final --for 2m", input: unsorted) == CommandResult { stdout: state }
    expect run_command("--final --log --for 2m", input: unsorted).stdout
      .ends_with("web is placed on base\n\n{state}")
  })
}

const held_job = `
  {"machines": [
    {"name": "cheap", "price": 0.1, "cpu": 4, "memory": 16, "outages": [{"from": "605s"}]},
    {"name": "dear", "price": 0.8, "cpu": 4, "memory": 16}],
   "jobs": [
    {"name": "db-1", "cpu": 1, "memory": 1, "on": "cheap", "pinned": true},
    {"name": "db-2", "cpu": 1, "memory": 1, "on": "dear", "pinned": true},
    {"name": "train", "cpu": 4, "memory": 1, "arrives": "5m"},
    {"name": "web", "cpu": 1, "memory": 1, "arrives": "605s"}]}
  `

const held_job_output = """
  0:05:00  train arrives
  0:10:05  web arrives
  0:11:05  web is placed on dear

  cheap runs db-1
  dear runs db-2, web
  Rented again: 0
  Never ran: train

  """

test "a whole log in which a job is held for a silent machine" with scenarios {
  with_tool(() => {
    expect run_command("--log --final --for 30m {perfect}", input: held_job)
      == CommandResult { stdout: held_job_output }
  })
}

const lost_answer = `
  {"machines": [
    {"name": "cheap", "price": 0.1, "cpu": 4, "memory": 16, "outages": [{"from": "605002ms",
     "until": "15m"}]},
    {"name": "dear", "price": 0.8, "cpu": 4, "memory": 16}],
   "jobs": [
    {"name": "db-1", "cpu": 1, "memory": 1, "on": "cheap", "pinned": true},
    {"name": "db-2", "cpu": 1, "memory": 1, "on": "dear", "pinned": true},
    {"name": "web", "cpu": 2, "memory": 1, "arrives": "605s"}]}
  `

const lost_answer_output = """
  0:10:05  web arrives
  0:10:05  web is placed on cheap
  0:12:05  web is tried again: cheap isn't answering
  0:12:05  web is placed on dear

  cheap runs db-1, web
  dear runs db-2, web
  Rented again: 0

  """

test "a whole log in which a job runs twice, since only its answer was lost" with scenarios {
  with_tool(() => {
    expect run_command("--log --final --retry-after 2m --for 14m {perfect}", input: lost_answer)
      == CommandResult { stdout: lost_answer_output }
  })
}

// Mistakes and exit codes

const misspelled = `
  {"machines": [
    {"name": "base", "price": 0.1, "cpu": 4, "memory": 16}],
   "jobs": [
    {"name": "web-1", "cpu": 1, "memory": 1, "on": "base", "group": "web", "apart_from": ["wbe"]}]}
  `

const overfull = `
  {"machines": [
    {"name": "base", "price": 0.1, "cpu": 4, "memory": 16}],
   "jobs": [
    {"name": "db", "cpu": 3, "memory": 1, "on": "base"},
    {"name": "web", "cpu": 2, "memory": 1, "on": "base"}]}
  `

test "a mistake in the scenario, or a missing file, is named and prints no report" with scenarios {
  with_tool(() => {
    expect run_command("", input: misspelled) == CommandResult {
      exit_code: 1,
      stderr: "shrink: job web-1 must stay apart from wbe, which is no job or group\n",
    }

    expect run_command("", input: overfull) == CommandResult {
      exit_code: 1,
      stderr: "shrink: job web can't be on base, which has too little room\n",
    }

    expect run_command("missing.json") == CommandResult {
      exit_code: 2,
      stderr: "shrink: \"missing.json\": no such file or folder\n",
    }
  })
}

test "each exit code" with scenarios {
  with_tool(() => {
    expect run_command("--for 1m", input: `{"machines": []}`).exit_code == 0
    var misplaced = crowded
    misplaced.job("stray").on = "d"
    expect run_command("", input: misplaced.text())
      == CommandResult { exit_code: 1, stderr: "shrink: job stray is on d, which is no machine\n" }
    var vague = crowded
    vague.machine("a").startup = "soon"
    refused = run_command("--final", input: vague.text())
    expect refused.exit_code == 1 and refused.stdout == "" and refused.stderr.contains("startup")
    expect run_command("x")
      == CommandResult { exit_code: 2, stderr: "shrink: \"x\": no such file or folder\n" }
    expect run_command("night.json {each("--loss 101", "--delay 0s", "--for=-1s")}").exit_code == 2
  })
}

test "a reader that goes away ends the tool with 141" with scenarios {
  with_tool(() => {
    process = start_command("night.json --for 1s")
    process.close_output()
    expect process.wait_for_exit(1m) == 141
  })
}

test "--retry-after is in the help, and is at least a minute" with scenarios {
  with_tool(() => {
    expect run_command("--help").stdout.contains("--retry-after TIME")
    input = `{"machines": [{"name": "a", "price": 0.1, "cpu": 4, "memory": 16}]}`
    refused = run_command("--final --retry-after {each("59s", "59999ms", "0s")}", input: input)
    expect refused.exit_code == 2 and refused.stdout == ""
    expect refused.stderr.contains("--retry-after") and refused.stderr.contains("at least 60s")
  })
}
