// These tests run the real main on a simulated machine.
import server/scenarios { CommandResult, run_command, start_command }

const night: [u8] = embed "../examples/night.json"

fn with_tool(scene: fn()) {
  scenarios.run(main, autostart: false, () => {
    scenarios.write_file("night.json", night)
    scene()
  })
}

const perfect = "--loss 0 --duplicates 0 --delay 1ms"

const pair = `
  {"machines": [{"name": "dear", "price": 3.60, "cpu": 4, "memory": 4, "labels": ["gpu"]},
                {"name": "cheap", "price": 0.0416, "cpu": 4, "memory": 4}],
   "jobs": [{"name": "web", "cpu": 1, "memory": 1, "on": "dear"},
            {"name": "train", "cpu": 1, "memory": 1, "needs": ["gpu"], "arrives": "1m"}]}
  `

const pair_report = """
  0:00:01  draining dear: web to cheap
  0:00:01  web moves to cheap
  0:00:02  dear is released
  0:01:00  train arrives

  Released 1 of 2 machines, and saved $0.11 in 0:02:00.
  The cluster cost $3.6416 an hour, and now costs $0.0416.

  Released:
    dear  $3.60/h  at 0:00:02

  Still rented:
    cheap  $0.0416/h  web can't move: no machine is left for it

  Jobs that never ran:
    train  cheap lacks the label gpu

  Drains: 1 begun, 0 backed out. Jobs moved: 1.
  Messages: 181 sent, 0 lost, 0 duplicated.

  """

test "a whole report" with scenarios {
  with_tool(() => {
    expect run_command("--for 2m --log {perfect}", input: pair)
      == CommandResult { stdout: pair_report }
    expect pair_report.ends_with(run_command("--for 2m {perfect}", input: pair).stdout)
  })
}

test "in the example, new demand cancels drains, and the seed decides the rest" with scenarios {
  with_tool(() => {
    output = run_command("night.json --for 2m --log").stdout
    expect output.contains("backing out of large-1: store no longer has a place for web-1")
    expect output.contains("Released 2 of 7 machines") and output.contains("postgres is pinned")
    expect output.contains("training can't move: large-1 lacks the label gpu (and 3 more like it)")
    expect run_command("night.json --for 2m --log").stdout == output
    expect run_command("night.json --for 2m --log --seed 2").stdout != output
  })
}

const crowded = `
  {"machines": [{"name": "a", "price": 1, "cpu": 5, "memory": 9},
                {"name": "b", "price": 1, "cpu": 5, "memory": 9},
                {"name": "c", "price": 1, "cpu": 9, "memory": 9, "outages": [{"from": "0s"}]}],
   "jobs": [{"name": "big", "cpu": 3, "memory": 1, "on": "a"},
            {"name": "small", "cpu": 2, "memory": 1, "on": "a"},
            {"name": "loner", "cpu": 1, "memory": 1, "on": "b", "apart_from": ["stray"]},
            {"name": "stray", "cpu": 1, "memory": 1, "on": "c"},
            {"name": "giant", "cpu": 99, "memory": 1, "ends": "1m"}]}
  `

test "the report explains each machine that's left" with scenarios {
  with_tool(() => {
    lines = run_command("--for 2m", input: crowded).stdout
    expect lines.contains("a  $1.00/h  small fits elsewhere, but not along with big\n")
    expect lines.contains("b  $1.00/h  loner can't move: a has too little room; c runs stray, and")
    expect lines.contains("c  $1.00/h  it can't be reached, and runs stray\n")
    expect lines.contains("giant  it was still waiting when its time ran out\n")
  })
}

const unsorted = `
  {"machines": [{"name": "spare", "price": 1, "cpu": 4, "memory": 4},
                {"name": "base", "price": 1, "cpu": 4, "memory": 4},
                {"name": "free", "price": 0, "cpu": 0, "memory": 0}],
   "jobs": [{"name": "giant", "cpu": 9, "memory": 1, "arrives": "40s"},
            {"name": "huge", "cpu": 9, "memory": 1, "arrives": "30s", "ends": "1m"},
            {"name": "tomorrow", "cpu": 1, "memory": 1, "arrives": "24h"},
            {"name": "web", "cpu": 1, "memory": 1, "arrives": "1m"},
            {"name": "db", "cpu": 1, "memory": 1, "on": "base", "pinned": true}]}
  `

test "--final lists machines and jobs in the scenario's order" with scenarios {
  with_tool(() => {
    state = "spare is released\nbase runs web, db\nfree runs no job\n"
      + "Rented again: 0\nNever ran: giant, huge\n"
    expect run_command("--final --for 2m", input: unsorted) == CommandResult { stdout: state }
    expect run_command("--final --log --for 2m", input: unsorted).stdout
      .ends_with("web is placed on base\n\n{state}")
  })
}

test "each exit code" with scenarios {
  with_tool(() => {
    expect run_command("--for 1m", input: `{"machines": []}`).exit_code == 0
    expect run_command("", input: crowded.replace(`"on": "c"`, `"on": "d"`))
      == CommandResult { exit_code: 1, stderr: "shrink: job stray is on d, which is no machine\n" }
    expect run_command("x")
      == CommandResult { exit_code: 2, stderr: "shrink: \"x\": no such file or folder\n" }
    expect run_command("night.json {each("--loss 101", "--delay 0s", "--for=-1s")}").exit_code == 2
  })
}

test "a reader that goes away ends the tool with 141" with scenarios {
  with_tool(() => {
    process = start_command("night.json --for 1s")
    process.close_output()
    expect process.wait_for_exit(1m) == 141
  })
}
