import ./samples { contents, job }

const small = `{"name": "m", "price": 0.25, "cpu": 4, "memory": 8}`

fn problem(machines: Str, jobs: Str = "") -> Text {
  _ = parse("\{\"machines\": [{machines}], \"jobs\": [{jobs}]}") catch e { return e.message }
  "none"
}

// The problem with a job named a, on the small machine's cluster, that has these other fields.
fn job_problem(fields: Str) -> Text {
  problem(small, `{"name": "a", "cpu": 1, "memory": 1, ` + fields + "}")
}

test "every field is read" {
  scenario = parse(`
    {"machines": [{"name": "m", "price": 0.0416, "cpu": 4, "memory": 8, "labels": ["ssd"],
                   "outages": [{"from": "1m", "until": "2m"}, {"from": "1h"}]}],
     "jobs": [
      {"name": "late", "cpu": 1, "memory": 2, "arrives": "2h30m", "ends": "3h"},
      {"name": "now", "cpu": 1, "memory": 1},
      {"name": "db", "cpu": 3, "memory": 4, "on": "m", "needs": ["ssd"], "group": "data",
       "apart_from": ["data", "late"], "pinned": true}]}
    `)

  [host] = scenario.machines else panic("there's one machine")
  expect host.name == "m" and host.price == 0.0416 and contents(host.room) == "db"
  expect (host.room.free_cpu, host.room.free_memory) == (1, 4)
  expect host.room.jobs() == [job("db", 3, 4, ["ssd"], "data", ["data", "late"], true)]
  expect scenario.arrivals == [
    Arrival { at: 0s, job: job("now", 1) },
    Arrival { at: 150m, job: job("late", 1, memory: 2, ends: 3h) },
  ]

  expect scenario.job_positions == Map.of_pairs([("late", 0), ("now", 1), ("db", 2)])
  expect scenario.outages
    == [Outage { machine: 0, from: 1m, until: 2m }, Outage { machine: 0, from: 1h, until: none }]
}

test "a mistake in a machine is refused" {
  expect problem("") == "none"
  expect problem("{small}, {small}") == "two machines are named m"
  expect problem(small.replace("0.25", "-1")).contains("can't be negative")
  expect problem(small.replace("4", "-4")).contains("machines[0].cpu")
  expect problem(small.replace(`"m"`, `"a\nb"`)).contains("no control characters")
  expect problem(small.replace("}", `, "outages": [{"from": "2s", "until": "2s"}]}`))
    == "an outage of m must end after it begins"

  dear = small.replace("0.25", "900000000000000")
  expect problem(dear + "," + dear.replace(`"m"`, `"n"`)) == "the prices are too large to add up"
}

test "a machine may have a start-up time" {
  file = `{"machines": [` + small + "]}"
  expect parse(file).machines[0].startup is none
  expect parse(file.replace("8}", `8, "startup": "3m"}`)).machines[0].startup == 3m
  expect parse(file.replace("8}", `8, "startup": "0s"}`)).machines[0].startup == 0s

  wrong = each(`"soon"`, `"-1s"`, "3")
  expect problem(small.replace("}", `, "startup": ` + wrong + "}")).contains("machines[0].startup")
}

test "a mistake in a job is refused" {
  expect job_problem(`"on": "x"`) == "job a is on x, which is no machine"
  expect job_problem(`"on": "m", "arrives": "1s"`) == "job a can't have both on and arrives"
  expect job_problem(`"arrives": "1s", "ends": "1s"`) == "job a must end after it begins"
  expect job_problem(`"arrives": "-1s"`).contains("must be a time such as")
  expect job_problem(`"pined": true`).contains("pined")
  expect job_problem(`"apart_from": ["b"]`)
    == "job a must stay apart from b, which is no job or group"
}

test "the jobs must start out in places that the rules allow" {
  first = `{"name": "a", "cpu": 3, "memory": 1, "on": "m", "apart_from": ["shy"]}, `
  shy = `{"name": "shy", "cpu": 1, "memory": 1}`
  expect problem(small, first + first + shy) == "two jobs are named a"
  expect problem(small, first + shy.replace("}", `, "on": "m"}`))
    == "job shy can't be on m, which runs a, and they must stay apart"
  expect problem(small, first + first.replace(`"a"`, `"b"`) + shy)
    == "job b can't be on m, which has too little room"
  expect job_problem(`"on": "m", "needs": ["gpu"]`)
    == "job a can't be on m, which lacks the label gpu"
}
