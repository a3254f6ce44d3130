import ./samples { job, room }

test "a roster points out only the jobs that have some rule between them, or the same name" {
  roster =
    Roster(room(8, [job("web", 1, group: "front"), job("db", 1, apart_from: ["batch"])]).slots)
  expect not roster.may_clash_with(job("mail", 1, group: "front", apart_from: ["batch"]))
  for rival in [
    job("web", 1),
    job("batch", 1),
    job("a", 1, group: "batch"),
    job("b", 1, apart_from: ["front"]),
  ] {
    expect roster.may_clash_with(rival)
  }
}

test "two jobs can share a machine though their names have the same tag" {
  var number = 0
  while tag("job{number}") != tag("web") { number += 1 }

  crowd = List.filled_by(50, at => job("other{at}", 0))
  expect room(8, crowd + [job("web", 1)]).fits(job("job{number}", 1))
}
