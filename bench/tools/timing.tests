test "jobs take turns, and are judged by their best time or their median ratio" {
  var calls = List<Size>()
  _ = take_turns(2, job => calls.push(job), rounds: 3)
  expect calls == [0, 1, 0, 1, 0, 1]

  times = Times { jobs: [[2.0, 1.0, 4.0], [6.0, 9.0, 4.0]] }
  expect times.best_milliseconds(0) == 1000.0
  expect times.ratio(1, 0) == 3.0
}
