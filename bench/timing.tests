import tasks

test "a race's sides take turns, and each keeps its best time" {
  var race = Race {}, order = List<Side>()
  race.run(turns: 2, runs: 2, work: side => {
    order.push(side)
    _ = tasks.sleep(if order.size <= 4 { 1s } else if side is :trial { 30ms } else { 10ms })
  })

  expect order == [:baseline, :baseline, :trial, :trial, :baseline, :baseline, :trial, :trial]
  expect race == Race { baseline: 10ms, trial: 30ms }
}

test "a race is only lost past its limit" {
  race = Race { baseline: 10us, trial: 23us }
  expect race.is_lost(times: 2.0) and not race.is_lost(times: 2.5)
  expect race.is_lost(times: 2.0, slack: 2us) and not race.is_lost(times: 2.0, slack: 4us)
}
