import ./fridges { exact_log, hour, small_fridge }

// Samples of the plate alone, a minute apart.
fn plate(kelvin: [F64]) -> List<Sample> {
  List.filled_by(kelvin.size, i => Sample { time: i * 60, kelvin: [kelvin[i]] })
}

test "a dip below 4 K that doesn't last doesn't count" {
  expect decide(plate([9.0, 3.9, 4.1, 3.9, 3.0]), plate([9.0])) == :at(180)
}

test "exactly 4 K isn't below 4 K, and nor is NaN" {
  expect decide(plate([9.0, each(4.0, F64.nan()), 3.9]), plate([9.0])) == :at(120)
  expect decide(plate([9.0, 3.0, 4.0]), plate([9.0])) == :stays_warm(0)
}

test "a plate that's always cold may condense from the start" {
  expect decide(plate([3.5, 3.0]), plate([3.5])) == :at(0)
}

test "a warm reading in the log delays the time" {
  expect decide(plate([9.0, 3.0, 3.0, 3.0, 3.0]), plate([9.0, 3.0, 4.2, 3.0])) == :at(180)
}

test "a log that ends warm overrules a fit that's cold by then" {
  expect decide(plate([9.0, 3.0, 3.0, 3.0]), plate([9.0, 3.0, 4.2])) == :contradicted
}

test "one stage crosses 4 K when the exponential says, on the log's clock, and not before" {
  stage = Stage { capacity: 4000.0, knee: 1e-6, conductance: 0.1, floor: 3.0, start: 295.0 }
  exact = 100.0 * 3600.0 + 40_000.0 * 292.0.ln()
  :at(time) = predict([stage], log.parse("t,plate\n100:00:00,295")) else panic("no time")
  expect exact <= F64(time) <= exact + 180.0
}

test "a slow link holds condensing back until the mixing chamber is below 10 K" {
  var stages = small_fridge()
  stages[2].conductance = 0.002
  :at(time) = predict(stages, exact_log(stages, hour)) else panic("no time")

  var around = List<List<F64>>()
  chain.sample(stages, [time - 120, time], (_, at) => around.push(copy at.kelvin[..3]))
  expect around[0][0] < 4.0 and around[0][2] >= 10.0 and around[1][2] < 10.0
}

test "a stage that levels off too warm is named" {
  var stages = small_fridge()
  stage = each(0, 2)
  stages[stage].floor = if stage == 0 { 4.1 } else { 10.1 }
  expect predict(stages, exact_log(stages, hour)) == :stays_warm(stage)
}
