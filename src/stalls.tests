// A fridge that stalls gets its floors and no condensing time, and a healthy one isn't taken for
// it.
import random
import server/scenarios { run_command }
import ./chain { Stage }
import ./command { expect_report, with_tool }
import ./condensing
import ./fit { Problem, to_log }
import ./fridges {
  all_fitted, drawn_fridge, exact_log, exact_text, hour, leaky_fridge, log_text, noisy_text,
  seconds_to_floors, small_fridge, unchained_log, usual_fridge,
}
import ./log { Log }
import ./parser
import ./printed { column }

// ## Wherever it stalls

test "a stalled run gets its floors, its values and no condensing time" with scenarios {
  expect_report(each("stall-45", "stall-140", "stall-160", "stall-220"))
}

test "a long run that has only just stalled gets its floors and no condensing time" with scenarios {
  set_time_limit(120s)
  expect_report("stall-15")
}

test "a mixing chamber that stalls above 10 K leaves no condensing time" with scenarios {
  expect_report("mixing-stall")
}

test "a plate that has cooled just enough gets its floor and no condensing time" with scenarios {
  expect_report("stall-288")
}

type StartKelvin = Int where 50 <= it <= 300
type StallPercent = Int where 10 <= it <= 90  // of the start

test "wherever a fridge stalls, its floors are found and it gets no condensing time" (
  start: StartKelvin,
  stall: StallPercent,
  is_noisy: Bool,
  seed: u8,
) {
  set_time_limit(120s)
  stages = leaky_fridge(F64(start), F64(start * stall) / 100.0)
  var rng = random.new(seed)
  run = parser.parse(noisy_text(stages, 8 * hour, if is_noisy { 0.002 } else { 0.0 }, edit rng))
  fit = to_log(run, 4000.0)
  expect condensing.predict(fit.stages, all_fitted(run)) == :stays_warm(0)

  // A fall that's over within a few rows can be fitted poorly, and then the residual says so.
  for i, stage in stages {
    expect fit.stages[i].floor.is_near(stage.floor, max(stage.floor * 0.01, fit.residuals[i]))
  }
}

// These stall from 1% above their first reading to 5% below it.
test "however little a stalled plate fell, it's refused or gets no condensing time" (
  start: StartKelvin,
  seed: u8,
) {
  set_time_limit(120s)
  var rng = random.new(seed)
  share = 0.95 + 0.06 * rng.float()
  run = exact_log(leaky_fridge(F64(start), F64(start) * share)[..1], 8 * hour)
  if share < 0.98 {
    expect condensing.predict(to_log(run, 4000.0).stages, all_fitted(run)) == :stays_warm(0)
  } else {
    expect to_log(run, 4000.0) fails Problem.no_cooling
  }
}

// Half of these plates stall between 4.05 and 5.1 K, and the rest at up to 29 K.
test "a stall just over 4 K from room temperature gets its floors and no condensing time" (
  seed: u8,
) {
  set_time_limit(120s)
  var rng = random.new(seed)
  healthy = drawn_fridge(edit rng)
  rise = 4.0 + 0.05 * 500.0.pow(rng.float()) - healthy[0].floor
  stages = healthy[..rng.between(1, healthy.size)].map(stage => {
    Stage { ..stage, floor: stage.floor + rise }
  })

  noise = if seed % 2 == 0 { 0.0 } else { 0.002 }
  seconds = Size(seconds_to_floors(stages) * rng.between(120, 200) / 100)
  run = parser.parse(noisy_text(stages, seconds, noise, edit rng, 60))

  fit = to_log(run, 4000.0)
  expect condensing.predict(fit.stages, all_fitted(run)) == :stays_warm(0)
  expect not fit.is_floor_assumed.has(true)
  for i, stage in stages {
    expect fit.stages[i].floor.is_near(stage.floor, stage.floor * 0.01)
  }
}

test "a stall gets no condensing time even if the fridge is unlike the chain" {
  run = unchained_log(each(4.2, 5.0, 9.0, 45.0), 10)
  expect condensing.predict(to_log(run, 4000.0).stages, all_fitted(run)) is not :at(_)
}

// ## With uneven rows

test "a burst of rows at the end of a healthy log doesn't look like a stall" with scenarios {
  expect_report("faster-at-end")
}

test "a stall is seen after the logging has slowed down" with scenarios {
  expect_report("slower-at-end")
}

// Keeps a row every 20 seconds from `from` to `to`, and otherwise a row every ten minutes.
fn log_with_burst(stages: [Stage<F64>], seconds: Size, from: Int, to: Int) -> Log {
  lines = exact_text(stages, seconds, 20).lines().map(line => "{line}\n")
  var text = copy lines[0]
  for i, line in lines[1..] {
    if i * 20 % 600 == 0 or from <= i * 20 <= to { text += line }
  }

  parser.parse(text)
}

test "a stall that was logged faster at first gets its floors and no condensing time" (seed: u8) {
  set_time_limit(120s)
  var rng = random.new(seed)
  rise = 2.0 + 100.0 * rng.float()
  stages = usual_fridge(edit rng).map(stage => Stage { ..stage, floor: stage.floor + rise })

  // The log only shows the stall if it has a row at the floors before its last tenth.
  first_flat_row = seconds_to_floors(stages).round_up(600)
  seconds = Size((first_flat_row * rng.between(112, 150) / 100).round_up(600))
  run = log_with_burst(stages, seconds, 0, seconds * rng.between(10, 50) / 100)
  fit = to_log(run, 4000.0)
  expect condensing.predict(fit.stages, all_fitted(run)) == :stays_warm(0)
  expect fit.stages.all(stage => stage.floor.is_near(3.0 + rise, 0.01 * stage.floor))
}

test "a healthy fridge that's logged faster at the end still gets a time" (seed: u8) {
  set_time_limit(120s)
  var rng = random.new(seed)
  stages = usual_fridge(edit rng)
  seconds = Size(seconds_to_floors(stages) * rng.between(50, 80) / 100)
  run = log_with_burst(stages, seconds, seconds - rng.between(60, 300), seconds)
  fit = to_log(run, 4000.0)
  expect fit.is_floor_assumed == List.filled_by(stages.size, i => run.last_kelvin(i) >= 10.0)
  expect condensing.predict(fit.stages, all_fitted(run)) is :at(_)
}

// ## While a lower stage is still warm

test "a stall that may only be a drain gets a caution that names the lowest stage" with scenarios {
  expect_report(each("drain-two-stages", "drain-three-stages"))
}

test "a drain that doesn't look like a stall gets its time, and no such caution" with scenarios {
  expect_report("drain-with-time")
}

test "a stalled plate gets no condensing time while the stage below it is still warm" {
  set_time_limit(120s)
  var stages = leaky_fridge(295.0, each(4.2, 6.0, 45.0))
  stages[1].conductance = 0.0005
  run = exact_log(stages, 2 * hour)
  fit = to_log(run, 4000.0)
  expect fit.is_floor_assumed == [false, true]
  expect condensing.predict(fit.stages, all_fitted(run)) == :stays_warm(0)
}

// ## Before it shows, or after the fitted rows

test "a forecast that a heat leak will spoil is shown to rest on assumed floors" with scenarios {
  stages = small_fridge().map(stage => Stage { ..stage, floor: 12.0, start: 295.0 })
  input = exact_text(stages, 3 * hour)
  with_tool(() => {
    printed = run_command("", input: input).stdout
    expect column(printed, "floor") == ["(3.000)", "(3.000)", "(3.000)"]
    expect printed.count("Caution: floors in brackets are assumed.") == 1
  })
}

test "a plate that stalls after --until gets no condensing time" with scenarios {
  set_time_limit(120s)
  expect_report("stall-after-until", "--until 12:00:00")
}

// ## With missing readings

test "a stall is seen though the plate's last readings are missing" with scenarios {
  expect_report("marker-ovl", each("--missing OVL", "--missing OVL --missing --- --missing -1"))
}

test "a plate whose readings stop while it's cooling hasn't stalled, however long the log goes on" {
  set_time_limit(120s)
  stages = leaky_fridge(295.0, 3.0)[..1]
  text = log_text(stages, 8 * hour, (_, kelvin) => if kelvin < 45.0 { 0.0 } else { kelvin })
  expect to_log(parser.parse(text), 4000.0).is_floor_assumed == [true]
}
