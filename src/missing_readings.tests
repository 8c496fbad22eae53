// A missing reading isn't a temperature, and each stage goes by its real readings alone.
import random
import server/scenarios
import ./command { expect_report }
import ./fit { expect_near, to_log }
import ./fridges { drawn_fridge, hour, leaky_fridge, log_text, seconds_to_floors, small_fridge }
import ./parser

// ## Markers

test "a marker isn't a temperature, even if it looks like one" with scenarios {
  expect_report("marker-9999", "--missing 9999")
}

test "each --missing adds a marker" with scenarios {
  expect_report("two-markers", "--stages plate,still,mixing --missing OVL --missing -1")
}

// ## Readings that drop out

test "a logger may read one stage in each row" with scenarios { expect_report("scanned") }

test "a thermometer that's lost while it's warm leaves no condensing time" with scenarios {
  expect_report("mixing-lost")
}

test "a stage's residual is over its real readings alone" {
  var rng = random.new(1)
  text = log_text(small_fridge(), 8 * hour, (stage, kelvin) => {
    if stage != 1 or kelvin > 290.0 { return kelvin }
    if rng.below(4) > 0 { 0.0 } else if rng.below(2) == 0 { kelvin + 0.1 } else { kelvin - 0.1 }
  }, 60)

  expect to_log(parser.parse(text), 4000.0).residuals[1].is_near(0.1, 0.01)
}

test "a whole run gives back its values, whichever readings drop out" (seed: u8) {
  set_time_limit(120s)
  var rng = random.new(seed)
  stages = drawn_fridge(edit rng)
  share = 0.7 * rng.float()
  text = log_text(stages, seconds_to_floors(stages) * 3 / 2, (_, kelvin) => {
    if kelvin < 295.0 and rng.float() < share { 0.0 } else { kelvin }
  }, 20)

  expect_near(to_log(parser.parse(text), 4000.0).stages, stages, 1e-3)
}

test "two stages that are never read over the same stretch can be fitted" {
  set_time_limit(120s)
  stages = leaky_fridge(295.0, 3.0)
  text = log_text(stages, 3 * hour, (stage, kelvin) => {
    if (stage == 0) == (kelvin > 100.0) { kelvin } else { 0.0 }
  }, 60)

  expect_near(to_log(parser.parse(text), 4000.0).stages, stages, 1e-3)
}

// ## Thermometers that begin to read late

test "a mixing chamber that reads 0 until 100 K gets its values" with scenarios {
  expect_report("mixing-below-100")
}

test "a mixing chamber that reads 0 until 10 K gets its values and its time" with scenarios {
  set_time_limit(240s)
  expect_report(each("mixing-below-10", "mixing-below-10-knee"))
}

test "an assumed start is held at the stage's first real reading or the plate's, if that's higher" {
  var rng = random.new(1)
  var stages = leaky_fridge(200.0, 3.0)
  stages[1].start = each(180.0, 295.0)
  run = parser.parse(log_text(stages, 4 * hour, (stage, kelvin) => {
    if stage == 1 and kelvin == stages[1].start {
      0.0
    } else {
      kelvin * (1.0 + 0.01 * rng.normal())
    }
  }))

  assumed = if stages[1].start < 200.0 { run.rows[0].kelvin[0] } else { run.rows[1].kelvin[1] }
  fit = to_log(run, 4000.0)
  expect fit.is_start_assumed == [false, true]
  expect assumed is some(start) and fit.stages[1].start.is_near(start, start * 0.005)
}
