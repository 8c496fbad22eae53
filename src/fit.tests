import random
import ./fridges {
  drawn_fridge, exact_log, exact_text, hour, log_text, noisy_text, seconds_to_floors, small_fridge,
  unchained_log, usual_fridge,
}
import ./parser
import ./plain_chain
import ./unknowns { values_of }

pub fn expect_near(found: [Stage<F64>], truth: [Stage<F64>], share: F64) {
  values = values_of(found)
  for i, value in values_of(truth) { expect values[i].is_near(value, value * share) }
}

// ## A whole run gives its values

test "an exact log gives back the fridge's values" {
  fit = to_log(exact_log(small_fridge(), 8 * hour), 4000.0)
  expect fit.has_converged
  expect_near(fit.stages, small_fridge(), 1e-4)
  expect fit.residuals.all(residual => residual < 1e-3)
}

test "the plate's capacity scales the capacities and conductances, and nothing else" {
  fit = to_log(exact_log(small_fridge(), 8 * hour), 40.0)
  scaled_down = small_fridge().map(stage => {
    Stage { ..stage, capacity: stage.capacity / 100.0, conductance: stage.conductance / 100.0 }
  })

  expect_near(fit.stages, scaled_down, 1e-4)
}

// The log goes on for up to half as long again after the fridge is cold.
fn whole_run(stages: [Stage<F64>], noise: F64, interval: Size, edit rng: random.Rng) -> Log {
  seconds = Size(seconds_to_floors(stages) * rng.between(100, 150) / 100 + 60)
  parser.parse(noisy_text(stages, seconds, noise, edit rng, interval))
}

test "any fridge's whole run gives back its values" (seed: u8) {
  set_time_limit(120s)
  var rng = random.new(seed)
  stages = drawn_fridge(edit rng)
  fit = to_log(whole_run(stages, 0.0, 60, edit rng), 4000.0)
  expect_near(fit.stages, stages, 1e-3)
  expect fit.has_converged and fit.residuals.all(residual => residual < 5e-4)
}

fn expect_noisy_run_near_or_marked(seed: u8, interval: Size) {
  var rng = random.new(seed)
  stages = drawn_fridge(edit rng)
  fit = to_log(whole_run(stages, 0.002, interval, edit rng), 4000.0)
  found = values_of(fit.stages)
  spreads = values_of(fit.spreads)
  for i, value in values_of(stages) {
    expect found[i].is_near(value, value * 0.25) or spreads[i] > 0.25
  }
}

// A drawn fridge is cold in two or three hours, so at a row every 20 seconds its log is still
// shorter than a real one's at a row a minute.
test "with noise, any fridge's whole run gives each value to 25%, or marks it" (seed: u8) {
  set_time_limit(120s)
  expect_noisy_run_near_or_marked(seed, 20)
}

test "a short, noisy run gets its values even if a wrong knee balances its heat best" {
  expect_noisy_run_near_or_marked(each(16, 19, 140), 60)
}

// ## A shorter log gives each value, or marks it

// Each capacity, knee and conductance is within a factor of `ratio` of the truth, or gets a ~.
fn expect_within_or_marked(text: Str, truth: [Stage<F64>], ratio: F64) {
  fit = to_log(parser.parse(text), 4000.0)
  for i, stage in truth {
    for (found, value, spread) in [
      (fit.stages[i].capacity, stage.capacity, if i == 0 { 0.0 } else { fit.spreads[i].capacity }),
      (fit.stages[i].knee, stage.knee, fit.spreads[i].knee),
      (fit.stages[i].conductance, stage.conductance, fit.spreads[i].conductance),
    ] {
      expect value / ratio < found < value * ratio or spread > 0.25
    }
  }
}

test "while a slow stage drains into the plate, each value is found or marked" {
  stages = [
    Stage { capacity: 4000.0, knee: 65.0, conductance: 1.2, floor: 3.0, start: 295.0 },
    Stage { capacity: 1500.0, knee: 50.0, conductance: 0.6, floor: 3.0, start: 295.0 },
    Stage { capacity: 2500.0, knee: 60.0, conductance: 0.02, floor: 3.0, start: 295.0 },
  ]

  expect_within_or_marked(exact_text(stages, 6 * hour), stages, 1.25)
}

// A knee of 134 K on the plate, with 2.7 times the values below it, follows this log as well.
test "in a run's first 40 minutes, each value is found or marked" {
  stages = [
    Stage { capacity: 4000.0, knee: 64.0, conductance: 0.35, floor: 3.0, start: 295.0 },
    Stage { capacity: 1800.0, knee: 77.0, conductance: 0.077, floor: 3.0, start: 295.0 },
    Stage { capacity: 800.0, knee: 86.0, conductance: 0.089, floor: 3.0, start: 295.0 },
  ]

  text = log_text(stages, 40 * 60, (_, kelvin) => (kelvin * 1000.0).round() / 1000.0, 60)
  expect_within_or_marked(text, stages, 1.25)
}

test "in a log of six noisy rows, each value is found or marked" {
  stages = [
    Stage { capacity: 4000.0, knee: 92.0, conductance: 0.21, floor: 3.0, start: 295.0 },
    Stage { capacity: 3400.0, knee: 82.0, conductance: 0.35, floor: 3.0, start: 295.0 },
    Stage { capacity: 2000.0, knee: 75.0, conductance: 0.26, floor: 3.0, start: 295.0 },
  ]

  text = """
    time,plate,still,mixing
    0:00:00,296.4,295.2,295.5
    0:01:00,293.8,294.4,294.7
    0:02:00,292.6,294.7,295.7
    0:03:00,291.8,295.1,294.5
    0:04:00,290.5,294.2,295.0
    0:05:00,290.3,292.8,294.8
    """
  expect_within_or_marked(text, stages, 1.25)
}

// A ~ goes by one standard deviation, so noise can leave an unmarked value over 25% out. It mustn't
// be twice or half the truth. A log that would be refused goes on until its plate has cooled.
fn expect_far_values_marked(stages: [Stage<F64>], minutes: Int, noise: F64, edit rng: random.Rng) {
  var seconds = Size(minutes * 60)
  loop {
    text = noisy_text(stages, seconds, noise, edit rng, 60)
    if floors.has_cooled(parser.parse(text).readings(0)) {
      return expect_within_or_marked(text, stages, 2.0)
    }

    seconds += 60
  }
}

test "whichever link is slow, a value that's far out is marked" (seed: u8) {
  set_time_limit(120s)
  var rng = random.new(seed)
  var stages = usual_fridge(edit rng)
  stages[rng.between(1, stages.size - 1)].conductance /= 20.0 + 180.0 * rng.float()
  expect_far_values_marked(stages, rng.between(90, 240), 0.002, edit rng)
}

// A fridge of real size, which takes a day or so to get cold.
fn slow_fridge(edit rng: random.Rng) -> List<Stage<F64>> {
  usual_fridge(edit rng).map(stage => {
    Stage { ..stage, conductance: stage.conductance / 10.0.pow(0.7 + 0.8 * rng.float()) }
  })
}

test "in any fridge's first hours, a value that's far out is marked" (seed: u8) {
  set_time_limit(120s)
  var rng = random.new(seed)
  minutes = rng.between(30, 120)
  expect_far_values_marked(slow_fridge(edit rng), minutes, 0.0002, edit rng)
}

test "in any fridge's first minutes, a value that's far out is marked" (seed: u8) {
  set_time_limit(120s)
  var rng = random.new(seed)
  minutes = rng.between(5, 15)
  expect_far_values_marked(slow_fridge(edit rng), minutes, 0.002, edit rng)
}

// ## Residuals, and logs that are unlike the chain

test "a noisy thermometer shows in its own stage's residual" {
  noise = each(0.3, 0.03)
  var rng = random.new(1)
  text = log_text(small_fridge(), 8 * hour, (stage, kelvin) => {
    kelvin + rng.normal() * if stage == 1 { noise } else { 0.01 }
  })

  // Over eight seeds, the worst value was off by a third for each kelvin of noise.
  fit = to_log(parser.parse(text), 4000.0)
  expect_near(fit.stages, small_fridge(), noise / 3.0)
  expect fit.residuals[1].is_near(noise, noise / 6.0)
  expect fit.residuals[0] < 0.02 and fit.residuals[2] < 0.02
}

test "the residuals are how far the fitted values leave each stage from its log" {
  run = unchained_log(each(3.0, 45.0), each(1, 5))
  fit = to_log(run, 4000.0)
  steps = plain_chain.cool(fit.stages, 5 * hour)
  for i, residual in fit.residuals {
    squares = run.readings(i).sum(reading => {
      (steps[reading.time / plain_chain.step_seconds][i] - reading.kelvin).powi(2)
    })

    expect residual.is_near((squares / F64(run.rows.size)).sqrt(), 1e-6)
  }
}

test "a poor fit doesn't move the floors of a fridge that's still warm" {
  fit = to_log(unchained_log(3.0, 1), 4000.0)
  expect fit.residuals.any(residual => residual > 2.0)
  expect fit.stages.all(stage => stage.floor.is_near(3.0, 0.01))
}

test "a poor fit keeps each floor where the log levels off" {
  floor = each(2.5, 4.5, 45.0)
  fit = to_log(unchained_log(floor, 10), 4000.0)
  expect fit.residuals.any(residual => residual > 2.0)
  expect fit.stages.all(stage => stage.floor.is_near(floor, floor * 0.05))
}

test "readings that follow no chain still give positive values" (seed: u8) {
  var rng = random.new(seed)
  loop {
    text = log_text(small_fridge()[..2], 5 * 300, (_, _) => 10.0.pow(5.0 * rng.float() - 2.0))
    fit = to_log(parser.parse(text), 4000.0) catch Problem.no_cooling { continue }
    expect values_of(fit.stages).all(value => value > 0.0 and value.is_finite())
    return
  }
}

// Here the still starts at 0.08 K and ends warm, while the plate ends at 0.12 K.
test "a stage that starts below the usual floor can be fitted" {
  var rng = random.new(240)
  text = log_text(small_fridge()[..2], 5 * 300, (_, _) => 10.0.pow(5.0 * rng.float() - 2.0))
  expect to_log(parser.parse(text), 4000.0).stages.size == 2
}
