import random

const hour = 3600

fn stage(capacity: F64, knee: F64, conductance: F64, floor: F64) -> Stage<F64> {
  Stage { capacity, knee, conductance, floor, start: 295.0 }
}

fn sampled(stages: [Stage<F64>], times: [Size]) -> List<Temperatures<F64>> {
  var samples = List<Temperatures<F64>>()
  sample(stages, times, (_, temperatures) => samples.push(temperatures))
  samples
}

test "the capacity is the given one at room temperature, and falls as the cube when cold" {
  curve = HeatCurve.new(stage(4000.0, 65.0, 1.0, 3.0))
  expect curve.at(300.0).1.is_near(4000.0, 1e-9)
  expect (curve.at(2.0).1 / curve.at(1.0).1).is_near(8.0, 0.01)
}

test "the capacity is the slope of the heat" {
  curve = HeatCurve.new(stage(4000.0, 65.0, 1.0, 3.0))
  kelvin = each(0.01, 4.0, 65.0, 300.0)
  slope = (curve.at(kelvin * 1.0001).0 - curve.at(kelvin * 0.9999).0) / (kelvin * 0.0002)
  expect (slope / curve.at(kelvin).1).is_near(1.0, 1e-6)
}

test "one stage of constant capacity cools exponentially, between steps too" {
  time = each(0, 7, 3611, 10 * hour, 100 * hour)
  exact = 3.0 + 292.0 * (-F64(time) / 40_000.0).exp()
  expect sampled([stage(4000.0, 1e-6, 0.1, 3.0)], [time])[0].kelvin[0].is_near(exact, 0.03)
}

// Integrates the heat balance by tiny explicit steps, with plain conduction and heat loads.
fn plain_model(stages: [Stage<F64>], seconds: Int) -> List<F64> {
  steady = inflows(stages, stages.map(stage => stage.floor))
  var kelvin = stages.map(stage => stage.start)
  for _ in 0..seconds {
    for i, inflow in inflows(stages, kelvin) {
      knee = stages[i].knee
      shape = (kelvin[i] / kelvin[i].hypot(knee) * knee.hypot(300.0) / 300.0).powi(3)
      kelvin[i] += (inflow - steady[i]) / (stages[i].capacity * shape)
    }
  }

  kelvin
}

fn inflows(stages: [Stage<F64>], kelvin: [F64]) -> List<F64> {
  List.filled_by(stages.size, i => {
    from_above = stages[i].conductance * ((kelvin.get(i - 1) else 0.0) - kelvin[i])
    if i + 1 == stages.size { return from_above }
    from_above + stages[i + 1].conductance * (kelvin[i + 1] - kelvin[i])
  })
}

test "a chain matches a plain model" {
  stages = [
    stage(4000.0, 65.0, 0.4, 3.0),
    stage(1500.0, 40.0, 0.2, 3.5),
    stage(900.0, 90.0, 0.05, 5.0),
  ]
  time = each(hour, 4 * hour, 8 * hour)
  simulated = sampled(stages, [time])[0]
  for i, kelvin in plain_model(stages, time) { expect simulated.kelvin[i].is_near(kelvin, 0.15) }
}

test "however stiff the chain, no stage warms or dips below the floor" (seed: u64) {
  var rng = random.new(seed)
  stages = List.filled_by(rng.between(1, max_stages), _ => {
    stage(10.0.pow(4.0 * rng.float()), 200.0 * rng.float(), 10.0.pow(4.0 * rng.float() - 2.0), 3.0)
  })

  var simulation = Simulation.new(stages)
  for _ in 0..200 {
    before = simulation.temperatures
    simulation.step()
    for i in 0..stages.size {
      expect 3.0 - 1e-9 <= simulation.temperatures.kelvin[i] <= before.kelvin[i] + 1e-9
    }
  }
}

test "each stage ends at its floor, even after the longest gap that a log can have" {
  stages = [stage(4000.0, 65.0, 0.4, 3.0), stage(900.0, 90.0, 0.05, 0.5)]
  end = sampled(stages, [3_599_999_999_999])[0]
  expect end.kelvin[0].is_near(3.0, 1e-9) and end.kelvin[1].is_near(0.5, 1e-9)
}

test "values that overflow are reported" {
  expect sampled([stage(1e308, 65.0, 0.4, 3.0)], [60]) fails Diverged {}
}
