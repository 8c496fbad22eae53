import random
import ./fridges {
  drawn_fridge, exact_log, exact_text, hour, log_text, seconds_to_floors, small_fridge,
}
import ./log { Log }
import ./parser

// The estimate is told only the floors, the starts and the plate's capacity.
fn estimates_of(run: Log, stages: [Stage<F64>]) -> List<List<Stage<F64>>> {
  usual = stages.map(stage => Stage { ..stage, capacity: 4000.0, knee: 65.0, conductance: 1.0 })
  estimates(gaps.bridged(run, 0, stages.size - 1), usual)
}

test "a log of every step balances at the fridge's own values" (seed: u8) {
  var rng = random.new(seed)
  stages = drawn_fridge(edit rng)
  run = parser.parse(exact_text(stages, seconds_to_floors(stages), 20))
  for i, found in estimates_of(run, stages)[0] {
    expect found.capacity.is_near(stages[i].capacity, stages[i].capacity * 1e-3)
    expect found.knee.is_near(stages[i].knee, stages[i].knee * 1e-3)
    expect found.conductance.is_near(stages[i].conductance, stages[i].conductance * 1e-3)
  }
}

test "days at the floors don't blur the estimate" {
  stages = small_fridge()
  expect estimates_of(exact_log(stages, 72 * hour), stages)
    == estimates_of(exact_log(stages, 8 * hour), stages)
}

test "a stage that stays as it was, or warms, gives no estimate" {
  stages = small_fridge()
  stuck = each(1, 2)
  rise = each(0.0, 0.01)
  var rows = 0.0
  run = parser.parse(log_text(stages, 8 * hour, (stage, kelvin) => {
    rows += 1.0
    if stage == stuck { 295.0 + rise * rows } else { kelvin }
  }))

  expect estimates_of(run, stages).is_empty()
}
