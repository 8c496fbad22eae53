// A second simulation of the chain, written from README.md. It shares no code with the program's,
// so a slip there can't get into both a log and its fit. Don't merge the two.
import ./chain { Stage }

pub const step_seconds = 20

// Returns the temperatures at the start and after each step, until `seconds` have passed.
pub fn cool(stages: [Stage<F64>], seconds: Size) -> List<List<F64>> {
  var steps: List<List<F64>> = [stages.map(stage => stage.start)]
  for i in 0..seconds.ceil_div(step_seconds) { steps.push(step(stages, steps[i])) }
  steps
}

// The same, until every stage is within a millikelvin of its floor, where it then stays.
pub fn cool_to_floors(stages: [Stage<F64>]) -> List<List<F64>> {
  var steps = cool(stages, 0)
  while excess(stages, steps[steps.size - 1]).any(kelvin => kelvin.abs() > 1e-3) {
    steps.push(step(stages, steps[steps.size - 1]))
  }

  steps
}

fn excess(stages: [Stage<F64>], kelvin: [F64]) -> List<F64> {
  List.filled_by(stages.size, i => kelvin[i] - stages[i].floor)
}

fn capacity(stage: Stage<F64>, kelvin: F64) -> F64 {
  stage.capacity * (kelvin / kelvin.hypot(stage.knee) * stage.knee.hypot(300.0) / 300.0).powi(3)
}

// The integral of the capacity, apart from a constant.
fn heat(stage: Stage<F64>, kelvin: F64) -> F64 {
  hypot = kelvin.hypot(stage.knee)
  stage.capacity * (stage.knee.hypot(300.0) / 300.0).powi(3) * (hypot + stage.knee.powi(2) / hypot)
}

// Finds the temperatures at which each stage has lost the heat that its links carry away in a step.
fn step(stages: [Stage<F64>], before: [F64]) -> List<F64> {
  links = stages.map(stage => stage.conductance * F64(step_seconds)) + [0.0]
  var kelvin = copy before
  for _ in 0..100 {
    levels = [0.0] + excess(stages, kelvin) + [0.0]
    up = List.filled_by(links.size, i => links[i] * (levels[i + 1] - levels[i]))
    errors = List.filled_by(stages.size, i => {
      heat(stages[i], kelvin[i]) - heat(stages[i], before[i]) + up[i] - up[i + 1]
    })

    slopes =
      List.filled_by(stages.size, i => capacity(stages[i], kelvin[i]) + links[i] + links[i + 1])
    moves = solve(slopes, links, errors)
    for i, move in moves { kelvin[i] -= move }
    if moves.all(move => move.abs() < 1e-7) { return kelvin }
  }

  panic("Newton's method didn't settle")
}

// Solves the equations that have `slopes` on their diagonal, and each link's negative beside it.
fn solve(take slopes: List<F64>, links: [F64], take errors: List<F64>) -> List<F64> {
  for i in 1..slopes.size {
    errors[i] += errors[i - 1] * links[i] / slopes[i - 1]
    slopes[i] -= links[i] * links[i] / slopes[i - 1]
  }

  var moves = List.filled(slopes.size + 1, 0.0)
  for i in reverse 0..slopes.size {
    moves[i] = (errors[i] + links[i + 1] * moves[i + 1]) / slopes[i]
  }

  copy moves[..slopes.size]
}
