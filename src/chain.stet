// Simulates a chain of lumped stages, from the pulse-tube plate down to the mixing chamber.
//
// The code is generic in its numbers, so that running it on duals gives exact derivatives.
import ./log { max_stages }

pub const room_kelvin = 300.0

// Heat flows up a link in proportion to how much further above its floor the lower stage is than
// the upper one. That's the same as plain conduction with a steady heat load on each stage.
pub data Stage<T: Float> {
  capacity: T,     // J/K, at room temperature
  knee: T,         // K. The capacity is level well above this, and goes as the cube well below it.
  conductance: T,  // W/K, to the stage above, or from the plate to the pulse tube
  floor: T,        // K, where the stage levels off
  start: T,        // K, when the simulation begins
}

// Lanes past the chain's last stage stay at 0.
pub data Temperatures<T: Float> { kelvin: [T; max_stages] }

pub Temperatures is vector

// The values are too extreme to simulate.
pub data Diverged {}

// The capacity is `limit * (t / hypot(t, knee))^3`. It follows a metal's Debye curve closely, and
// has a simple integral.
pub type HeatCurve<T: Float> { limit: T, knee: T }

pub fn HeatCurve.new<T: Float>(stage: Stage<T>) -> HeatCurve<T> {
  ratio = (stage.knee * stage.knee + room_kelvin * room_kelvin).sqrt() / room_kelvin
  HeatCurve { limit: stage.capacity * ratio * ratio * ratio, knee: stage.knee }
}

// Returns the heat held above absolute zero, in J, and the capacity, in J/K.
pub fn HeatCurve.at<T: Float>(self, kelvin: T) -> (T, T) {
  hypot = (kelvin * kelvin + @knee * @knee).sqrt()
  ratio = kelvin / hypot
  rise = kelvin * kelvin / (hypot + @knee)  // This is hypot - knee, without the cancellation.
  (@limit * rise * rise / hypot, @limit * ratio * ratio * ratio)
}

pub type Simulation<T: Float> {
  pub readonly elapsed: Size = 0,  // seconds
  pub readonly temperatures: Temperatures<T>,
  stages: List<Stage<T>>,
  curves: List<HeatCurve<T>>,
  floors: Temperatures<T>,
}

pub fn Simulation.new<T: Float>(stages: [Stage<T>]) -> Simulation<T> {
  require 1 <= stages.size <= max_stages

  var temperatures = zeros<T>(), floors = zeros<T>()
  for i, stage in stages {
    temperatures.kelvin[i] = stage.start
    floors.kelvin[i] = stage.floor
  }

  Simulation { temperatures, stages, curves: stages.map(stage => HeatCurve.new(stage)), floors }
}

fn zeros<T: Float>() -> Temperatures<T> { Temperatures { kelvin: [T(0); max_stages] } }

// Steps lengthen as the run goes on, so that a long gap in a log costs little. They don't depend
// on the stages, which keeps the temperatures smooth in the fitted values.
pub fn step_seconds(elapsed: Size) -> Size { max(20, elapsed / 4000) }

const max_newton_iterations = 100

// Newton's method squares its error, so what's left after a correction this small is rounding.
const newton_tolerance = 1e-6

// Takes one backward Euler step in the stages' heat. A cold stage's capacity is so small that an
// explicit step would blow up, and a higher-order one could dip below a floor.
pub fn Simulation.step<T: Float>(edit self) {
  claim if succeeds { @elapsed > old @elapsed }

  seconds = step_seconds(@elapsed)
  heat_before = List.filled_by(@stages.size, i => @curves[i].at(@temperatures.kelvin[i]).0)

  var next = @temperatures
  for _ in 0..max_newton_iterations {
    correction = @newton_correction(next, heat_before, F64(seconds))
    next -= correction

    var has_converged = true
    for i in 0..@stages.size {
      kelvin = next.kelvin[i].real()
      if not (kelvin > 0.0 and kelvin.is_finite()) { fail Diverged {} }
      if correction.kelvin[i].real().abs() > newton_tolerance * kelvin { has_converged = false }
    }

    if has_converged {
      @temperatures = next
      @elapsed += seconds
      return
    }
  }

  fail Diverged {}
}

// The simulation after `count` steps, if none of them diverges.
pub spec fn after_steps(stages: [Stage<F64>], count: Int) -> Simulation<F64>? {
  if count <= 0 { started(stages) } else { stepped(try after_steps(stages, count - 1)) }
}

pub proof fn steps_are_in_order(stages: [Stage<F64>], earlier: Int, later: Int) {
  claim if 0 <= earlier < later and after_steps(stages, later) is some(second) {
    after_steps(stages, earlier) is some(first) and first.elapsed < second.elapsed
  }

  if 0 <= earlier < later - 1 { steps_are_in_order(stages, earlier, later - 1) }
}

// These two let a spec function run the simulation.
fn started(stages: [Stage<F64>]) -> Simulation<F64>? {
  if 1 <= stages.size <= max_stages { Simulation.new(stages) } else { none }
}

fn stepped(simulation: Simulation<F64>) -> Simulation<F64>? {
  var next = copy simulation
  next.step() catch Diverged(_) { return none }
  next
}

// Returns what to subtract from `guess` so that the heat each stage loses is what its links carry
// away. The equations are tridiagonal: the first loop folds each stage into the one above it, and
// the second works back down.
fn Simulation.newton_correction<T: Float>(
  self,
  guess: Temperatures<T>,
  heat_before: [T],
  seconds: F64,
) -> Temperatures<T> {
  excess = guess - @floors
  var correction = zeros<T>(), coupling = [T(0); max_stages]
  var capacity_below = T(0), imbalance_below = T(0)
  for i in reverse 0..@stages.size {
    (heat, own_capacity) = @curves[i].at(guess.kelvin[i])
    link = @stages[i].conductance * seconds
    carried = link * if i == 0 { excess.kelvin[0] } else { excess.kelvin[i] - excess.kelvin[i - 1] }
    capacity = own_capacity + capacity_below
    imbalance = heat - heat_before[i] + carried + imbalance_below

    correction.kelvin[i] = imbalance / (capacity + link)
    coupling[i] = link / (capacity + link)
    capacity_below = capacity * coupling[i]
    imbalance_below = imbalance * coupling[i] - carried
  }

  for i in 1..@stages.size {
    correction.kelvin[i] += coupling[i] * correction.kelvin[i - 1]
  }

  correction
}

// Calls `visit` with the temperatures at each of `times`, which are seconds from the start, in
// order. Between two steps, a temperature follows a straight line.
pub fn sample<T: Float>(stages: [Stage<T>], times: [Size], visit: fn(Size, Temperatures<T>)) {
  var simulation = Simulation.new(stages)
  var before = simulation.temperatures, before_time = 0
  simulation.step()

  for index, time in times {
    while simulation.elapsed < time {
      before = simulation.temperatures
      before_time = simulation.elapsed
      simulation.step()
    }

    fraction = F64(time - before_time) / F64(simulation.elapsed - before_time)
    visit(index, before + (simulation.temperatures - before) * fraction)
  }
}
