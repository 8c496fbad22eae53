// Measures how far a chain's temperatures are from a log's real readings.
import extra/dual { Dual }
import ./chain { Stage }
import ./least_squares { Sums }
import ./log { Log, max_stages }
import ./unknowns { stages_of, values_per_stage }

const max_unknowns = values_per_stage * max_stages

// How temperatures are compared.
pub type Scale =
  // Flat at the cold end. A stage's last fall takes only minutes, and a search that has to keep
  // those rows lined up can only creep.
  | warm_end
  // Here 1 K at room temperature counts about the same as 0.15 K at 4 K.
  | whole_range

const warm_end_kelvin = 65.0  // about copper's knee, below which a stage falls quickly
const cold_end_kelvin = 3.0   // about a usual floor

fn scaled<T: Float>(kelvin: T, scale: Scale) -> T {
  match scale {
    :warm_end => (kelvin * kelvin + warm_end_kelvin * warm_end_kelvin).sqrt()
    :whole_range => (kelvin + cold_end_kelvin).sqrt()
  }
}

// Compares the chain with the log, and differentiates each residual by every unknown.
pub fn measure(log: Log, logs: [F64], scale: Scale) -> Sums? {
  // Nearly all of the time goes on derivatives, so a short chain carries no more than it needs.
  match logs.size / values_per_stage {
    1..=3 => measure_with<15>(log, logs, scale)
    4 => measure_with<20>(log, logs, scale)
    5 => measure_with<25>(log, logs, scale)
    else => measure_with<max_unknowns>(log, logs, scale)
  }
}

fn measure_with<n>(log: Log, logs: [F64], scale: Scale) -> Sums? {
  var sums = Sums.new(logs.size)
  chain.sample(stages_of(variables<n>(logs)), log.elapsed_times(), (index, temperatures) => {
    for i, reading in log.rows[index].kelvin {
      logged = reading else continue
      residual = scaled(temperatures.kelvin[i], scale) - scaled(logged, scale)
      sums.add(residual.v, residual.d[..logs.size])
    }
  }) catch chain.Diverged(_) {
    return none
  }

  sums
}

// Returns the value behind each logarithm. The first is the plate's capacity, which is given no
// derivative, so that the search leaves it alone.
fn variables<n>(logs: [F64]) -> List<Dual<F64, n>> {
  List.filled_by(logs.size, i => {
    var variable = Dual<F64, n>(logs[i])
    if i > 0 { variable.d[i] = 1.0 }
    variable.exp()
  })
}

// Returns each stage's root mean square error over its real readings, in K.
pub fn residuals(log: Log, stages: [Stage<F64>]) -> List<F64> {
  var squares = List.filled(stages.size, 0.0)
  chain.sample(stages, log.elapsed_times(), (index, temperatures) => {
    for i, reading in log.rows[index].kelvin {
      if reading is some(logged) { squares[i] += (temperatures.kelvin[i] - logged).powi(2) }
    }
  })

  List.filled_by(stages.size, i => (squares[i] / F64(log.readings(i).size)).sqrt())
}
