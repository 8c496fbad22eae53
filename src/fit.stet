// Fits a chain of stages to a log, or refuses a log that can't be fitted.
import ./chain { Stage }
import ./floors
import ./log { Log }
import ./misfit
import ./search
import ./timestamp { Seconds }
import ./unknowns { stages_of, values_per_stage }

pub type Fit {
  pub readonly stages: List<Stage<F64>>,
  pub readonly spreads: List<Stage<F64>>,  // how far off each value may be, as a share of it
  pub readonly residuals: List<F64>,       // each stage's root mean square error, in K
  pub readonly is_floor_assumed: List<Bool>,
  pub readonly is_start_assumed: List<Bool>,
  pub readonly has_converged: Bool,
}
  claim every stage in @stages { stage.capacity > 0.0 and stage.conductance > 0.0 }

pub table Problem | message: LogLine {
  too_short       | "a fit needs rows at six or more different times"
  no_cooling      | "the plate's average over the last fifth of the log's time isn't more than 2% below its first reading, so there's no cooldown to fit"
  out_of_range    | "the temperatures or the plate's capacity are too extreme to simulate"
}

// A stage doesn't have real readings at six different times.
pub data TooFewReadings { name: Text }

// Temperatures only show the ratios of capacities and conductances, so `plate_capacity`, in J/K at
// room temperature, sets their scale.
pub fn to_log(log: Log, plate_capacity: F64) -> Fit {
  claim if succeeds {
    result.is_floor_assumed.size == log.names.size
      and every i, is_assumed in result.is_floor_assumed {
        is_assumed == (floors.evidence_of(log.rows, i) is :still_warm)
      }
  }

  claim if succeeds {
    result.is_start_assumed.size == log.names.size
      and every i, is_assumed in result.is_start_assumed {
        is_assumed == (log.rows[0].kelvin[i] is none)
      }
  }

  // Unless it has too few rows, a log is refused for the topmost stage with too few readings.
  spec has_rows = log.rows.chunks_by(row => row.time).size >= 6
  spec has_readings = every stage in 0..log.names.size { times_read(log, stage) >= 6 }
  claim (fails TooFewReadings) == (has_rows and not has_readings)
  claim if fails TooFewReadings { name } {
    any stage in 0..log.names.size {
      name == log.name(stage)
        and times_read(log, stage) < 6
        and every above in 0..stage { times_read(log, above) >= 6 }
    }
  }

  // A log is refused for not cooling exactly when its plate hasn't, unless it's too short to tell.
  claim (fails Problem.no_cooling)
    == (has_rows and has_readings and not floors.has_cooled(log.readings(0)))
  claim if succeeds { floors.has_cooled(log.readings(0)) }

  check_can_be_fitted(log)
  evidence = List.filled_by(log.names.size, i => floors.evidence_of(log.rows, i))
  solution = search.best_fit(log, plate_capacity, evidence) else fail Problem.out_of_range
  stages = unknowns.to_stages(solution.values)
  if not stages.all(stage => stage.capacity > 0.0 and stage.conductance > 0.0) {
    fail Problem.out_of_range  // An exponential has underflowed.
  }

  residuals = misfit.residuals(log, stages) catch _ { fail Problem.out_of_range }
  Fit {
    stages,
    spreads: stages_of(solution.spreads),
    residuals,
    is_floor_assumed: evidence.map(shown => shown is :still_warm),
    is_start_assumed: log.rows[0].kelvin.map(reading => reading is none),
    has_converged: solution.has_converged,
  }
}

// Two logs that only differ after `until` get the same fit, with the same residuals.
pub proof fn later_rows_change_no_fit(a: Log, b: Log, count: Size, until: Seconds, capacity: F64) {
  require a.names == b.names, count <= a.rows.size, count <= b.rows.size
  require identical(a.rows[..count], b.rows[..count])
  require every row in a.rows[count..] { row.time > until }
  require every row in b.rows[count..] { row.time > until }

  claim identical(a.split_after(until).fitted, b.split_after(until).fitted)
  claim if to_log(a.split_after(until).fitted, capacity) returns fitted {
    to_log(b.split_after(until).fitted, capacity) returns other and identical(fitted, other)
  }
}

// A stage has five values, so it takes one more reading than that to tell anything.
const min_times = values_per_stage + 1

fn check_can_be_fitted(log: Log) {
  if log.rows.chunks_by(row => row.time).size < min_times { fail Problem.too_short }
  for stage in 0..log.names.size {
    if times_read(log, stage) < min_times { fail TooFewReadings { name: log.name(stage) } }
  }

  if not floors.has_cooled(log.readings(0)) { fail Problem.no_cooling }
}

fn times_read(log: Log, stage: Size) -> Size {
  log.readings(stage).chunks_by(reading => reading.time).size
}
