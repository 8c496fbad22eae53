// Says what's expected of each value before the fit, and how firmly.
import ./floors { Evidence }
import ./gaps
import ./least_squares { Prior }
import ./log { Log }
import ./unknowns { Field }

const copper_knee = 65.0
const usual_floor = 3.0
const reading_spread = 0.02  // how far off one reading may be, as a share of it
const assumed_spread = 0.001

// Returns the prior on each unknown.
pub fn for_log(log: Log, plate_capacity: F64, evidence: [Evidence]) -> List<Prior> {
  var priors = List<Prior>()
  for stage in 0..log.names.size {
    priors += Field.all.map(field => match field {
      :capacity => Prior { center: plate_capacity.ln(), spread: 2.0 }
      :knee => Prior { center: copper_knee.ln(), spread: 1.0 }
      :conductance => conductance_prior(log, stage, plate_capacity)
      :floor => floor_prior(log, stage, evidence[stage])
      :start => start_prior(log, stage)
    })
  }

  priors
}

fn conductance_prior(log: Log, stage: Size, plate_capacity: F64) -> Prior {
  capacity_behind_link = plate_capacity * F64(log.names.size - stage)
  Prior { center: (capacity_behind_link / rough_lag(log, stage)).ln(), spread: 3.0 }
}

// A floor that's left free soaks up the model's errors at the warm end, and then decides whether
// the fridge ever gets cold. So it's only free once the log comes near it.
fn floor_prior(log: Log, stage: Size, evidence: Evidence) -> Prior {
  // A stage that started below its floor could drag a neighbor under absolute zero.
  guess = min(usual_floor, min(log.first_kelvin(stage), log.last_kelvin(stage)))
  match evidence {
    :leveled_off(level) => Prior { center: level.ln(), spread: reading_spread }
    :nearly_cold => Prior { center: guess.ln(), spread: 0.2 }
    :still_warm => Prior { center: guess.ln(), spread: assumed_spread }
  }
}

fn start_prior(log: Log, stage: Size) -> Prior {
  if log.rows[0].kelvin[stage] is some(start) {
    return Prior { center: start.ln(), spread: reading_spread }
  }

  Prior { center: max(log.first_kelvin(stage), log.first_kelvin(0)).ln(), spread: assumed_spread }
}

// Estimates how many seconds a stage trails the one above it, from the first half of its fall.
// This only has to be near enough for the search to start from, even if the stage hardly moves.
fn rough_lag(log: Log, stage: Size) -> F64 {
  own = min(stage, 1)  // The rows hold this stage, after the one above it if there is one.
  rows = gaps.bridged(log, stage - own, stage)

  // Unless both stages are read together while they're warm, the plate's lag stands in. A cold
  // stage holds so little heat that it hardly trails at all.
  if stage > 0
      and (rows.size < 2 or gaps.is_read_late(log, stage - 1) or gaps.is_read_late(log, stage)) {
    return rough_lag(log, 0)
  }

  var area = 0.0, fall = 0.0
  for i in 1..rows.size {
    row = rows[i]
    start = rows[0].kelvin[own]
    above = if stage == 0 { usual_floor } else { row.kelvin[0] }
    area += (row.kelvin[own] - above) * F64(row.elapsed - rows[i - 1].elapsed)
    fall = start - row.kelvin[own]
    if fall > start / 2.0 { break }
  }

  max(area / max(fall, 0.1), 60.0)
}
