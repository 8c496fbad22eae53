// Predicts when the mixture may start condensing. All times are on the log's clock, in seconds.
import ./chain { Simulation, Stage }
import ./floors
import ./log { Log, Reading, Row, SplitLog, max_stages }

pub const plate_limit = 4.0
pub const lower_stage_limit = 10.0

// The fitted run goes on for a year after the log's last row.
const forecast_seconds = 365 * 24 * 3600

// Each stage's temperature at one time, from the plate down. It's either fitted or logged.
data Sample { time: Size, kelvin: List<F64> }

pub type Prediction =
  | at(time: Size)
  | stays_warm(stage: Size)  // This fitted stage is still too warm when the run ends.
  | contradicted             // The fit is cold by the end of the log, but the log's last row isn't.
  | stalls_later             // The plate has leveled off too warm, after the fitted rows.

pub fn limit_of(stage: Int) -> F64 {
  if stage == 0 { plate_limit } else { lower_stage_limit }
}

// The claims' own copy of the limits. If it were merged with `limit_of`, a slip would change both.
spec fn stated_limit(stage: Int) -> F64 {
  if stage == 0 { 4.0 } else { 10.0 }
}

// Of the rows after the fitted ones, only the real readings count.
pub fn predict(stages: [Stage<F64>], log: SplitLog) -> Prediction {
  require not log.fitted.rows.is_empty()

  spec log_start = log.fitted.rows[0].time
  spec all_rows = log.fitted.rows + log.later.rows
  spec log_end = all_rows[all_rows.size - 1].time

  // From the predicted time until a year after the log ends, the fitted plate is below 4 K at every
  // step.
  claim if succeeds and result is :at(time) {
    every count: Size {
      if chain.after_steps(stages, count) is some(step) {
        step.temperatures.kelvin[0] < 4.0
          or log_start + step.elapsed < time
          or log_start + step.elapsed > log_end + 365 * 24 * 3600
      }
    }
  }

  // Every real reading that's too warm comes before the predicted time, fitted or not.
  claim if succeeds and result is :at(time) {
    every row in all_rows {
      every stage, reading in row.kelvin {
        if reading is some(kelvin) { row.time < time or kelvin < stated_limit(stage) }
      }
    }
  }

  // So does every fitted row where a stage's latest real reading is too warm, or it has had none.
  claim if succeeds and result is :at(time) {
    every i, row in log.fitted.rows {
      every stage in 0..log.fitted.names.size {
        is_known_cold(log.fitted, i, stage) or row.time < time
      }
    }
  }

  // All that `decide` claims holds of the whole fitted run and all the fitted rows. The later
  // rows can only hold its time back, or withhold it.
  claim if fitted_run(stages, log_start, log_end) returns run {
    succeeds
      and result == match decide(run, samples_of(log.fitted)) {
        :at(time) => match held_back(time, run, log.later) {
          :at(_) if has_stalled_later(log) => :stalls_later
          held => held
        }
        withheld => withheld
      }
  }

  logged = samples_of(log.fitted)
  fitted = fitted_run(stages, logged[0].time, log.end())

  // A step is either in the run, or over a year after the log.
  prove every count: Size {
    if chain.after_steps(stages, count) is some(step) {
      if count < fitted.size {
        is_step(fitted[count], stages, count, log_start)
      } else {
        log_start + step.elapsed > log_end + 365 * 24 * 3600
      }
    }
  } by {
    chain.steps_are_in_order(stages, fitted.size - 1, count)
  }

  prediction = decide(fitted, logged)
  :at(time) = prediction else return prediction
  prove every count: Size {
    if count < fitted.size and chain.after_steps(stages, count) is some(step) {
      step.temperatures.kelvin[0] < 4.0 or log_start + step.elapsed < time
    }
  } by {
    prove is_step(fitted[count], stages, count, log_start) and stages.size > 0
    prove fitted[count].time < time or is_cold(fitted[count])
    prove fitted[count].time < time or fitted[count].kelvin[0] < stated_limit(0)
  }

  prove every i, row in log.fitted.rows {
    every stage, reading in row.kelvin {
      if row.time >= time and reading is some(kelvin) { kelvin < limit_of(stage) }
    }
  } by {
    prove logged[i].time == row.time and stands_for(logged[i].kelvin, log.fitted, i)
  }

  held = held_back(time, fitted, log.later)
  if held is :at(_) and has_stalled_later(log) { :stalls_later } else { held }
}

fn has_stalled_later(log: SplitLog) -> Bool {
  log.later.readings(0).last() is some(last)
    and last.kelvin >= plate_limit
    and floors.evidence_of(log.fitted.rows + log.later.rows, 0) is :leveled_off(_)
}

pub data WarmReading { time: Size, stage: Size, is_missing: Bool }

// Returns the topmost real reading that's too warm in the log's last too-warm row, or else the
// topmost missing one that counts as too warm. The later rows count as they do in `predict`.
pub fn last_warm_reading(log: SplitLog) -> WarmReading? {
  for _, row in reverse log.later.rows {
    stage = stage_read_warm(row) else continue
    return WarmReading { time: row.time, stage, is_missing: false }
  }

  for i, sample in reverse samples_of(log.fitted) {
    topmost = warm_stage(sample) else continue
    real = stage_read_warm(log.fitted.rows[i])
    return WarmReading { time: sample.time, stage: real else topmost, is_missing: real is none }
  }

  none
}

// A stage's real reading in this row, or else its latest one before that.
spec fn latest_reading(log: Log, index: Int, stage: Int) -> F64? {
  if index < 0 { return none }
  (try (try log.rows.get(index)).kelvin.get(stage)) else latest_reading(log, index - 1, stage)
}

spec fn is_known_cold(log: Log, index: Int, stage: Int) -> Bool {
  latest_reading(log, index, stage) is some(kelvin) and kelvin < stated_limit(stage)
}

const never_read = F64.infinity()

// A missing reading counts as the stage's latest real one, or as too warm if there's been none.
fn samples_of(log: Log) -> List<Sample> {
  claim result.size == log.rows.size
  claim every i, row in log.rows {
    result[i].time == row.time and stands_for(result[i].kelvin, log, i)
  }

  var samples = List<Sample>(), latest = List.filled(log.names.size, never_read)
  for index, row in log.rows {
    invariant samples.size == index and stands_for(latest, log, index - 1)
    invariant every i, sample in samples {
      sample.time == log.rows[i].time and stands_for(sample.kelvin, log, i)
    }

    latest = List.filled_by(latest.size, stage => row.kelvin[stage] else latest[stage])
    samples.push(Sample { time: row.time, kelvin: latest })
  }

  samples
}

spec fn stands_for(kelvin: [F64], log: Log, index: Int) -> Bool {
  kelvin.size == log.names.size and every stage in 0..kelvin.size {
    (kelvin[stage] < limit_of(stage)) == is_known_cold(log, index, stage)
  }
}

// Returns every step of the simulation. The curve between two steps is straight, so it's below a
// limit wherever both of them are.
fn fitted_run(stages: [Stage<F64>], log_start: Size, log_end: Size) -> List<Sample> {
  claim if succeeds { is_whole_run(result, stages, log_start, log_end) }

  var simulation = Simulation.new(stages), run = List<Sample>()
  loop {
    invariant chain.after_steps(stages, run.size) is some(now) and identical(now, simulation)
    invariant every i, sample in run { is_step(sample, stages, i, log_start) }

    time = log_start + simulation.elapsed
    run.push(Sample { time, kelvin: copy simulation.temperatures.kelvin[..stages.size] })
    if time >= log_end + forecast_seconds { return run }
    simulation.step()
  }
}

spec fn is_step(sample: Sample, stages: [Stage<F64>], count: Int, log_start: Int) -> Bool {
  chain.after_steps(stages, count) is some(simulation)
    and sample.time == log_start + simulation.elapsed
    and sample.kelvin.size == stages.size <= max_stages
    and identical(sample.kelvin, simulation.temperatures.kelvin[..stages.size])
}

// The run has every step in order, from the first until a year after the log ends.
spec fn is_whole_run(run: [Sample], stages: [Stage<F64>], log_start: Int, log_end: Int) -> Bool {
  (every count, sample in run { is_step(sample, stages, count, log_start) })
    and run.size > 0
    and run[run.size - 1].time >= log_end + 365 * 24 * 3600
}

spec fn is_cold(sample: Sample) -> Bool {
  every i in 0..sample.kelvin.size { sample.kelvin[i] < stated_limit(i) }
}

spec fn stays_cold(samples: [Sample], from: Int) -> Bool {
  every sample in samples {
    if sample.time >= from { is_cold(sample) }
  }
}

spec fn is_cold_by(samples: [Sample], time: Int) -> Bool {
  any sample in samples { sample.time <= time and stays_cold(samples, sample.time) }
}

fn decide(fitted: [Sample], logged: [Sample]) -> Prediction {
  require not fitted.is_empty(), not logged.is_empty()

  // The time is the first step of the fitted run from which every stage stays cold.
  claim if result is :at(time) {
    (any step in fitted { step.time == time })
      and stays_cold(fitted, time)
      and stays_cold(logged, time)
  }

  claim if result is :at(time) {
    every step in fitted {
      if step.time < time {
        not (stays_cold(fitted, step.time) and stays_cold(logged, step.time))
      }
    }
  }

  // A time is withheld only for the reason that's given.
  claim (result is :stays_warm(_)) == not is_cold(fitted[fitted.size - 1])
  claim if result is :stays_warm(stage) {
    not (fitted[fitted.size - 1].kelvin[stage] < stated_limit(stage))
  }

  // The log overrules the fit just when it ends warm after the fit has got cold for good.
  spec log_end = logged[logged.size - 1].time
  claim if is_cold(fitted[fitted.size - 1]) {
    (result is :contradicted) == (is_cold_by(fitted, log_end) and not stays_cold(logged, log_end))
  }

  if warm_stage(fitted[fitted.size - 1]) is some(stage) { return :stays_warm(stage) }

  fitted_cold = first_step_from(fitted, cold_from(fitted))
  logged_cold = cold_from(logged)
  if fitted_cold <= logged[logged.size - 1].time < logged_cold { return :contradicted }

  :at(first_step_from(fitted, max(fitted_cold, logged_cold)))
}

spec fn is_read_cold(row: Row) -> Bool {
  every stage, reading in row.kelvin {
    if reading is some(kelvin) { kelvin < stated_limit(stage) }
  }
}

spec fn reads_cold(rows: [Row], from: Int) -> Bool {
  every row in rows {
    if row.time >= from { is_read_cold(row) }
  }
}

// Makes `time` wait for the real readings that were logged after the fitted rows.
fn held_back(time: Size, fitted: [Sample], later: Log) -> Prediction {
  claim if reads_cold(later.rows, time) { result == :at(time) }

  // Otherwise it moves to the first step from which they stay cold, unless a stage ends warm.
  claim if result is :at(held) {
    held >= time and reads_cold(later.rows, held) and every step in fitted {
      if time <= step.time < held { not reads_cold(later.rows, step.time) }
    }
  }

  claim if not reads_cold(later.rows, time) {
    if any stage in 0..later.names.size { ends_warm(later.readings(stage), stage, time) } {
      result is :contradicted
    } else {
      result is :at(held) and any step in fitted { step.time == held }
    }
  }

  later_cold = reads_cold_from(later.rows)
  if later_cold <= time { return :at(time) }
  for stage in 0..later.names.size {
    if ends_warm(later.readings(stage), stage, time) { return :contradicted }
  }

  :at(first_step_from(fitted, later_cold))
}

// Returns the first second that comes after every real reading that's too warm.
fn reads_cold_from(rows: [Row]) -> Int {
  claim reads_cold(rows, result)
  claim result == 0 or any row in rows { row.time == result - 1 and not is_read_cold(row) }

  var from = 0
  for row in rows {
    if stage_read_warm(row) is not none { from = max(from, row.time + 1) }
  }

  from
}

// Returns the topmost stage whose real reading is too warm.
fn stage_read_warm(row: Row) -> Size? {
  claim (result is none) == is_read_cold(row)

  for stage, reading in row.kelvin {
    if reading is some(kelvin) and not (kelvin < limit_of(stage)) { return stage }
  }

  none
}

// Whether a stage is too warm at the last moment when it's read, and that's at or after `from`.
fn ends_warm(readings: [Reading], stage: Size, from: Size) -> Bool {
  claim result == any reading in readings {
    reading.time == readings[readings.size - 1].time
      and reading.time >= from
      and reading.kelvin >= stated_limit(stage)
  }

  end = readings.last()?.time else return false
  end >= from and readings.any(reading => reading.time == end and reading.kelvin >= limit_of(stage))
}

fn first_step_from(fitted: [Sample], from: Int) -> Size {
  claim result >= from and any step in fitted { step.time == result }
  claim every step in fitted { not (from <= step.time < result) }

  first = fitted.filter(step => step.time >= from).min_by(step => step.time)
    else panic("the fitted run ends cold, and after the log")
  first.time
}

// Returns the first second that comes after every sample with a stage that's too warm.
fn cold_from(samples: [Sample]) -> Int {
  claim stays_cold(samples, result)
  claim result == 0 or any sample in samples { sample.time == result - 1 and not is_cold(sample) }

  var from = 0
  for sample in samples {
    if warm_stage(sample) is not none { from = max(from, sample.time + 1) }
  }

  from
}

fn warm_stage(sample: Sample) -> Size? {
  claim (result is none) == is_cold(sample)

  for stage, kelvin in sample.kelvin {
    if not (kelvin < limit_of(stage)) { return stage }
  }

  none
}
