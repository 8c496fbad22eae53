// Bridges the gaps in a log, for the estimates that compare one stage with another at the same
// moment. Those only say where the search starts, and the fit itself goes by real readings alone.
import ./chain { Stage }
import ./log { Log, Reading }

// Temperatures at some seconds after the log's first row.
pub data FullRow { elapsed: Size, kelvin: List<F64> }

// Returns the stages from `top` to `bottom`, with straight lines between each one's real readings.
// It leaves out the rows before any of them has its first, and after any has had its last.
pub fn bridged(log: Log, top: Size, bottom: Size) -> List<FullRow> {
  columns = List.filled_by(bottom - top + 1, i => bridged_column(log, top + i))
  var rows = List<FullRow>()
  for i, row in log.rows {
    kelvin = columns.filter_map(column => column[i])
    if kelvin.size == columns.size {
      rows.push(FullRow { elapsed: row.time - log.rows[0].time, kelvin })
    }
  }

  rows
}

fn bridged_column(log: Log, stage: Size) -> List<F64?> {
  readings = log.readings(stage)
  var column = log.rows.map(row => row.kelvin[stage]), seen = 0
  for i, row in log.rows {
    if column[i] is not none {
      seen += 1
    } else if 0 < seen < readings.size {
      column[i] = between(readings[seen - 1], readings[seen], row.time)
    }
  }

  column
}

fn between(before: Reading, after: Reading, time: Size) -> F64 {
  if time == before.time { return before.kelvin }
  share = F64(time - before.time) / F64(after.time - before.time)
  before.kelvin + (after.kelvin - before.kelvin) * share
}

pub fn stages_with_hidden_falls(log: Log) -> List<Size> {
  List.filled_by(log.names.size, stage => Size(stage)).filter(stage => has_hidden_fall(log, stage))
}

// Whether one stretch of missing readings may hide a fall of over a tenth of the plate's start. The
// plate's first and last readings stand in for those that the stage lacks at the log's ends.
fn has_hidden_fall(log: Log, stage: Size) -> Bool {
  start = log.first_kelvin(0)
  var before = start, is_in_gap = false
  for reading in log.rows.map(row => row.kelvin[stage]) + [log.last_kelvin(0)] {
    if reading is some(kelvin) {
      if is_in_gap and before - kelvin > start / 10.0 { return true }
      before = kelvin
    }

    is_in_gap = reading is none
  }

  false
}

pub fn stages_read_late(log: Log) -> List<Size> {
  List.filled_by(log.names.size, stage => Size(stage)).filter(stage => is_read_late(log, stage))
}

// Whether a stage's readings only begin once it's below half of where the plate started.
pub fn is_read_late(log: Log, stage: Size) -> Bool {
  log.rows[0].kelvin[stage] is none and log.first_kelvin(stage) < log.first_kelvin(0) / 2.0
}

// Returns every row, with the temperatures of a fitted chain in place of the missing readings.
pub fn filled_from(log: Log, stages: [Stage<F64>]) -> List<FullRow> {
  times = log.elapsed_times()
  var rows = List<FullRow>()
  chain.sample(stages, times, (index, fitted) => {
    kelvin = List.filled_by(stages.size, i => log.rows[index].kelvin[i] else fitted.kelvin[i])
    rows.push(FullRow { elapsed: times[index], kelvin })
  })

  rows
}
