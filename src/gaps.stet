// Bridges the gaps in a log, for the estimates that compare one stage with another at the same
// moment. Those only say where the search starts, and the fit itself goes by real readings alone.
import ./log { Log, Reading }

// Temperatures at some seconds after the log's first row.
pub data FullRow { elapsed: Size, kelvin: List<F64> }

// Returns the stages from `top` to `bottom`, with straight lines between each one's real readings.
// It leaves out the rows before any of them has its first, and after any has had its last.
pub fn bridged(log: Log, top: Size, bottom: Size) -> List<FullRow> {
  columns = List.filled_by(bottom - top + 1, i => bridged_column(log, top + i))
  var rows = List<FullRow>()
  for i, row in log.rows {
    kelvin = columns.filter_map(column => column[i])
    if kelvin.size == columns.size {
      rows.push(FullRow { elapsed: row.time - log.rows[0].time, kelvin })
    }
  }

  rows
}

fn bridged_column(log: Log, stage: Size) -> List<F64?> {
  readings = log.readings(stage)
  var column = log.rows.map(row => row.kelvin[stage]), seen = 0
  for i, row in log.rows {
    if column[i] is not none {
      seen += 1
    } else if 0 < seen < readings.size {
      column[i] = between(readings[seen - 1], readings[seen], row.time)
    }
  }

  column
}

fn between(before: Reading, after: Reading, time: Size) -> F64 {
  if time == before.time { return before.kelvin }
  share = F64(time - before.time) / F64(after.time - before.time)
  before.kelvin + (after.kelvin - before.kelvin) * share
}
