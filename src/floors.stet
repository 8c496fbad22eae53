// Decides what a stage's own readings say about its floor.
import ./log { Log }

pub const reading_spread = 0.02  // how far off one reading may be, as a share of it

pub type Evidence =
  | leveled_off(kelvin: F64)
  | nearly_cold  // It's below 10 K, which is near enough to a usual floor for that to be fitted.
  | still_warm   // Its floor has to be assumed.

pub fn evidence_of(log: Log, stage: Size) -> Evidence {
  if level_of(log, stage) is some(level) { return :leveled_off(level) }
  if log.rows[log.rows.size - 1].kelvin[stage] < 10.0 { :nearly_cold } else { :still_warm }
}

// How far a stage that has leveled off may move from one fifth of the log to the next.
const max_drift_of_fall = 0.05   // A stage that cools steadily moves by over 0.2 of its fall.
const max_drift_of_level = 0.03  // Once it's cold, even brisk cooling is little beside its fall.

// Returns the temperature at which a stage has leveled off, if it has.
fn level_of(log: Log, stage: Size) -> F64? {
  first = log.rows[0].kelvin[stage]
  late = log.rows[late_row(log)].kelvin[stage]
  last = log.rows[log.rows.size - 1].kelvin[stage]

  // After so large a fall, two readings are enough, and they show it sooner than averages do.
  if last < first / 2.0 and last.is_near(late, last * reading_spread) { return last }

  level = average(log, stage, 0.8, 1.0)
  drift = (level - average(log, stage, 0.6, 0.8)).abs()
  fall = first - level
  is_flat = drift <= fall * max_drift_of_fall and drift <= level * max_drift_of_level
  if has_cooled(log, stage) and is_flat { level } else { none }
}

// Without this share to spare, a fall of exactly 2% would count or not by how its average rounds.
const rounding = 1e-10

// Whether a stage's average over the last fifth of the log is over 2% below its first reading.
pub fn has_cooled(log: Log, stage: Size) -> Bool {
  first = log.rows[0].kelvin[stage]
  first - average(log, stage, 0.8, 1.0) > first * (reading_spread + rounding)
}

// Returns the last row that's at or before nine tenths of the way through the log's time.
fn late_row(log: Log) -> Size {
  start = log.rows[0].time
  duration = log.rows[log.rows.size - 1].time - start
  log.rows.find_last_where(row => (row.time - start) * 10 <= duration * 9)
    else panic("the first row is that early")
}

// Averages a stage's temperature between two shares of the log's duration. It goes by time, with
// straight lines between rows, so that a gap or a burst of rows doesn't look flat.
fn average(log: Log, stage: Size, from: F64, to: F64) -> F64 {
  start = log.rows[0].time
  duration = F64(log.rows[log.rows.size - 1].time - start)
  var area = 0.0
  for i in 1..log.rows.size {
    before = log.rows[i - 1]
    after = log.rows[i]
    before_share = F64(before.time - start) / duration
    after_share = F64(after.time - start) / duration
    low = max(from, before_share)
    high = min(to, after_share)
    if low < high {
      slope = (after.kelvin[stage] - before.kelvin[stage]) / (after_share - before_share)
      area += (high - low) * (before.kelvin[stage] + slope * ((low + high) / 2.0 - before_share))
    }
  }

  area / (to - from)
}
