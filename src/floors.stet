// Decides what a log's readings say about each stage's floor.
import ./log { Reading, Row, readings_in }

pub type Evidence =
  | leveled_off(kelvin: F64)
  | nearly_cold  // It's below 10 K, which is near enough to a usual floor for that to be fitted.
  | still_warm   // Its floor has to be assumed.

const nearly_cold_kelvin = 10.0

// The stage needs a real reading in these rows.
pub fn evidence_of(rows: [Row], stage: Size) -> Evidence {
  readings = readings_in(rows, stage)
  if level_of(readings) is some(level) { return :leveled_off(level) }

  last = readings[readings.size - 1].kelvin
  if has_fridge_stopped(rows) { return :leveled_off(last) }
  if last < nearly_cold_kelvin { :nearly_cold } else { :still_warm }
}

// Without this share to spare, a change of exactly 2% would count or not by how it rounds.
const rounding = 1e-10

// Down here a fridge holds so little heat that it soon moves, if it's going to. So a stall shows in
// minutes, however long the run has been.
const quick_kelvin = 20.0
const hold_seconds = 20 * 60
const max_held_change = 0.02  // as a share of the last reading

fn has_fridge_stopped(rows: [Row]) -> Bool {
  List
    .filled_by(rows[0].kelvin.size, stage => readings_in(rows, stage))
    .all(readings => has_held(readings))
}

fn has_held(readings: [Reading]) -> Bool {
  last = readings.last() else return false
  before =
    readings.last_where(reading => reading.time <= last.time - hold_seconds) else return false
  last.kelvin < quick_kelvin
    and last.kelvin.is_near(before.kelvin, last.kelvin * (max_held_change + rounding))
}

// How far a stage that has leveled off may move from one fifth of its time to the next.
const max_drift_of_fall = 0.05   // A stage that cools steadily moves by over 0.2 of its fall.
const max_drift_of_level = 0.03  // Once it's cold, even brisk cooling is little beside its fall.

// How far a stage that has fallen by half may move in the last tenth of its time, as a share of its
// last reading. Unlike the other two limits of 2%, this has no `rounding` to spare, so a change of
// exactly 2% may miss it. It's only a shortcut, and the averages then judge that stage.
const max_late_change = 0.02

// Returns the temperature at which a stage has leveled off, if its own readings show that it has.
fn level_of(readings: [Reading]) -> F64? {
  first = readings[0].kelvin
  late = readings[late_reading(readings)].kelvin
  last = readings[readings.size - 1].kelvin

  // After so large a fall, two readings are enough, and they show it sooner than averages do.
  if last < first / 2.0 and last.is_near(late, last * max_late_change) { return last }

  level = average(readings, 0.8, 1.0)
  drift = (level - average(readings, 0.6, 0.8)).abs()
  fall = first - level
  is_flat = drift <= fall * max_drift_of_fall and drift <= level * max_drift_of_level
  if has_cooled(readings) and is_flat { level } else { none }
}

const min_cooling = 0.02  // as a share of the first reading

// Whether a stage's average over the last fifth of its time is over 2% below its first reading.
pub fn has_cooled(readings: [Reading]) -> Bool {
  first = readings[0].kelvin
  first - average(readings, 0.8, 1.0) > first * (min_cooling + rounding)
}

// Returns the last reading that's at or before nine tenths of the way from the first to the last.
fn late_reading(readings: [Reading]) -> Size {
  start = readings[0].time
  duration = readings[readings.size - 1].time - start
  readings.find_last_where(reading => (reading.time - start) * 10 <= duration * 9)
    else panic("the first reading is that early")
}

// Averages a stage's temperature between two shares of the way from its first reading to its last.
// It goes by time, with straight lines between readings, so that a gap or a burst doesn't look
// flat.
fn average(readings: [Reading], from: F64, to: F64) -> F64 {
  start = readings[0].time
  duration = F64(readings[readings.size - 1].time - start)
  var area = 0.0
  for i in 1..readings.size {
    before = readings[i - 1]
    after = readings[i]
    before_share = F64(before.time - start) / duration
    after_share = F64(after.time - start) / duration
    low = max(from, before_share)
    high = min(to, after_share)
    if low < high {
      slope = (after.kelvin - before.kelvin) / (after_share - before_share)
      area += (high - low) * (before.kelvin + slope * ((low + high) / 2.0 - before_share))
    }
  }

  area / (to - from)
}
