// Words the results for the technician.
import unicode
import ./chain { Stage }
import ./condensing { Prediction, WarmReading }
import ./fit { Fit }
import ./log { Log, SplitLog }
import ./timestamp

pub fn text(split: SplitLog, fit: Fit, prediction: Prediction) -> Text {
  spec fitted = split.fitted
  claim result.contains(stage_table(fitted, fit))

  // A stall that may only be a drain gets a last caution, and no other report does.
  claim if prediction is :stays_warm(stage) and may_be_held_up(fit, stage) {
    any lowest: Size {
      is_lowest_assumed(fit, lowest)
        and result.ends_with(
          cautions(fitted, fit) + drain_caution(fitted, stage, lowest) + verdict(split, prediction)
        )
    }
  } else {
    result.ends_with(cautions(fitted, fit) + verdict(split, prediction))
  }

  log = split.fitted
  first = timestamp.format(log.rows[0].time)
  last = timestamp.format(log.rows[log.rows.size - 1].time)
  var report = "Fitted {log.rows.size} rows, from {first} to {last}.\n{missing_line(log)}\n"
  report += stage_table(log, fit)
  report += "\nCapacities are at 300 K. Each conductance leads to the stage above, or to the pulse tube.\n"
  report += "Both are scaled to the plate's capacity, which is given and not fitted.\n\n"
  if slowest_link(fit.stages) is some(stage) {
    report += "Slowest link between stages: {log.name(stage - 1)} to {log.name(stage)}.\n"
  }

  // One bad reading can hold the prediction back, so say where to look for it.
  if condensing.last_warm_reading(split) is some(warm) { report += warm_line(log, warm) }

  report += cautions(log, fit)
  if prediction is :stays_warm(stage) and draining_stage(fit, stage) is some(lowest) {
    report += drain_caution(log, stage, lowest)
  }

  report + verdict(split, prediction)
}

fn missing_line(log: Log) -> Text {
  var counts = List<Text>()
  for stage in 0..log.names.size {
    count = log.rows.count(row => row.kelvin[stage] is none)
    if count > 0 { counts.push("{count} for {log.name(stage)}") }
  }

  if counts.is_empty() { "" } else { "Missing readings: {counts.join(", ")}.\n" }
}

fn warm_line(log: Log, warm: WarmReading) -> Text {
  time = timestamp.format(warm.time)
  if warm.is_missing {
    "Last reading that may be too warm: {log.name(warm.stage)}, missing at {time}.\n"
  } else {
    "Last reading that's too warm: {log.name(warm.stage)}, at {time}.\n"
  }
}

// Returns the lowest stage that may be holding `stage` up, so that it only looks stalled.
fn draining_stage(fit: Fit, stage: Size) -> Size? {
  if fit.is_floor_assumed[stage] { return none }
  lowest = try fit.is_floor_assumed.find_last_where(is_assumed => is_assumed)
  if lowest > stage { lowest } else { none }
}

// The stage's floor is fitted, and one below it is assumed.
spec fn may_be_held_up(fit: Fit, stage: Size) -> Bool {
  assumed = fit.is_floor_assumed
  stage < assumed.size
    and not assumed[stage]
    and any below in stage + 1..assumed.size { assumed[below] }
}

spec fn is_lowest_assumed(fit: Fit, stage: Size) -> Bool {
  assumed = fit.is_floor_assumed
  stage < assumed.size
    and assumed[stage]
    and every below in stage + 1..assumed.size { not assumed[below] }
}

// A start or a floor is in brackets if it was assumed, and is otherwise a bare number.
spec fn shows_kelvin(cell: Str, kelvin: F64, is_assumed: Bool) -> Bool {
  digits = four_digits(kelvin)
  cell == if is_assumed { "({digits})" } else { digits }
}

// A value is marked unless it's known to 25%.
spec fn shows_value(cell: Str, value: F64, spread: F64) -> Bool {
  digits = four_digits(value)
  cell == if spread <= 0.25 { digits } else { "~{digits}" }
}

spec fn shows_stage(cells: [Text], fit: Fit, index: Size) -> Bool {
  stage = fit.stages[index]
  spread = fit.spreads[index]
  cells.size == 8
    and shows_value(cells[1], stage.capacity, if index == 0 { 0.0 } else { spread.capacity })
    and shows_value(cells[2], stage.knee, spread.knee)
    and shows_value(cells[3], stage.conductance, spread.conductance)
    and shows_kelvin(cells[5], stage.start, fit.is_start_assumed[index])
    and shows_kelvin(cells[6], stage.floor, fit.is_floor_assumed[index])
    and cells[7] == fit.residuals[index].to_fixed(3)
}

fn stage_table(log: Log, fit: Fit) -> Text {
  claim any unicode.format_table(cells, _) returned table {
    result == table
      and cells.size == 2 + fit.stages.size
      and cells[0][5] == "start"
      and cells[0][6] == "floor"
      and every i in 0..fit.stages.size { shows_stage(cells[2 + i], fit, i) }
  }

  var rows: List<List<Text>> = [
    ["stage", "capacity", "knee", "conductance", "lag", "start", "floor", "residual"],
    ["", "J/K", "K", "W/K", "h", "K", "K", "K rms"],
  ]
  rows += List.filled_by(fit.stages.size, i => stage_row(log, fit, i))
  unicode.format_table(rows, [:left, :right, :right, :right, :right, :right, :right, :right])
}

fn stage_row(log: Log, fit: Fit, index: Size) -> List<Text> {
  stage = fit.stages[index]
  spread = fit.spreads[index]
  [
    log.name(index),
    marked(stage.capacity, index > 0 and is_rough(spread.capacity)),
    marked(stage.knee, is_rough(spread.knee)),
    marked(stage.conductance, is_rough(spread.conductance)),
    four_digits(lag_seconds(fit.stages, index) / 3600.0),
    bracketed(stage.start, fit.is_start_assumed[index]),
    bracketed(stage.floor, fit.is_floor_assumed[index]),
    fit.residuals[index].to_fixed(3),
  ]
}

fn is_rough(spread: F64) -> Bool { not (spread <= 0.25) }

fn marked(value: F64, is_doubtful: Bool) -> Text {
  if is_doubtful { "~{four_digits(value)}" } else { four_digits(value) }
}

fn bracketed(value: F64, is_assumed: Bool) -> Text {
  if is_assumed { "({four_digits(value)})" } else { four_digits(value) }
}

const poor_residual = 2.0  // K
const cold_start_kelvin = 80.0

const floor_caution = "Caution: floors in brackets are assumed. If one is wrong, so are the other values and any forecast.\n"
const start_caution = "Caution: starts in brackets are assumed. If one is wrong, so are the other values and any forecast.\n"
const cold_start_caution = "Caution: the fit begins with the plate at 80 K or below, so even values with no ~ may be far out.\n"
const stopped_caution = "Caution: the fit was still improving when it stopped.\n"

fn poor_fit_caution(log: Log, stage: Size) -> Text {
  "Caution: the fit follows {log.name(stage)} poorly, by over {poor_residual} K rms.\n"
}

fn drain_caution(log: Log, stage: Size, lowest: Size) -> Text {
  "Caution: {log.name(stage)} may only be held up by {log.name(lowest)}, which hasn't leveled off. Log for longer before you call this a stall.\n"
}

fn cautions(log: Log, fit: Fit) -> Text {
  claim if fit.is_floor_assumed.has(true) { result.starts_with(floor_caution) }
  claim if fit.is_start_assumed.has(true) {
    if fit.is_floor_assumed.has(true) {
      result.starts_with(floor_caution + start_caution)
    } else {
      result.starts_with(start_caution)
    }
  }

  // However well a cold start is fitted, its caution comes right after those two.
  claim if log.rows.first()?.kelvin[0] is some(kelvin) and kelvin <= 80.0 {
    result.starts_with(
      (if fit.is_floor_assumed.has(true) { floor_caution } else { "" })
        + (if fit.is_start_assumed.has(true) { start_caution } else { "" })
        + cold_start_caution
    )
  }

  claim if not fit.has_converged { result.ends_with(stopped_caution) }
  claim every i, residual in fit.residuals {
    if residual > 2.0 { result.contains(poor_fit_caution(log, i)) }
  }

  var lines = ""
  if fit.is_floor_assumed.has(true) { lines += floor_caution }
  if fit.is_start_assumed.has(true) { lines += start_caution }
  if log.first_kelvin(0) <= cold_start_kelvin { lines += cold_start_caution }

  has_rough_value = fit.spreads[1..].any(spread => is_rough(spread.capacity))
    or fit.spreads.any(spread => is_rough(spread.knee) or is_rough(spread.conductance))
  if has_rough_value {
    lines += "Caution: values marked ~ may be off by over 25%, and so may a forecast from them.\n"
  }

  for i, residual in fit.residuals {
    if residual > poor_residual { lines += poor_fit_caution(log, i) }
  }

  if not fit.has_converged { lines += stopped_caution }

  lines
}

// The time constant of a stage's link at room temperature, which has to drain every stage from
// there down. It doesn't depend on the scale, so it can be compared between runs.
fn lag_seconds(stages: [Stage<F64>], index: Size) -> F64 {
  stages[index..].sum(stage => stage.capacity) / stages[index].conductance
}

// Returns the stage below the link with the longest lag, if there's any link between stages.
fn slowest_link(stages: [Stage<F64>]) -> Size? {
  List.filled_by(stages.size - 1, i => Size(i + 1)).max_by(stage => lag_seconds(stages, stage))
}

fn verdict(split: SplitLog, prediction: Prediction) -> Text {
  claim if prediction is :at(time) {
    result == "Condensing may start at {timestamp.format(time)}.\n"
      or result.starts_with("Condensing may start at {timestamp.format(time)}, ")
  } else {
    result.starts_with("No condensing time: ")
  }

  log = split.fitted
  log_end = split.end()
  match prediction {
    :at(time) if time > log_end => "Condensing may start at {timestamp.format(time)}, which is {timestamp.format(time - log_end)} after the log ends.\n"
    :at(time) => "Condensing may start at {timestamp.format(time)}.\n"
    :stays_warm(stage) => "No condensing time: in the fit, {log.name(stage)} doesn't settle below {condensing.limit_of(stage)} K within a year.\n"
    :contradicted =>
      "No condensing time: the fit is cold enough by the log's last row, but that row isn't.\n"
    :stalls_later => "No condensing time: after the fitted rows, {log.name(0)} has leveled off at {condensing.plate_limit} K or above.\n"
  }
}

// Shows four significant digits, so that a small positive value never prints as 0.
fn four_digits(value: F64) -> Text {
  exponent = value.log10().floor().to_int(-300, 300) else return "{value}"
  if -5 <= exponent <= 6 { return value.to_fixed(max(3 - exponent, 0)) }
  "{(value / 10.0.powi(exponent)).to_fixed(3)}e{exponent}"
}
