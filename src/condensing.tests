import random
import ./fridges {
  all_fitted, drawn_fridge, exact_log, exact_text, hour, seconds_to_floors, small_fridge,
}
import ./parser
import ./plain_chain { step_seconds }
import ./timestamp

// Samples of the plate alone, a minute apart.
fn plate(kelvin: [F64]) -> List<Sample> {
  List.filled_by(kelvin.size, i => Sample { time: i * 60, kelvin: [kelvin[i]] })
}

fn fitted_log(text: Str) -> SplitLog { all_fitted(parser.parse(text)) }

test "a dip below 4 K that doesn't last doesn't count" {
  expect decide(plate([9.0, 3.9, 4.1, 3.9, 3.0]), plate([9.0])) == :at(180)
}

test "exactly 4 K isn't below 4 K, and nor is NaN" {
  expect decide(plate([9.0, each(4.0, F64.nan()), 3.9]), plate([9.0])) == :at(120)
  expect decide(plate([9.0, 3.0, 4.0]), plate([9.0])) == :stays_warm(0)
}

test "a plate that's always cold may condense from the start" {
  expect decide(plate([3.5, 3.0]), plate([3.5])) == :at(0)
}

test "a warm reading in the log delays the time" {
  expect decide(plate([9.0, 3.0, 3.0, 3.0, 3.0]), plate([9.0, 3.0, 4.2, 3.0])) == :at(180)
}

test "a log that ends warm overrules a fit that's cold by then" {
  expect decide(plate([9.0, 3.0, 3.0, 3.0]), plate([9.0, 3.0, 4.2])) == :contradicted
}

test "one stage crosses 4 K when the exponential says, on the log's clock, and not before" {
  stage = Stage { capacity: 4000.0, knee: 1e-6, conductance: 0.1, floor: 3.0, start: 295.0 }
  exact = 100.0 * 3600.0 + 40_000.0 * 292.0.ln()
  :at(time) = predict([stage], fitted_log("t,plate\n100:00:00,295")) else panic("no time")
  expect exact <= F64(time) <= exact + 180.0
}

test "a slow link holds condensing back until the mixing chamber is below 10 K" {
  var stages = small_fridge()
  stages[2].conductance = 0.002
  :at(time) = predict(stages, all_fitted(exact_log(stages, hour))) else panic("no time")

  var around = List<List<F64>>()
  chain.sample(stages, [time - 120, time], (_, at) => around.push(copy at.kelvin[..3]))
  expect around[0][0] < 4.0 and around[0][2] >= 10.0 and around[1][2] < 10.0
}

test "a stage that levels off too warm is named" {
  var stages = small_fridge()
  stage = each(0, 2)
  stages[stage].floor = if stage == 0 { 4.1 } else { 10.1 }
  expect predict(stages, all_fitted(exact_log(stages, hour))) == :stays_warm(stage)
}

fn stage_from(start: F64, floor: F64) -> Stage<F64> {
  Stage { capacity: 4000.0, knee: 1e-6, conductance: 1.0, floor, start }
}

test "a plate that's cold when the log ends, and warms for good later, gets no time" {
  expect predict([stage_from(3.5, 4.5)], fitted_log("t,plate\n0:00:00,3.5")) == :stays_warm(0)
}

test "a plate that the stage below warms again after the log ends has to get cold a second time" {
  stages = [stage_from(3.5, 3.0), stage_from(9.9, 3.0)]
  :at(time) = predict(stages, fitted_log("t,plate,still\n0:00:00,3.5,9.9")) else panic("no time")

  var kelvin = List<F64>()
  chain.sample(
    stages,
    [60, max(time - 20, 60), max(time, 60)],
    (_, at) => kelvin.push(at.kelvin[0]),
  )
  expect kelvin[0] < 4.0 and kelvin[1] >= 4.0 and kelvin[2] < 4.0
}

test "the fit is followed for a year past the log's last row" {
  // This plate crosses 4 K after 500 days.
  lag = 500.0 * 24.0 * 3600.0 / 292.0.ln()
  stage = Stage { ..stage_from(295.0, 3.0), conductance: 4000.0 / lag }
  expect predict([stage], fitted_log("t,plate\n0:00:00,295\n{130 * 24}:00:00,70")) == :stays_warm(0)
  expect predict([stage], fitted_log("t,plate\n0:00:00,295\n{140 * 24}:00:00,60")) is :at(time)
    and time / (24 * hour) == 500
}

type Minute = Int where 0 <= it < 3 * 24 * 60

test "one warm reading holds the time back, wherever it is in a long log" (warm: Minute) {
  rows = List.filled_by(3 * 24 * 60 + 1, minute => {
    "{minute / 60}:{minute % 60}:0,{if minute == warm { 4.0 } else { 3.0 }}\n"
  })

  run = fitted_log("t,plate\n" + rows.join(""))
  expect predict([stage_from(3.0, 3.0)], run) is :at(time) and warm * 60 < time < warm * 60 + 65
}

test "a log that lies on the fitted curve gets the same time, whatever second it ends on" (
  seed: u8,
) {
  var rng = random.new(seed)
  stages = drawn_fridge(edit rng)
  start = exact_text(stages, 0)
  :at(time) = predict(stages, fitted_log(start)) else panic("no time")

  steps = plain_chain.cool(stages, Size(time + step_seconds))
  for step in steps.size - 4..steps.size - 1 {
    past = rng.below(step_seconds)
    row = List.filled_by(stages.size, i => {
      "{steps[step][i] + (steps[step + 1][i] - steps[step][i]) * F64(past) / F64(step_seconds)}"
    })

    end = timestamp.format(Size(step * step_seconds + past))
    expect predict(stages, fitted_log("{start}{end},{row.join(",")}")) == :at(time)
  }
}

// The fit is cold throughout, so the log alone decides.
fn predict_from(rows: Str) -> Prediction {
  predict([stage_from(3.0, 3.0), stage_from(3.0, 3.0)], fitted_log("t,plate,mixing\n" + rows))
}

test "a missing reading is too warm unless the latest real one was cold enough" {
  expect predict_from("0:0:0,3,\n0:1:0,3,0\n0:2:0,3,9") == :at(80)
  expect predict_from("0:0:0,3,9\n0:1:0,3,10\n0:2:0,3,\n0:3:0,3,9") == :at(140)
  expect predict_from("0:0:0,4,9\n0:1:0,,9\n0:2:0,3,9") == :at(80)
  expect predict_from("0:0:0,4,10\n0:1:0,3,9\n0:2:0,,\n0:3:0,,") == :at(20)
  expect predict_from("0:0:0,3,10\n0:1:0,3,\n0:2:0,3,") == :contradicted
}

// A plain model of when a cell counts as too warm: by its stage's latest real reading, if any.
fn counts_as_warm(run: Log, index: Size, stage: Size) -> Bool {
  real = run.rows[..index + 1].filter_map(row => row.kelvin[stage])
  (real.last() else return true) >= if stage == 0 { 4.0 } else { 10.0 }
}

test "whichever readings are missing, the last too-warm row is named and waited for" (seed: u16) {
  var rng = random.new(seed)
  rows = List.filled_by(rng.between(1, 8), minute => {
    cells = List.filled_by(3, _ => ["", "", "0", "3", "3", "3", "4", "10"][rng.below(8)])
    "0:{minute}:0,{cells.join(",")}\n"
  })

  run = parser.parse("t,a,b,c\n" + rows.join(""))
  var expected: WarmReading? = none
  for i, row in run.rows {
    warm = List.filled_by(3, stage => stage).filter(stage => counts_as_warm(run, i, stage))
    real = warm.filter(stage => row.kelvin[stage] is not none)
    if (real + warm).first() is some(stage) {
      expected = WarmReading { time: row.time, stage, is_missing: real.is_empty() }
    }
  }

  expect last_warm_reading(all_fitted(run)) == expected

  prediction = decide(plate(List.filled(9, 3.0)), samples_of(run))
  expect prediction == match expected {
    none => :at(0)
    some(warm) if warm.time == (rows.size - 1) * 60 => :contradicted
    some(warm) => :at(warm.time + 60)
  }
}

// The fit is cold throughout, and ends after the first minute.
fn predict_with_later(rows: Str) -> Prediction {
  run = parser.parse("t,plate,mixing\n" + rows).split_after(60)
  predict([stage_from(3.0, 3.0), stage_from(3.0, 3.0)], run)
}

test "a plate at 4 K after the fitted rows holds the time back" {
  expect predict_with_later("0:0:0,3,9\n0:2:0,3.999,9\n0:3:0,3,9") == :at(0)
  expect predict_with_later("0:0:0,3,9\n0:2:0,4,9\n0:3:0,3,9") == :at(140)
  expect predict_with_later("0:0:0,3,9\n0:2:0,4,9\n0:3:0,3,9\n0:4:0,5,9\n0:5:0,3,9") == :at(260)
  expect predict_with_later("0:0:50,4,9\n0:1:0,3,9\n0:1:9,4,9\n0:3:0,3,9") == :at(70)
  expect predict_with_later("0:0:50,4,9\n0:1:0,3,9\n0:1:10,4,9\n0:3:0,3,9") == :at(90)
}

test "a plate whose last real reading is warm leaves no time, though it isn't fitted" {
  ending = each("", "\n0:2:0,3,9", "\n0:3:0,,9")
  expect predict_with_later("0:0:0,3,9\n0:2:0,4,9{ending}") == :contradicted
}

test "after the fitted rows, a lower stage holds the time back, and a missing reading doesn't" {
  expect predict_with_later("0:0:0,3,9\n0:2:0,3,300\n0:3:0,,\n0:4:0,,10") == :contradicted
  expect predict_with_later("0:0:0,3,9\n0:2:0,3,10\n0:3:0,,\n0:4:0,,9.999\n0:5:0,,") == :at(140)
}

test "a stage that ends warm leaves no time, however long another holds it back" {
  expect predict_with_later("0:0:0,3,9\n0:2:0,3,10\n0:3:0,4,\n0:4:0,3,") == :contradicted
  expect predict_with_later("0:0:0,3,9\n0:2:0,4,9\n0:3:0,,10\n0:4:0,,9") == :contradicted
}

test "whatever follows the fitted rows, each stage holds the time back by itself" (seed: u16) {
  var rng = random.new(seed)
  cells = List.filled_by(rng.between(1, 6), _ => {
    [["", "3", "3", "4"][rng.below(4)], ["", "4", "4", "10"][rng.below(4)]]
  })

  var time = 0, ends_warm = false
  for stage, warm in ["4", "10"] {
    if cells.find_last_where(row => row[stage] == warm) is some(i) {
      time = max(time, (i + 2) * 60 + step_seconds)
      if cells[i + 1..].all(row => row[stage].is_empty()) { ends_warm = true }
    }
  }

  rows = List.filled_by(cells.size, i => "0:{i + 2}:0,{cells[i].join(",")}\n")
  expect predict_with_later("0:0:0,3,9\n" + rows.join(""))
    == if ends_warm { :contradicted } else { :at(Size(time)) }
}

test "later rows never give a time that the fitted ones withhold" {
  expect predict_with_later("0:0:0,3,10\n0:1:0,3,\n0:2:0,3,{each("", "9")}") == :contradicted
  expect predict_with_later("0:1:0,4,9\n0:1:20,4,9\n0:3:0,3,9") == :contradicted
}

test "a warm plate holds the time back even years after the fitted rows" {
  expect predict_with_later("0:0:0,3,9\n999999998:0:0,4,9\n999999999:59:59,3,9") is :at(time)
    and time > 999_999_998 * hour
}

test "the last warm reading is the topmost real one in the last later row that has any" {
  (later, time, stage) = each(
    ("0:1:0,5,9\n0:2:0,4,10\n0:3:0,,10\n0:4:0,3,", 180, 1),
    ("0:1:0,5,9\n0:2:0,4,10", 120, 0),
    ("0:4:0,3,", 0, 1),
  )

  run = parser.parse("t,a,b\n0:0:0,3,10\n{later}").split_after(0)
  expect last_warm_reading(run) == WarmReading { time, stage, is_missing: false }
}

// The fit is cold after a week, which is after the file ends.
fn predict_slowly(rows: Str, until_hour: Int) -> Prediction {
  slow = Stage { ..stage_from(295.0, 3.0), conductance: 0.08 }
  run = parser.parse("t,plate,mixing\n0:00:00,295,295\n" + rows)
    .split_after(timestamp.Seconds(until_hour * hour))
  predict([slow, slow], run)
}

test "a later stall needs a plate that's last read after the fit, at 4 K or above" {
  expect predict_slowly("50:00:00,4,90\n60:00:00,4,50\n61:00:00,,", each(0, 59)) == :stalls_later
  expect predict_slowly("50:00:00,4,90\n60:00:00,4,50\n61:00:00,,40", 60) is :at(_)
  expect predict_slowly("50:00:00,4,90\n60:00:00,3.999,50", 0) is :at(_)
  expect predict_slowly("50:00:00,5,90\n60:00:00,4,90", 0) is :at(_)
}

test "a later stall is also seen when all stages stop together" {
  expect predict_slowly("50:00:00,50,90\n60:00:00,7,8\n60:20:00,7,8", each(0, 60)) == :stalls_later
  expect predict_slowly("50:00:00,50,90\n60:00:00,7,9\n60:20:00,7,8", 0) is :at(_)
}

test "a later stall isn't the verdict if there's no time anyway" {
  expect predict_slowly("500:00:00,7,8\n600:00:00,7,8", 0) == :contradicted
}

// The fit is slower than the fridge and has no heat leak, so it gets cold after the file ends.
test "wherever the fit ends, a file that ends with its plate stalled gets no time" (seed: u8) {
  var rng = random.new(seed)
  healthy = drawn_fridge(edit rng)
    .map(stage => { Stage { ..stage, conductance: stage.conductance / 10.0 } })

  rise = 2.0 * 100.0.pow(rng.float())
  stalled = healthy.map(stage => {
    Stage { ..stage, conductance: stage.conductance * 20.0, floor: stage.floor + rise }
  })

  seconds = Size(2 * seconds_to_floors(stalled))
  run = exact_log(stalled, seconds).split_after(timestamp.Seconds(rng.below(seconds / 2)))
  expect predict(healthy, all_fitted(run.fitted)) is :at(_)
  expect predict(healthy, run) == :stalls_later
}
