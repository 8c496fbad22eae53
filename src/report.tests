import random
import ./fridges {
  all_fitted, exact_log, exact_text, hour, leaky_fridge, log_text, noisy_text, small_fridge,
}
import ./parser
import ./printed { column, is_bracketed, number_in }

expect four_digits(4000.0) == "4000"
expect four_digits(123_456.7) == "123457"
expect four_digits(0.012_345_6) == "0.01235"
expect four_digits(2.5e-9) == "2.500e-9"
expect four_digits(2.5e12) == "2.500e12"

test "a positive value prints as a positive number that's close to it" (value: F64) {
  if not (value > 0.0 and value.is_finite()) { return }
  printed = four_digits(value).to_float() else panic("not a number")
  expect printed > 0.0 and printed.is_near(value, value * 1e-3)
}

test "the slowest link counts all that hangs below it" {
  var stages = small_fridge()
  expect slowest_link(stages) == 2
  stages[1].conductance = 0.5
  expect slowest_link(stages) == 1
  expect slowest_link(stages[..1]) is none
}

test "each verdict" {
  run = all_fitted(parser.parse("t,plate,\n1:00:00,9,9"))
  expect verdict(run, :at(3600)) == "Condensing may start at 1:00:00.\n"
  expect verdict(run, :at(93_620))
    == "Condensing may start at 26:00:20, which is 25:00:20 after the log ends.\n"
  expect verdict(run, :stays_warm(0))
    == "No condensing time: in the fit, plate doesn't settle below 4 K within a year.\n"
  expect verdict(run, :stays_warm(1))
    == "No condensing time: in the fit, stage 2 doesn't settle below 10 K within a year.\n"
  expect verdict(run, :contradicted)
    == "No condensing time: the fit is cold enough by the log's last row, but that row isn't.\n"
  expect verdict(run, :stalls_later)
    == "No condensing time: after the fitted rows, plate has leveled off at 4 K or above.\n"
}

test "the log ends at the file's last row, even if that isn't fitted and has no readings" {
  run = parser.parse("t,plate\n1:00:00,9\n2:00:00,3\n3:00:00,").split_after(hour)
  expect verdict(run, :at(2 * hour)) == "Condensing may start at 2:00:00.\n"
  expect verdict(run, :at(3 * hour)) == "Condensing may start at 3:00:00.\n"
  expect verdict(run, :at(3 * hour + 1))
    == "Condensing may start at 3:00:01, which is 0:00:01 after the log ends.\n"
}

fn report_on(csv: Str) -> Text {
  run = parser.parse(csv)
  text(all_fitted(run), fit.to_log(run, 4000.0), :contradicted)
}

test "values that a short log can't pin down are marked" {
  var rng = random.new(1)
  printed = report_on(log_text(small_fridge(), 1800, (_, kelvin) => kelvin + rng.normal()))
  expect printed.lines().any(line => line.starts_with("mixing") and line.has('~'))
  expect printed.contains("Caution: values marked ~")
}

test "a stage that the fit can't follow is named" {
  var rng = random.new(1)
  printed = report_on(log_text(small_fridge(), 2 * hour, (stage, kelvin) => {
    if stage == 1 { kelvin + 4.0 * rng.normal() } else { kelvin }
  }))

  expect printed.lines().filter(line => line.contains("poorly"))
    == ["Caution: the fit follows still poorly, by over 2 K rms."]
}

type FloorKelvin = Int where 12 <= it <= 270
type Rows = Int where 6 <= it <= 60

const assumed_floors_line = "Caution: floors in brackets are assumed. If one is wrong, so are the other values and any forecast."

// These fridges never get near 3 K, so a floor down there can only be the assumed one.
test "wherever a log ends, just the floors that were assumed are in brackets" (
  floor: FloorKelvin,
  rows: Rows,
  seed: u8,
) {
  set_time_limit(120s)
  var rng = random.new(seed)
  stages = leaky_fridge(295.0, F64(floor))
  printed = report_on(noisy_text(stages, (rows - 1) * 300, 0.002, edit rng))
  cells = column(printed, "floor")
  expect cells.size == 2 and cells.all(cell => is_bracketed(cell) == (number_in(cell) < 4.0))

  caution_lines = printed.lines().filter(line => line.starts_with("Caution"))
  has_brackets = cells.any(cell => is_bracketed(cell))
  expect caution_lines.count(line => line == assumed_floors_line)
    == if has_brackets { 1 } else { 0 }
  expect not has_brackets or caution_lines[0] == assumed_floors_line
}

test "in the longest chain, every floor below a weak link is in brackets, and none above it" {
  set_time_limit(120s)
  weak = each(0, 3, 7, 8)
  weak_conductance = if weak == 0 { 0.1 } else { 0.01 }  // The plate has to cool by over 2%.
  stages = List.filled_by(log.max_stages, i => {
    conductance = if i == weak { weak_conductance } else { 16.0 }
    Stage { capacity: 1000.0, knee: 65.0, conductance, floor: 20.0, start: 295.0 }
  })

  printed = report_on(exact_text(stages, 2 * hour))
  expect column(printed, "floor").map(cell => is_bracketed(cell))
    == List.filled_by(8, i => i >= weak)
  expect printed.lines().has(assumed_floors_line) == (weak < 8)
}

test "a stage below the plate may be held up too, but not if its own floor is assumed" {
  var stages = small_fridge()
  stages[1].floor = 15.0
  stages[2].conductance = 0.0005
  run = exact_log(stages, 4 * hour)
  fitted = fit.to_log(run, 4000.0)
  expect fitted.is_floor_assumed == [false, false, true]
  expect text(all_fitted(run), fitted, :stays_warm(1)).lines().last_items(2) == [
    "Caution: still may only be held up by mixing, which hasn't leveled off. Log for longer before you call this a stall.",
    "No condensing time: in the fit, still doesn't settle below 10 K within a year.",
  ]
  expect not text(all_fitted(run), fitted, :stays_warm(2)).contains("held up")
}

test "a floor that loses its brackets below 10 K is really fitted" {
  // The log ends with the stage at about 9 K, and still falling.
  stages = [Stage { capacity: 4000.0, knee: 1.0, conductance: 2.0, floor: 5.0, start: 295.0 }]
  printed = report_on(exact_text(stages, 8700))
  expect column(printed, "floor") == ["5.000"]
}

const assumed_starts_line = "Caution: starts in brackets are assumed. If one is wrong, so are the other values and any forecast."

test "a start that the first row lacks is in brackets, with its caution after the floors'" {
  var rng = random.new(1)
  (late, below) = each((1, 295.0), (2, 293.9))
  printed = report_on(log_text(small_fridge(), 2400, (stage, kelvin) => {
    if stage == late and kelvin > below { 0.0 } else { kelvin + rng.normal() }
  }))

  expect column(printed, "start").map(cell => is_bracketed(cell))
    == List.filled_by(3, i => i == late)
  expect printed.contains(
    "\n{assumed_floors_line}\n{assumed_starts_line}\nCaution: values marked ~"
  )
}

test "the caution on a cold start goes by the plate's first reading alone" {
  var rng = random.new(1)
  (plate, still) = each((80.0, 200.0), (80.001, 200.0), (20.0, 0.0), (200.0, 50.0))
  var stages = leaky_fridge(plate, 3.0)
  stages[1].start = max(still, plate)
  printed = report_on(log_text(stages, 1800, (stage, kelvin) => {
    if kelvin == stages[stage].start { [plate, still][stage] } else { kelvin + 0.1 * rng.normal() }
  }))

  expect printed.count("Caution: the fit begins with the plate at 80 K or below")
    == if plate <= 80.0 { 1 } else { 0 }
}
