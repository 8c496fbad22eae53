import random
import ./parser
import ./timestamp

// The rows of one stage. `kelvin` gives its reading at each of the minutes.
fn rows_at(minutes: [Int], kelvin: fn(F64) -> F64) -> List<Row> {
  rows = minutes.map(minute => "{timestamp.format(Size(minute * 60))},{kelvin(F64(minute))}\n")
  parser.parse("time,plate\n" + rows.join("")).rows
}

fn readings_at(minutes: [Int], kelvin: fn(F64) -> F64) -> List<Reading> {
  readings_in(rows_at(minutes, kelvin), 0)
}

fn minutes_to(end: Size) -> List<Int> { List.filled_by(end + 1, minute => minute) }

fn settling(floor: F64, minute: F64) -> F64 { floor + (295.0 - floor) * (-minute / 10.0).exp() }

test "noise doesn't hide a stall, however warm or cold it is" (seed: u8) {
  floor = each(5.0, 12.0, 150.0, 250.0, 280.0)
  var rng = random.new(seed)
  noisy = readings_at(minutes_to(200), minute => {
    settling(floor, minute) * (1.0 + 0.002 * rng.normal()) + 0.1 * rng.normal()
  })

  expect level_of(noisy) is some(level) and level.is_near(floor, 0.5)
}

test "a stage that cools steadily hasn't leveled off, however little it has fallen" (seed: u8) {
  fall = each(0.0, 1.0, 4.0, 7.0, 20.0, 50.0, 140.0, 290.0)
  var rng = random.new(seed)
  noisy = readings_at(minutes_to(100), minute => {
    (295.0 - fall * minute / 100.0) * (1.0 + 0.002 * rng.normal())
  })

  expect level_of(noisy) is none
}

test "a stage has to fall by over 2% to level off" {
  expect level_of(readings_at(minutes_to(100), minute => settling(289.0, minute))) is not none
  expect level_of(readings_at(minutes_to(100), minute => settling(289.2, minute))) is none
}

test "a fall of exactly 2% isn't cooling, however many rows show it" {
  (first, level) = each((300.0, 294.0), (295.0, 289.1), (100.0, 98.0), (45.0, 44.1))
  for end in 5..60 {
    expect not has_cooled(readings_at(minutes_to(end), minute => if minute == 0.0 {
      first
    } else {
      level
    }))

    expect has_cooled(readings_at(minutes_to(end), minute => if minute == 0.0 {
      first
    } else {
      level - 1e-6
    }))
  }
}

// The model reads the line between two rows in the middle of each of the last 20 minutes.
test "a stage has cooled if its average over the last fifth of the time is over 2% down" (
  seed: u8,
) {
  var rng = random.new(seed)
  minutes = ([0, 100] + List.filled_by(rng.between(4, 30), _ => rng.between(1, 99))).sorted()
  run = readings_at(minutes, minute => if minute == 0.0 {
    200.0
  } else {
    192.0 + 8.0 * rng.float()
  })

  var sum = 0.0
  for minute in 80..100 {
    second = minute * 60 + 30
    before = run.last_where(row => row.time < second) else panic("the first row is")
    after = run.first_where(row => row.time > second) else panic("the last row is")
    share = F64(second - before.time) / F64(after.time - before.time)
    sum += before.kelvin * (1.0 - share) + after.kelvin * share
  }

  expect has_cooled(run) == (sum / 20.0 < 196.0)
}

test "a cold stage that's still falling hasn't leveled off, though its fall is mostly over" {
  expect level_of(readings_at(minutes_to(100), minute => settling(20.0 - minute / 20.0, minute)))
    is none
}

test "a stage that's warming again hasn't leveled off" {
  expect level_of(readings_at(minutes_to(100), minute => settling(200.0 + minute / 2.0, minute)))
    is none
}

test "below half its first reading, a stage only has to hold for the last tenth of the time" {
  sudden = readings_at(minutes_to(100), minute => max(295.0 - 3.0 * minute, 25.0))
  expect level_of(sudden) == 25.0
}

test "the last tenth begins at the last row that's at or before nine tenths of the time" {
  start = each(0, 6000)
  for (minutes, row) in [
    (minutes_to(10), 9),
    (minutes_to(11), 9),
    (minutes_to(0) + [89, 90, 90, 91, 100], 3),
    (minutes_to(0) + [89, 91, 100], 1),
    (minutes_to(0) + [91, 100], 0),
  ] {
    expect late_reading(readings_at(minutes.map(minute => start + minute), _ => 45.0)) == row
  }
}

test "uneven rows neither make a stall nor hide one" {
  burst = minutes_to(5).map(i => i * 200) + minutes_to(30).map(i => 1000 + i / 2)
  expect level_of(readings_at(burst, minute => 295.0 - minute / 10.0)) is none

  gap = minutes_to(60) + [1000]
  expect level_of(readings_at(gap, minute => 295.0 - minute / 10.0)) is none
  expect level_of(readings_at(gap, minute => settling(220.0, minute))) is some(level)
    and level.is_near(220.0, 0.1)
}

// The stage follows straight lines between readings 100 minutes apart, so that more rows show
// nothing new. It falls quickly or slowly, until it stalls or the log ends.
test "logging faster for a while doesn't change whether or where a stage has leveled off" (
  seed: u8,
) {
  var rng = random.new(seed)
  floor = 4.0 + 200.0 * rng.float() * rng.float()
  ratio = 0.3 + 0.6 * rng.float()
  stall = rng.between(6, 12)
  readings = List.filled_by(12, i => floor + (295.0 - floor) * ratio.powi(min(i, stall)))

  sparse = minutes_to(10).map(i => i * 100)
  from = rng.between(0, 999)
  (start, end) = each((0, from), (from, 1000), (990, 1000), (from, min(from + 100, 1000)))
  dense = (sparse + minutes_to(1000)[start..end]).sorted()

  expected = level_of(readings_at(sparse, minute => between(readings, minute / 100.0)))
  found = level_of(readings_at(dense, minute => between(readings, minute / 100.0)))
  if expected is some(level) {
    expect found is some(same) and same.is_near(level, 1e-6)
  } else {
    expect found is none
  }
}

fn between(readings: [F64], position: F64) -> F64 {
  i = position.floor().to_int() else panic("it's finite")
  readings[i] + (readings[i + 1] - readings[i]) * (position - F64(i))
}

test "a stage that's still cooling has its floor assumed unless its last reading is below 10 K" {
  expect evidence_of(rows_at(minutes_to(10), minute => 19.9 - minute), 0) == :nearly_cold
  expect evidence_of(rows_at(minutes_to(10), minute => 20.0 - minute), 0) == :still_warm

  dip = rows_at(minutes_to(10), minute => if minute == 2.0 { 5.0 } else { 295.0 - minute })
  expect evidence_of(dip, 0) == :still_warm
}

// Both stages cool steadily for days, so neither has leveled off by itself. Then come `last_rows`.
fn plate_evidence(last_rows: Str) -> Evidence {
  evidence_of(parser.parse("t,a,b\n0:00:00,295,295\n90:00:00,50,50\n" + last_rows).rows, 0)
}

test "all stages level off together once each is below 20 K and has held to 2% for 20 minutes" {
  before = each("15,19.999", "15.3,20.398", "14.7,19.6")
  expect plate_evidence("100:00:00,{before}\n100:20:00,15,19.999") == :leveled_off(15.0)
}

test "one stage that's too warm, has moved or hasn't held for long enough stops that" {
  for last_rows in [
    "100:00:00,15,20\n100:20:00,15,20",
    "100:00:00,15.301,16\n100:20:00,15,16",
    "100:00:00,15,15.679\n100:20:00,15,16",
    "100:00:01,15,16\n100:20:00,15,16",
    "100:00:00,15,\n100:01:00,15,16\n100:20:00,15,16",
    "100:00:00,15,16\n100:19:00,15,16\n100:20:00,15,",
  ] {
    expect plate_evidence(last_rows) == :still_warm
  }

  unread = parser.parse("t,a,b\n0:00:00,295,\n100:00:00,15,{each("", "16")}\n100:20:00,15,")
  expect not has_fridge_stopped(unread.rows)
}

test "each stage holds by its own last reading, and the last that's 20 minutes before that" {
  for last_rows in [
    "99:00:00,40,16\n99:20:00,30,16\n100:00:00,15,\n100:20:00,15,\n101:00:00,,",
    "100:00:00,30,16\n100:00:00,15,16\n100:00:01,30,30\n100:20:00,15,16",
  ] {
    expect plate_evidence(last_rows) == :leveled_off(15.0)
  }
}
