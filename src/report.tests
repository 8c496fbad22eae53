import ./fridges { small_fridge }

expect four_digits(4000.0) == "4000"
expect four_digits(123_456.7) == "123457"
expect four_digits(0.012_345_6) == "0.01235"
expect four_digits(2.5e-9) == "2.500e-9"
expect four_digits(2.5e12) == "2.500e12"

test "a positive value prints as a positive number that's close to it" (value: F64) {
  if not (value > 0.0 and value.is_finite()) { return }
  printed = four_digits(value).to_float() else panic("not a number")
  expect printed > 0.0 and printed.is_near(value, value * 1e-3)
}

test "the slowest link counts all that hangs below it" {
  var stages = small_fridge()
  expect slowest_link(stages) == 2
  stages[1].conductance = 0.5
  expect slowest_link(stages) == 1
  expect slowest_link(stages[..1]) is none
}

test "each verdict" {
  run = log.parse("t,plate,\n1:00:00,9,9")
  expect verdict(run, :at(3600)) == "Condensing may start at 1:00:00.\n"
  expect verdict(run, :at(93_620))
    == "Condensing may start at 26:00:20, which is 25:00:20 after the log ends.\n"
  expect verdict(run, :stays_warm(0))
    == "No condensing time: in the fit, plate doesn't settle below 4 K within a year.\n"
  expect verdict(run, :stays_warm(1))
    == "No condensing time: in the fit, stage 2 doesn't settle below 10 K within a year.\n"
  expect verdict(run, :contradicted)
    == "No condensing time: the fit is cold enough by the log's last row, but that row isn't.\n"
}

test "a name can't control the terminal" {
  expect name(log.parse("t,\"a\u{1b}[2J\nb\""), 0).bytes.all(byte => byte >= ' ')
}
