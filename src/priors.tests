import ./fridges { hour, log_text, small_fridge }
import ./parser

test "a link to a stage that's only read when cold isn't taken for a quick one" {
  late = each(1, 2)
  run = parser.parse(log_text(small_fridge(), 8 * hour, (stage, kelvin) => {
    if stage == late and kelvin >= 10.0 { 0.0 } else { kelvin }
  }))

  for stage in 1..3 { expect 0.5 < rough_lag(run, stage) / F64(hour) < 2.0 }
}
