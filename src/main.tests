// The reports that the command prints. Its tests of stalls, missing readings, refusals and the
// fitted rows are in files of those names.
import random
import server/scenarios { CommandResult, run_command }
import ./command { expect_report, refusal, run_file, with_tool }
import ./fridges { drawn_fridge, exact_text, hour, noisy_text, seconds_to_floors, small_fridge }
import ./plain_chain { step_seconds }
import ./printed { printed_stages }

// ## Whole runs

const whole_report = """
  Fitted 97 rows, from 0:00:00 to 8:00:00.

  stage   capacity   knee  conductance    lag  start  floor  residual
               J/K      K          W/K      h      K      K     K rms
  plate       4000  65.00        1.200  1.481  295.0  3.200     0.000
  still       1500  50.00       0.6000  1.111  296.0  3.600     0.000
  mixing     900.0  80.00       0.2000  1.250  294.0  4.500     0.000

  Capacities are at 300 K. Each conductance leads to the stage above, or to the pulse tube.
  Both are scaled to the plate's capacity, which is given and not fitted.

  Slowest link between stages: still to mixing.
  Last reading that's too warm: plate, at 4:00:00.
  Condensing may start at 4:00:20.
  """

test "a whole run's report" with scenarios {
  with_tool(() => {
    expect run_command("run.csv") == CommandResult { stdout: whole_report + "\n" }
  })
}

test "a clock that starts at 100 hours moves the times, and nothing else" with scenarios {
  input = exact_text(small_fridge(), 8 * hour).trim().replace("\n", "\n10")
  later = whole_report
    .replace("from 0:00:00 to 8:00:00", "from 100:00:00 to 108:00:00")
    .replace("at 4:00:", "at 104:00:")
  with_tool(() => {
    expect run_command("", input: input) == CommandResult { stdout: later + "\n" }
  })
}

test "a healthy run from another simulation gets its values and its time" with scenarios {
  expect_report("healthy")
}

test "a whole, healthy run gets its values and its slowest link" with scenarios {
  set_time_limit(120s)
  expect_report(
    each(
      "whole-three-stages",
      "whole-four-stages",
      "whole-five-stages",
      "whole-wrong-link",
      "whole-alike-knees",
      "whole-precooled",
    )
  )
}

test "knees that are far from copper's are found" with scenarios {
  expect_report("whole-far-knees")
}

// ## Cautions

test "each stage that's still warm and cooling has its floor in brackets" with scenarios {
  expect_report(each("first-hour", "cold-plate-only"))
}

test "a fit that was still improving when it stopped gets a caution" with scenarios {
  // One reading of the fall can't settle both a knee and a conductance, so the search only creeps.
  input = "t,plate\n0:00:00,295\n0:15:00,166.615\n"
    + List.filled_by(15, i => "{(i + 2) / 4}:{(i + 2) % 4 * 15}:00,4.5\n").join("")
  with_tool(() => {
    expect run_command("", input: input).stdout.lines().last_items(2) == [
      "Caution: the fit was still improving when it stopped.",
      "No condensing time: in the fit, plate doesn't settle below 4 K within a year.",
    ]
  })
}

// ## The condensing time

test "a warm reading late in the log holds the time back, and is pointed out" with scenarios {
  input = exact_text(small_fridge(), 5 * hour) + "5:05:00,3.2,3.6,10\n5:10:00,3.2,3.6,4.5\n"
  with_tool(() => {
    expect run_command("", input: input).stdout.lines().last_items(2)
      == ["Last reading that's too warm: mixing, at 5:05:00.", "Condensing may start at 5:05:20."]
  })
}

test "a log that ends seconds before the fridge is cold gets its time" with scenarios {
  input = exact_text(small_fridge(), 4 * hour) + "4:00:01,4.288,6.813,12.432\n"
  with_tool(() => {
    expect run_command("", input: input).stdout.lines().last()
      == "Condensing may start at 4:00:20, which is 0:00:19 after the log ends."
  })
}

fn seconds_of(time: Str) -> Int {
  fields = time.split(':').map(field => field.to_int() else panic("not a number"))
  fields[0] * 3600 + fields[1] * 60 + fields[2]
}

fn printed_seconds(report: Str) -> Int {
  rest = report.cut_text("Condensing may start at ").1 else panic("no time")
  seconds_of(rest.cut('.').0.cut(',').0)
}

fn is_too_warm(kelvin: [F64]) -> Bool { kelvin[0] >= 4.0 or kelvin.any(stage => stage >= 10.0) }

fn last_warm_row_seconds(csv: Str) -> Int {
  row = csv.lines()[1..].map(line => line.split(',').list()).last_where(cells => {
    is_too_warm(cells[1..].map(cell => cell.to_float() else panic("not a number")))
  }) else panic("the first row is warm")

  seconds_of(row[0])
}

// The log ends anywhere from halfway through the cooling to well after it, so some times are
// forecasts.
test "the printed values, simulated again, get cold at the printed time" (seed: u8) with scenarios {
  set_time_limit(120s)
  var rng = random.new(seed)
  stages = drawn_fridge(edit rng)
  seconds = Size(seconds_to_floors(stages) * rng.between(50, 130) / 100)
  noise = if seed % 2 == 0 { 0.0 } else { 0.002 }
  input = noisy_text(stages, seconds, noise, edit rng, 120)
  scenarios.run(main, autostart: false, () => {
    report = run_command("", input: input).stdout
    found = printed_stages(report)
    expect found.size == stages.size
    steps = plain_chain.cool_to_floors(found)
    last_warm_step =
      steps.find_last_where(kelvin => is_too_warm(kelvin)) else panic("it starts warm")
    last_warm_row = last_warm_row_seconds(input)
    expected = (max(last_warm_step, last_warm_row / step_seconds) + 1) * step_seconds

    // Rounding the values to four digits can move the crossing by 0.1%, and so into another step.
    time = printed_seconds(report)
    expect (time - expected).abs() <= step_seconds + expected / 1000
    expect time > last_warm_row
  })
}

// ## Options, and a logger's own file

test "the help gives every option" with scenarios {
  with_tool(() => {
    help = run_command("--help").stdout
    for option in [
      "--plate-capacity J_PER_K",
      "--stages NAMES",
      "--missing TEXT",
      "--from TIME",
      "--until TIME",
    ] {
      expect help.contains(option)
    }
  })
}

test "--plate-capacity sets the scale" with scenarios {
  expect_report("plate-capacity", "--plate-capacity 6200")
}

test "a spreadsheet's export is read from standard input" with scenarios {
  with_tool(() => {
    expect run_command("-", input: run_file("spreadsheet.csv"))
      == CommandResult { stdout: run_file("spreadsheet.txt") }
  })
}

test "--stages picks the stages out of a logger's columns" with scenarios {
  input = exact_text(small_fridge(), 8 * hour).lines().map(line => {
    cells = line.split(',').list()
    "{cells[0]},{cells[3]},idle,{cells[1]},{cells[2]}{",-1".repeat(9)}\n"
  })

  with_tool(() => {
    expect run_command("--stages ' plate, still ,mixing'", input: input.join(""))
      == CommandResult { stdout: whole_report + "\n" }
    expect run_command("--stages 'plate,Mischkammer (µK)' run.csv")
      == refusal(1, "line 1: no column after the time is named \"Mischkammer (µK)\"")
  })
}

test "a quote in a note is plain text" with scenarios {
  with_tool(() => {
    printed = run_command("--stages plate,still,mixing", input: run_file("quoted-notes.csv")).stdout
    expect printed.starts_with("Fitted 73 rows, from 0:00:00 to 6:00:00.\n")
  })
}
