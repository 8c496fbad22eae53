import server/scenarios { CommandResult, run_command }
import ./chain { Stage }
import ./fridges { hour, log_text, small_fridge }

fn with_tool(scene: fn()) {
  whole_run = log_text(small_fridge(), 8 * hour, (_, kelvin) => kelvin)
  scenarios.run(main, autostart: false, files: [("run.csv", whole_run)], scene)
}

fn refusal(exit_code: u8, message: Str) -> CommandResult {
  CommandResult { exit_code, stderr: "cooldown: {message}\n" }
}

const whole_report = """
  Fitted 97 rows, from 0:00:00 to 8:00:00.

  stage   capacity   knee  conductance    lag  start  floor  residual
               J/K      K          W/K      h      K      K     K rms
  plate       4000  65.00        1.200  1.481  295.0  3.200     0.000
  still       1500  50.00       0.6000  1.111  296.0  3.600     0.000
  mixing     900.0  80.00       0.2000  1.250  294.0  4.500     0.000

  Capacities are at 300 K. Each conductance leads to the stage above, or to the pulse tube.
  Both are scaled to the plate's capacity, which is given and not fitted.

  Slowest link between stages: still to mixing.
  Last reading that's too warm: plate, at 4:00:00.
  Condensing may start at 4:00:20.
  """

test "a whole run's report" with scenarios {
  with_tool(() => {
    expect run_command("run.csv") == CommandResult { stdout: whole_report + "\n" }
  })
}

// Each NAME.csv is a log, and NAME.txt is its report.
const runs = embed "../test/runs/"

fn run_file(name: Str) -> Text {
  (_, contents) = runs.first_where(file => file.0 == name) else panic("no such file")
  contents.utf8_lossy()
}

fn expect_report(name: Str) {
  scenarios.run(main, autostart: false, files: [("run.csv", run_file("{name}.csv"))], () => {
    expect run_command("run.csv") == CommandResult { stdout: run_file("{name}.txt") }
  })
}

test "a stalled run gets its floors, its values and no condensing time" with scenarios {
  expect_report(each("stall-45", "stall-140", "stall-160", "stall-220"))
}

test "a healthy run from another simulation gets its values and its time" with scenarios {
  expect_report("healthy")
}

test "a whole, healthy run gets its values and its slowest link" with scenarios {
  set_time_limit(120s)
  expect_report(
    each(
      "whole-three-stages",
      "whole-four-stages",
      "whole-five-stages",
      "whole-wrong-link",
      "whole-alike-knees",
      "whole-precooled",
    )
  )
}

test "knees that are far from copper's are found" with scenarios {
  expect_report("whole-far-knees")
}

test "each stage that's still warm and cooling has its floor in brackets" with scenarios {
  expect_report(each("first-hour", "cold-plate-only"))
}

test "a forecast that a heat leak will spoil is shown to rest on assumed floors" with scenarios {
  stages = small_fridge().map(stage => Stage { ..stage, floor: 12.0, start: 295.0 })
  input = log_text(stages, 3 * hour, (_, kelvin) => kelvin)
  with_tool(() => {
    printed = run_command("", input: input).stdout
    expect printed.lines()[4..7].all(line => line.contains(" (3.000) "))
    expect printed.count("Caution: floors in brackets are assumed.") == 1
  })
}

test "a warm reading late in the log holds the time back, and is pointed out" with scenarios {
  input = log_text(small_fridge(), 5 * hour, (_, kelvin) => kelvin)
    + "5:05:00,3.2,3.6,10\n5:10:00,3.2,3.6,4.5\n"
  with_tool(() => {
    expect run_command("", input: input).stdout.lines().last_items(2)
      == ["Last reading that's too warm: mixing, at 5:05:00.", "Condensing may start at 5:05:20."]
  })
}

test "a fit that was still improving when it stopped gets a caution" with scenarios {
  // One reading of the fall can't settle both a knee and a conductance, so the search only creeps.
  input = "t,plate\n0:00:00,295\n0:15:00,166.615\n"
    + List.filled_by(15, i => "{(i + 2) / 4}:{(i + 2) % 4 * 15}:00,4.5\n").join("")
  with_tool(() => {
    expect run_command("", input: input).stdout.lines().last_items(2) == [
      "Caution: the fit was still improving when it stopped.",
      "No condensing time: in the fit, plate doesn't settle below 4 K within a year.",
    ]
  })
}

test "a bad log is refused, and nothing is printed" with scenarios {
  with_tool(() => {
    expect run_command("", input: "t,a\n0:02:00,9\n0:01:00,8\n")
      == refusal(1, "line 3: the time goes backwards, from 0:02:00 to 0:01:00")
    expect run_command("-", input: "t,a\n0:02:00,9\n")
      == refusal(1, "a fit needs rows at six or more different times")
    expect run_command("missing.csv") == refusal(2, "\"missing.csv\": no such file or folder")
  })
}

test "the plate's capacity is a positive number" with scenarios {
  with_tool(() => {
    expect run_command("run.csv --plate-capacity {each("0", "-5", "nan", "inf")}").exit_code == 2
  })
}
