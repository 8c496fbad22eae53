// Runs the whole command on a simulated machine, for the tests of several modules.
import server/scenarios { CommandResult, run_command }
import ./fridges { exact_text, hour, small_fridge }
import ./main

pub fn with_tool(scene: fn()) {
  whole_run = exact_text(small_fridge(), 8 * hour)
  scenarios.run(main.main, autostart: false, files: [("run.csv", whole_run)], scene)
}

pub fn refusal(exit_code: u8, message: Str) -> CommandResult {
  CommandResult { exit_code, stderr: "cooldown: {message}\n" }
}

// Each NAME.csv is a log, and NAME.txt is its report, unless it's refused.
const runs = embed "../test/runs/"

pub fn run_file(name: Str) -> Text {
  (_, contents) = runs.first_where(file => file.0 == name) else panic("no such file")
  contents.utf8_lossy()
}

pub fn expect_report(name: Str, options: Str = "") {
  scenarios.run(main.main, autostart: false, files: [("run.csv", run_file("{name}.csv"))], () => {
    expect run_command("{options} run.csv") == CommandResult { stdout: run_file("{name}.txt") }
  })
}
