// cooldown [--plate-capacity J_PER_K] [--stages NAMES] [--missing TEXT] [--from TIME]
//   [--until TIME] [LOG]
import cli
import io
import system
import ./chain
import ./condensing
import ./fit
import ./log
import ./parser
import ./report
import ./timestamp

type Capacity = F64 where it > 0.0, "must be above 0"

type StageList = Text
  where names_in(it).all(name => not name.is_empty()), "has an empty name",
    Set.of(names_in(it)).size == names_in(it).size, "repeats a name",
    names_in(it).size <= log.max_stages, "has more than 8 names"

fn names_in(list: Str) -> List<Text> { list.split(',').map(name => "{name.trim()}") }

type Time = Text
  where timestamp.parse(it) is not none,
    "must be hours:minutes:seconds, with minutes and seconds under 60"

fn seconds_in(time: Time) -> timestamp.Seconds {
  timestamp.parse(time) else panic("a Time is a timestamp")
}

// Fits a chain of stages to a dilution refrigerator's cooldown log, and predicts when condensing
// may start. The log is CSV with a header. Each row has hours:minutes:seconds, and then each
// stage's temperature in kelvin, from the pulse-tube plate down to the mixing chamber.
data Options {
  log: cli.FileOrDash?,  // the log, or else standard input
  plate_capacity: Capacity = 4000.0,  // the plate's heat capacity at 300 K, which sets the scale
  stages: StageList?,  // the stages' columns from the plate down, with commas between
  missing: List<cli.AnyText>,  // the logger's marker for a missing reading, besides a blank or 0
  from: Time = "0:00:00",  // fit only the rows at or after this timestamp
  until: Time?,  // fit only the rows at or before this timestamp
}
  where until is not some(end) or seconds_in(from) <= seconds_in(end),
    "--until is earlier than --from"

Options is cli.Cli {
  log as "LOG",
  plate_capacity as "--plate-capacity J_PER_K",
  stages as "--stages NAMES",
  missing as "--missing TEXT",
  from as "--from TIME",
  until as "--until TIME"
}

// Apart from the help, all that's printed is the report on the parsed log's fitted part, with its
// fit and the time that they predict. The fit is given no later row, and the prediction all of
// them.
claim never uses Stdout except [io.write_stdout, cli.read, cli.report]

claim before io.write_stdout(output) {
  any log.Log.starting_at(whole, _) returned begun {
    any log.Log.split_after(unsplit, _) returned split {
      any fit.to_log(fitted_to, _) returned best {
        (any parser.parse(_, _) returned parsed { identical(parsed, whole) })
          and identical(unsplit, begun)
          and identical(fitted_to, split.fitted)
          and condensing.predict(best.stages, split) returns prediction
          and output == report.text(split, best, prediction)
      }
    }
  }
}

fn run(options: Options) -> Text {
  // A logger may name its columns in an old encoding, and that's no reason to refuse its numbers.
  text = io.reader_or_stdin(options.log?.path()).read_all().utf8_lossy()
  layout = parser.Layout {
    stages: options.stages.map(list => names_in(list)),
    markers: options.missing.map(marker => marker.text()),
  }

  from = seconds_in(options.from)
  until = options.until.map(time => seconds_in(time)) else timestamp.latest
  split = parser.parse(text, layout).starting_at(from).split_after(until)
  best = fit.to_log(split.fitted, options.plate_capacity)
  report.text(split, best, condensing.predict(best.stages, split))
}

fn main() -> u8 {
  options = cli.read<Options>("cooldown") catch e { return cli.report(e) }
  output = run(options) catch e {
    return match e {
      parser.BadLine(bad_line) => io.report(1, "cooldown: {bad_line}")
      fit.Problem(problem) => io.report(1, "cooldown: {problem.message}")
      fit.TooFewReadings(stage) =>
        io.report(1, "cooldown: too few readings for {system.unquoted_line(stage.name)}")
      chain.Diverged(_) => io.report(1, "cooldown: the fitted values are too extreme to forecast")
      io.Error(error) => io.report(2, "cooldown: {error}")
    }
  }

  io.write_stdout(output) catch e { return io.report(3, "cooldown: output was lost: {e}") }
  0
}
