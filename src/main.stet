// cooldown [--plate-capacity J_PER_K] [--stages NAMES] [LOG]
import cli
import io
import ./chain
import ./condensing
import ./fit
import ./log
import ./report

type Capacity = F64 where it > 0.0, "must be above 0"

type StageList = Text
  where names_in(it).all(name => not name.is_empty()), "has an empty name",
    Set.of(names_in(it)).size == names_in(it).size, "repeats a name",
    names_in(it).size <= log.max_stages, "has more than 8 names"

fn names_in(list: Str) -> List<Text> { list.split(',').map(name => "{name.trim()}") }

// Fits a chain of stages to a dilution refrigerator's cooldown log, and predicts when condensing
// may start. The log is CSV with a header. Each row has hours:minutes:seconds, and then each
// stage's temperature in kelvin, from the pulse-tube plate down to the mixing chamber.
data Options {
  log: cli.FileOrDash?,  // the log, or else standard input
  plate_capacity: Capacity = 4000.0,  // the plate's heat capacity at 300 K, which sets the scale
  stages: StageList?,  // the stages' columns from the plate down, with commas between
}

Options is cli.Cli {
  log as "LOG", plate_capacity as "--plate-capacity J_PER_K", stages as "--stages NAMES"
}

// Apart from the help, all that's printed is the report on the parsed log, with that log's fit and
// the time that they predict.
claim never uses Stdout except [io.write_stdout, cli.read, cli.report]

claim before io.write_stdout(output) {
  any log.parse(_, _) returned readings {
    any fit.to_log(fitted_to, _) returned fitted {
      identical(fitted_to, readings)
        and condensing.predict(fitted.stages, readings) returns prediction
        and output == report.text(readings, fitted, prediction)
    }
  }
}

fn run(options: Options) -> Text {
  // A logger may name its columns in an old encoding, and that's no reason to refuse its numbers.
  text = io.reader_or_stdin(options.log?.path()).read_all().utf8_lossy()
  readings = log.parse(text, log.Layout { stages: options.stages.map(list => names_in(list)) })
  fitted = fit.to_log(readings, options.plate_capacity)
  report.text(readings, fitted, condensing.predict(fitted.stages, readings))
}

fn main() -> u8 {
  options = cli.read<Options>("cooldown") catch e { return cli.report(e) }
  output = run(options) catch e {
    return match e {
      log.BadLine(bad_line) => io.report(1, "cooldown: {bad_line}")
      fit.Problem(problem) => io.report(1, "cooldown: {problem.message}")
      chain.Diverged(_) => io.report(1, "cooldown: the fitted values are too extreme to forecast")
      io.Error(error) => io.report(2, "cooldown: {error}")
    }
  }

  io.write_stdout(output) catch e { return io.report(3, "cooldown: output was lost: {e}") }
  0
}
