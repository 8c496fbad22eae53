// Made-up fridges and their logs, for the tests of several modules.
import ./chain { Stage }
import ./log { Log }
import ./timestamp

pub const hour = 3600

// It's cold after about five hours, which keeps the tests quick.
pub fn small_fridge() -> List<Stage<F64>> {
  [
    Stage { capacity: 4000.0, knee: 65.0, conductance: 1.2, floor: 3.2, start: 295.0 },
    Stage { capacity: 1500.0, knee: 50.0, conductance: 0.6, floor: 3.6, start: 296.0 },
    Stage { capacity: 900.0, knee: 80.0, conductance: 0.2, floor: 4.5, start: 294.0 },
  ]
}

// A heat leak holds both stages at `floor`. They're there within about six hours.
pub fn leaky_fridge(start: F64, floor: F64) -> List<Stage<F64>> {
  [
    Stage { capacity: 4000.0, knee: 65.0, conductance: 2.0, floor, start },
    Stage { capacity: 1500.0, knee: 50.0, conductance: 0.6, floor, start },
  ]
}

// Logs the stages every five minutes. `read` turns a stage's temperature into its reading.
pub fn log_text(stages: [Stage<F64>], seconds: Size, read: fn(Size, F64) -> F64) -> Text {
  names = ["plate", "still", "mixing"]
  times = List.filled_by(seconds / 300 + 1, i => Size(i * 300))
  var text = "time,{names[..stages.size].join(",")}\n"
  chain.sample(stages, times, (index, temperatures) => {
    readings = List.filled_by(stages.size, i => "{read(i, temperatures.kelvin[i])}")
    text += "{timestamp.format(times[index])},{readings.join(",")}\n"
  })

  text
}

pub fn exact_log(stages: [Stage<F64>], seconds: Size) -> Log {
  log.parse(log_text(stages, seconds, (_, kelvin) => kelvin))
}
