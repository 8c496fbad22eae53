// Made-up fridges and their logs, for the tests of several modules.
import random
import ./chain { Stage }
import ./log { Log, SplitLog }
import ./parser
import ./plain_chain { step_seconds }
import ./timestamp

pub const hour = 3600

// It's cold after about five hours, which keeps the tests quick.
pub fn small_fridge() -> List<Stage<F64>> {
  [
    Stage { capacity: 4000.0, knee: 65.0, conductance: 1.2, floor: 3.2, start: 295.0 },
    Stage { capacity: 1500.0, knee: 50.0, conductance: 0.6, floor: 3.6, start: 296.0 },
    Stage { capacity: 900.0, knee: 80.0, conductance: 0.2, floor: 4.5, start: 294.0 },
  ]
}

// A heat leak holds both stages at `floor`. They're there within about six hours.
pub fn leaky_fridge(start: F64, floor: F64) -> List<Stage<F64>> {
  [
    Stage { capacity: 4000.0, knee: 65.0, conductance: 2.0, floor, start },
    Stage { capacity: 1500.0, knee: 50.0, conductance: 0.6, floor, start },
  ]
}

// A healthy fridge at room temperature, with three to five stages and knees from 30 to 140 K. Its
// lags are 10 to 40 minutes, which keeps the tests quick.
pub fn drawn_fridge(edit rng: random.Rng) -> List<Stage<F64>> {
  var capacities: List<F64> = [4000.0]
  for _ in 1..rng.between(3, 5) { capacities.push(500.0 * 10.0.pow(rng.float())) }

  var stages = List<Stage<F64>>(), floor = 2.6 + rng.float()
  for i, capacity in capacities {
    knee = 30.0 + 110.0 * rng.float()
    conductance = capacities[i..].sum() / (600.0 + 1800.0 * rng.float())
    stages.push(Stage { capacity, knee, conductance, floor, start: 295.0 })
    floor += 0.5 * rng.float()
  }

  stages
}

// Its floors are the assumed ones, so they're no excuse for a wrong value.
pub fn usual_fridge(edit rng: random.Rng) -> List<Stage<F64>> {
  drawn_fridge(edit rng).map(stage => Stage { ..stage, floor: 3.0 })
}

pub fn seconds_to_floors(stages: [Stage<F64>]) -> Size {
  lowest = stages.size - 1
  steps = plain_chain.cool_to_floors(stages)
      .find_where(kelvin => kelvin[lowest] <= stages[lowest].floor + 0.01)
    else panic("the last step is nearer than that")
  steps * step_seconds
}

// Logs the stages every `interval` seconds, by the tests' own simulation. `read` turns a stage's
// temperature into its reading.
pub fn log_text(
  stages: [Stage<F64>],
  seconds: Size,
  read: fn(Size, F64) -> F64,
  interval: Size = 300,
) -> Text {
  require interval % step_seconds == 0

  names = ["plate", "still", "mixing", "shield", "sample", "filter", "mount", "probe"]
  steps = plain_chain.cool(stages, seconds)
  var text = "time,{names[..stages.size].join(",")}\n"
  for time in 0..=seconds by interval {
    readings = List.filled_by(stages.size, i => "{read(i, steps[time / step_seconds][i])}")
    text += "{timestamp.format(time)},{readings.join(",")}\n"
  }

  text
}

pub fn exact_text(stages: [Stage<F64>], seconds: Size, interval: Size = 300) -> Text {
  log_text(stages, seconds, (_, kelvin) => kelvin, interval)
}

// `noise` is each reading's standard deviation, as a share of it.
pub fn noisy_text(
  stages: [Stage<F64>],
  seconds: Size,
  noise: F64,
  edit rng: random.Rng,
  interval: Size = 300,
) -> Text {
  log_text(stages, seconds, (_, kelvin) => kelvin * (1.0 + noise * rng.normal()), interval)
}

pub fn exact_log(stages: [Stage<F64>], seconds: Size) -> Log {
  parser.parse(exact_text(stages, seconds))
}

// Each stage falls exponentially by itself, which no chain does.
pub fn unchained_log(floor: F64, hours: Size) -> Log {
  var text = "time,plate,still,mixing\n"
  for minute in 0..=hours * 60 by 5 {
    kelvin = [30.0, 40.0, 50.0].map(lag => "{floor + (295.0 - floor) * (-F64(minute) / lag).exp()}")
    text += "{minute / 60}:{minute % 60}:0,{kelvin.join(",")}\n"
  }

  parser.parse(text)
}

pub fn all_fitted(log: Log) -> SplitLog { log.split_after(timestamp.latest) }
