import ./fridges { exact_log, hour, small_fridge }

test "the duals' derivatives match finite differences" {
  logs = unknowns.from_stages(small_fridge())
  times: List<Size> = [hour, 3 * hour + 7, 4 * hour, 7 * hour]
  var exact = List<List<Dual<F64, 15>>>()
  chain.sample(stages_of(variables<15>(logs)), times, (_, at) => exact.push(copy at.kelvin[..3]))

  for unknown in 1..logs.size {
    var slopes = List.filled(times.size, [0.0; 3])
    for nudge in [-1e-6, 1e-6] {
      var nudged = copy logs
      nudged[unknown] += nudge
      chain.sample(unknowns.to_stages(nudged), times, (index, at) => {
        for i in 0..3 { slopes[index][i] += at.kelvin[i] / (2.0 * nudge) }
      })
    }

    for index, row in exact {
      for i, kelvin in row { expect kelvin.d[unknown].is_near(slopes[index][i], 1e-4) }
    }
  }
}

test "carrying fewer derivatives changes no sum, however long the chain is" {
  stages = List.filled(each(1..=max_stages), small_fridge()[0])
  run = exact_log(stages, 1500)
  logs = unknowns.from_stages(stages).map(value => value + 0.01)
  expect measure(run, logs, :whole_range) == measure_with<max_unknowns>(run, logs, :whole_range)
}
