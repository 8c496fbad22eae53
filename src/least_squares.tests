import random

const vague = Prior { center: 0.0, spread: 10.0 }

// Compares `a * exp(-b * t)` with `5 * exp(-0.7 * t)`. Any further unknowns have no effect.
fn decay(values: [F64]) -> Sums {
  var sums = Sums.new(values.size)
  for step in 0..20 {
    time = F64(step) / 4.0
    fall = (-values[1] * time).exp()
    var slopes = List.filled(values.size, 0.0)
    slopes[0] = fall
    slopes[1] = -time * values[0] * fall
    sums.add(values[0] * fall - 5.0 * (-0.7 * time).exp(), slopes)
  }

  sums
}

fn from_priors(priors: [Prior], measure: fn([F64]) -> Sums?) -> Solution? {
  minimize(priors.map(prior => prior.center), priors, measure)
}

test "exact data gives exact values, whatever the priors" {
  solution = from_priors([vague, vague], values => decay(values)) else panic("no solution")
  expect solution.has_converged
  expect solution.values[0].is_near(5.0, 1e-6) and solution.values[1].is_near(0.7, 1e-6)
}

test "an unknown with no effect stays at its prior" {
  priors = [vague, vague, Prior { center: 2.0, spread: 1.0 }]
  solution = from_priors(priors, values => decay(values)) else panic("no solution")
  expect solution.values[2] == 2.0
  expect solution.spreads[2] == 1.0 and solution.spreads[0] < 1e-3
}

test "if the curvature has no inverse, no value looks settled" {
  point = Point {
    values: [0.0, 0.0],
    cost: 0.0,
    gradient: [0.0, 0.0],
    curvature: [[1.0], [1.0, 1.0]],
  }

  expect point.solution(1, has_converged: true).spreads == [F64.infinity(), F64.infinity()]
}

test "a value may be off by as much as it differs in any fit that's about as good" {
  var best = Solution {
    values: [0.0, 0.0],
    spreads: [0.1, 0.1],
    cost: -50.0,
    iterations: 1,
    has_converged: true,
  }

  (cost, spread) = each((-90.0, 2.0), (-46.0, 2.0), (-45.9, 0.1))
  best.allow_for(Solution { ..best, values: [0.05, -2.0], cost })
  expect best.values == [0.0, 0.0] and best.spreads == [0.1, spread]
}

test "a search that's cut short says so" {
  solution =
    minimize([0.0, 0.0], [vague, vague], values => decay(values), 2) else panic("no solution")
  expect solution.iterations == 2 and not solution.has_converged
}

test "a search that starts at the answer stops at once" {
  priors = [Prior { center: 5.0, spread: 1.0 }, Prior { center: 0.7, spread: 1.0 }]
  solution = from_priors(priors, values => decay(values)) else panic("no solution")
  expect solution.iterations == 1 and solution.has_converged
}

test "the search stays where the model can be evaluated" {
  solution = from_priors([vague, vague], values => if values[0] < 4.0 {
    decay(values)
  } else {
    none
  }) else panic("no solution")

  expect 3.9 < solution.values[0] < 4.0
}

test "a start that can't be evaluated gives no solution" {
  expect from_priors([vague], _ => none) is none
  expect from_priors([vague, Prior { center: -1000.0, spread: 1.0 }], values => decay(values))
    is none
}

test "a solved system gives back its target" (seed: u64) {
  var rng = random.new(seed)
  size = rng.between(1, 8)
  var sums = Sums.new(size)
  for _ in 0..5 {
    sums.add(rng.normal(), List.filled_by(size, _ => rng.normal()))
  }

  x = solve(cholesky(sums.curvature, 0.5) else panic("not definite"), sums.gradient)
  for i in 0..size {
    var product = 0.5 * x[i]
    for j in 0..size { product += sums.curvature[max(i, j)][min(i, j)] * x[j] }
    expect product.is_near(sums.gradient[i], 1e-9)
  }
}

expect cholesky([[1.0], [2.0, 1.0]], 0.0) is none

// The valley follows y = x * x, and is lowest at (1, 1).
fn bent_valley(values: [F64]) -> Sums {
  var sums = Sums.new(2)
  for _ in 0..50 {
    sums.add(1000.0 * (values[1] - values[0] * values[0]), [-2000.0 * values[0], 1000.0])
    sums.add(values[0] - 1.0, [1.0, 0.0])
  }

  sums
}

test "corrections get around a narrow bend where plain steps only creep" {
  corrections = each(0, 8)
  solution = minimize([-1.0, 1.0], [vague, vague], values => bent_valley(values), 40, corrections)
    else panic("no solution")
  expect solution.values.all(value => value.is_near(1.0, 1e-4)) == (corrections > 0)
}
