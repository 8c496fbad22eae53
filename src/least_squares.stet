// Nonlinear least squares by the Levenberg-Marquardt method, with a prior on each unknown.
//
// It minimizes `evidence * ln(mean square of the residuals) + sum of squared deviations from the
// priors`. So the closer the model fits, the less the priors count, and an unknown that the data
// says nothing about stays near its prior.

// What's expected of an unknown before seeing the data: about `center`, give or take `spread`.
pub data Prior { center: F64, spread: F64 }

// The sums over the residuals that a Gauss-Newton step needs.
pub type Sums {
  count: F64 = 0.0,
  squares: F64 = 0.0,
  gradient: List<F64>,
  curvature: List<List<F64>>,  // the lower triangle
}

pub fn Sums.new(unknowns: Size) -> Sums {
  Sums {
    gradient: List.filled(unknowns, 0.0),
    curvature: List.filled_by(unknowns, i => List.filled(i + 1, 0.0)),
  }
}

// `slopes` holds the residual's derivative with respect to each unknown.
pub fn Sums.add(edit self, residual: F64, slopes: [F64]) {
  require slopes.size == @gradient.size

  @count += 1.0
  @squares += residual * residual
  for i, slope in slopes {
    @gradient[i] += slope * residual
    for j, edit cell in @curvature[i] { cell += slope * slopes[j] }
  }
}

pub data Solution {
  values: List<F64>,
  spreads: List<F64>,  // how far off each value may be, as a standard deviation
  cost: F64,
  iterations: Size,
  has_converged: Bool,
}

// A fit whose cost is at most this far above another's is within two standard deviations of it.
const rival_cost = 4.0

// The curvature only shows the valley that a solution lies in. If `other` fits about as well, or
// better, each value may also be off by as much as the two differ.
pub fn Solution.allow_for(edit self, other: Solution) {
  if other.cost > @cost + rival_cost { return }
  for i, value in other.values { @spreads[i] = max(@spreads[i], (value - @values[i]).abs()) }
}

// A model's errors last for hours, so thousands of residuals are worth far fewer independent ones.
const max_evidence = 100.0

// This keeps the logarithm finite when the fit is perfect.
const least_mean_square = 1e-10

pub const max_iterations = 300
const max_damping = 1e12
const max_move = 1.0  // for one unknown in one step
const negligible_gain = 1e-3
const rounding_gain = 1e-8

// `measure` returns none where the model can't be evaluated, and so does this if that's so at
// `start`. A step that goes uphill gets up to `corrections` more to bring it back down.
pub fn minimize(
  start: [F64],
  priors: [Prior],
  measure: fn([F64]) -> Sums?,
  limit: Size = max_iterations,
  corrections: Size = 0,
) -> Solution? {
  var best = try Point.of(start, try measure(start), priors)
  var damping = 1.0
  for iteration in 1..=limit {
    trial = improved(best, damping, corrections, priors, measure)
    if trial is some(better) {
      // A heavily damped step is short, so its small gain doesn't show that the search is over.
      is_done = best.cost - better.cost < negligible_gain and damping <= 1.0
      best = better
      if is_done { return best.solution(iteration, has_converged: true) }
      damping /= 4.0
    } else {
      damping *= 8.0
      if damping > max_damping or best.is_settled() {
        return best.solution(iteration, has_converged: true)
      }
    }
  }

  best.solution(limit, has_converged: false)
}

// The cost at some values, with half its gradient and the lower triangle of half its curvature.
type Point { values: List<F64>, cost: F64, gradient: List<F64>, curvature: List<List<F64>> }

fn Point.of(values: [F64], sums: Sums, priors: [Prior]) -> Point? {
  // Each unknown can soak up one residual, so a few of them say less than their count suggests.
  evidence = (sums.count - F64(values.size)).clamp(1.0, max_evidence)
  mean_square = sums.squares / sums.count + least_mean_square
  weight = evidence / (mean_square * sums.count)
  var cost = evidence * mean_square.ln()
  var gradient = sums.gradient.map(slope => slope * weight)
  var curvature = sums.curvature.map(row => row.map(cell => cell * weight))
  for i, prior in priors {
    deviation = (values[i] - prior.center) / prior.spread
    cost += deviation * deviation
    gradient[i] += deviation / prior.spread
    curvature[i][i] += 1.0 / (prior.spread * prior.spread)
  }

  if not (cost.is_finite() and curvature.all(row => row.all(cell => cell.is_finite()))) {
    return none
  }

  Point { values, cost, gradient, curvature }
}

// Whether the gain that a step promises is lost in rounding, so shorter ones needn't be tried.
fn Point.is_settled(self) -> Bool {
  step = solve(cholesky(@curvature, 1.0) else return false, @gradient)
  List.filled_by(step.size, i => step[i] * @gradient[i]).sum() < rounding_gain
}

// The variances are the diagonal of the curvature's inverse. If rounding has left it without one,
// nothing is known about them.
fn Point.solution(self, iterations: Size, has_converged: Bool) -> Solution {
  factor = cholesky(@curvature, 0.0)
  spreads = List.filled_by(@values.size, i => {
    unit = List.filled_by(@values.size, j => if j == i { 1.0 } else { 0.0 })
    solve(factor else return F64.infinity(), unit)[i].sqrt()
  })

  Solution { values: @values, spreads, cost: @cost, iterations, has_converged }
}

// A correction is damped this much more than its step, so it goes across a valley and not along it.
const correction_damping = 100.0

// Returns where one step leads, if the cost is lower there. In a narrow valley that bends, any long
// step ends up on the side, and corrections take it back down further along.
fn improved(
  from: Point,
  damping: F64,
  corrections: Size,
  priors: [Prior],
  measure: fn([F64]) -> Sums?,
) -> Point? {
  var point = try stepped(from, damping, priors, measure)
  for _ in 0..corrections {
    if point.cost < from.cost { break }
    corrected = try stepped(point, damping * correction_damping, priors, measure)
    if corrected.cost >= point.cost { break }
    point = corrected
  }

  if point.cost < from.cost { point } else { none }
}

fn stepped(from: Point, damping: F64, priors: [Prior], measure: fn([F64]) -> Sums?) -> Point? {
  step = solve(try cholesky(from.curvature, damping), from.gradient)
  if not step.all(move => move.abs() <= max_move) { return none }

  values = List.filled_by(step.size, i => from.values[i] - step[i])
  Point.of(values, try measure(values), priors)
}

// Factors a symmetric matrix, with `damping` added to its diagonal. Both it and the factor are
// lower triangles. Returns none if it isn't positive definite.
fn cholesky(matrix: [List<F64>], damping: F64) -> List<List<F64>>? {
  var factor = copy matrix
  for i in 0..factor.size {
    for j in 0..=i {
      var rest = matrix[i][j]
      for k in 0..j { rest -= factor[i][k] * factor[j][k] }
      if j < i {
        factor[i][j] = rest / factor[j][j]
      } else if rest + damping > 0.0 {
        factor[i][i] = (rest + damping).sqrt()
      } else {
        return none
      }
    }
  }

  factor
}

// Returns the x for which the factored matrix times x is `target`.
fn solve(factor: [List<F64>], target: [F64]) -> List<F64> {
  var x = copy target
  for i in 0..x.size {
    for k in 0..i { x[i] -= factor[i][k] * x[k] }
    x[i] /= factor[i][i]
  }

  for i in reverse 0..x.size {
    for k in i + 1..x.size { x[i] -= factor[k][i] * x[k] }
    x[i] /= factor[i][i]
  }

  x
}
