// Fits a chain of stages to a log.
import ./balance
import ./chain { Stage }
import ./floors { Evidence }
import ./gaps { FullRow }
import ./least_squares { Prior, Solution, max_iterations, minimize }
import ./log { Log }
import ./misfit { Scale }
import ./priors
import ./timestamp { Seconds }
import ./unknowns { index_of, stages_of, values_per_stage }

pub type Fit {
  pub readonly stages: List<Stage<F64>>,
  pub readonly spreads: List<Stage<F64>>,  // how far off each value may be, as a share of it
  pub readonly residuals: List<F64>,       // each stage's root mean square error, in K
  pub readonly is_floor_assumed: List<Bool>,
  pub readonly is_start_assumed: List<Bool>,
  pub readonly has_converged: Bool,
}
  claim every stage in @stages { stage.capacity > 0.0 and stage.conductance > 0.0 }

pub table Problem | message: LogLine {
  too_short       | "a fit needs rows at six or more different times"
  no_cooling      | "the plate's average over the last fifth of the log's time isn't more than 2% below its first reading, so there's no cooldown to fit"
  out_of_range    | "the temperatures or the plate's capacity are too extreme to simulate"
}

// A stage doesn't have real readings at six different times.
pub data TooFewReadings { name: Text }

// Temperatures only show the ratios of capacities and conductances, so `plate_capacity`, in J/K at
// room temperature, sets their scale.
pub fn to_log(log: Log, plate_capacity: F64) -> Fit {
  claim if succeeds {
    result.is_floor_assumed.size == log.names.size
      and every i, is_assumed in result.is_floor_assumed {
        is_assumed == (floors.evidence_of(log.rows, i) is :still_warm)
      }
  }

  claim if succeeds {
    result.is_start_assumed.size == log.names.size
      and every i, is_assumed in result.is_start_assumed {
        is_assumed == (log.rows[0].kelvin[i] is none)
      }
  }

  // Unless it has too few rows, a log is refused for the topmost stage with too few readings.
  spec has_rows = log.rows.chunks_by(row => row.time).size >= 6
  spec has_readings = every stage in 0..log.names.size { times_read(log, stage) >= 6 }
  claim (fails TooFewReadings) == (has_rows and not has_readings)
  claim if fails TooFewReadings { name } {
    any stage in 0..log.names.size {
      name == log.name(stage)
        and times_read(log, stage) < 6
        and every above in 0..stage { times_read(log, above) >= 6 }
    }
  }

  // A log is refused for not cooling exactly when its plate hasn't, unless it's too short to tell.
  claim (fails Problem.no_cooling)
    == (has_rows and has_readings and not floors.has_cooled(log.readings(0)))
  claim if succeeds { floors.has_cooled(log.readings(0)) }

  if log.rows.chunks_by(row => row.time).size <= values_per_stage { fail Problem.too_short }
  for stage in 0..log.names.size {
    if times_read(log, stage) <= values_per_stage { fail TooFewReadings { name: log.name(stage) } }
  }

  if not floors.has_cooled(log.readings(0)) { fail Problem.no_cooling }

  evidence = List.filled_by(log.names.size, i => floors.evidence_of(log.rows, i))
  var solution = search(log, priors.for_log(log, plate_capacity, evidence), evidence)
    else fail Problem.out_of_range
  if fit_without_stalls(log, plate_capacity, evidence) is some(drained) {
    solution.allow_for(drained)
  }

  stages = unknowns.to_stages(solution.values)
  if not stages.all(stage => stage.capacity > 0.0 and stage.conductance > 0.0) {
    fail Problem.out_of_range  // An exponential has underflowed.
  }

  residuals = misfit.residuals(log, stages) catch _ { fail Problem.out_of_range }
  Fit {
    stages,
    spreads: stages_of(solution.spreads),
    residuals,
    is_floor_assumed: evidence.map(shown => shown is :still_warm),
    is_start_assumed: log.rows[0].kelvin.map(reading => reading is none),
    has_converged: solution.has_converged,
  }
}

// Two logs that only differ after `until` get the same fit, with the same residuals.
pub proof fn later_rows_change_no_fit(a: Log, b: Log, count: Size, until: Seconds, capacity: F64) {
  require a.names == b.names, count <= a.rows.size, count <= b.rows.size
  require identical(a.rows[..count], b.rows[..count])
  require every row in a.rows[count..] { row.time > until }
  require every row in b.rows[count..] { row.time > until }

  claim identical(a.split_after(until).0, b.split_after(until).0)
  claim if to_log(a.split_after(until).0, capacity) returns fitted {
    to_log(b.split_after(until).0, capacity) returns other and identical(fitted, other)
  }
}

fn times_read(log: Log, stage: Size) -> Size {
  log.readings(stage).chunks_by(reading => reading.time).size
}

// A smaller gain in cost than this is only a different spot in the same valley.
const clear_gain = 0.1

// Searches from the priors and from the heat balance, and keeps the best fit. The balance finds
// the right valley when the fridge is like the chain, and the priors serve when it isn't. The
// spreads allow for every other fit that's about as good.
fn search(log: Log, priors: [Prior], evidence: [Evidence]) -> Solution? {
  centers = priors.map(prior => prior.center)
  first = try descend(log, priors, centers, max_iterations)
  starts = balanced_starts(log, gaps.bridged(log, 0, log.names.size - 1), centers, evidence)

  // A poor start can creep for hundreds of steps. So these share a budget that's in proportion to
  // the first search, and only one that's ahead after that goes on.
  var found: List<Solution> = [first]
  for start in starts {
    limit = (first.iterations / (2 * starts.size)).clamp(2, max_iterations)
    if descend(log, priors, start, limit) is some(other) { found.push(other) }
  }

  if evidence[0] is :still_warm and log.last_kelvin(0) > early_kelvin {
    found += fits_with_trial_knees(log, priors)
  }

  search_across_gaps(log, priors, evidence, edit found)

  var best = best_of(found)
  if not (best.has_converged or best == first) {
    best = try descend_on(:whole_range, log, priors, best.values, max_iterations)
  }

  for other in found { best.allow_for(other) }
  best
}

fn best_of(found: [Solution]) -> Solution {
  var best = copy found[0]
  for other in found {
    if other.cost < best.cost - clear_gain { best = other }
  }

  best
}

const max_refills = 4

// Adds more fits if missing readings hide much of a stage's fall. The balance can't tell that
// stage's knee then, so several are tried. It has also lost those rows for every other stage, so
// it's run again with the gaps filled from the best fit, for as long as that finds a better one.
fn search_across_gaps(log: Log, priors: [Prior], evidence: [Evidence], edit found: List<Solution>) {
  hidden = gaps.stages_with_hidden_falls(log)
  if hidden.is_empty() { return }

  // If the balance already agrees with the first search, the gaps have hidden little.
  is_easy = is_confirmed(found)
  if not is_easy and fit_from_slow_links(log, priors) is some(fit) { found.push(fit) }

  for _, knee in reverse trial_knees {
    for stage in hidden {
      if is_confirmed(found) { break }
      if fit_from_knee(log, priors, stage, knee) is some(fit) { found.push(fit) }
    }
  }

  for stage in gaps.stages_read_late(log) {
    if is_easy and log.first_kelvin(stage) > early_kelvin { continue }
    move_knee(log, priors, stage, edit found)
  }

  for _ in 0..max_refills {
    best = best_of(found)
    stages = unknowns.to_stages(best.values)
    rows = gaps.filled_from(log, stages) catch chain.Diverged(_) { return }
    starts = balanced_starts(log, rows, priors.map(prior => prior.center), evidence)
    found += starts.filter_map(start => descend(log, priors, start, trial_iterations))
    if best_of(found).cost == best.cost { return }
  }
}

// Once two starts have led to the best fit, more are seldom worth their time.
fn is_confirmed(found: [Solution]) -> Bool {
  best = best_of(found)
  found.count(fit => fit.cost < best.cost + clear_gain) >= 2
}

fn fit_from_knee(log: Log, priors: [Prior], stage: Size, knee: F64) -> Solution? {
  holding = holding_knee(priors, stage, knee)
  start = holding.map(prior => prior.center)
  held = try descend_on(:warm_end, log, holding, start, trial_iterations)
  descend(log, priors, held.values, trial_iterations)
}

const slow_link_ratio = 5.0

// The lag of a stage that's read late is only a guess. From one that's far too short, the search
// can end with that stage's heat put down to the others.
fn fit_from_slow_links(log: Log, priors: [Prior]) -> Solution? {
  late = gaps.stages_read_late(log)
  if late.is_empty() { return none }

  var start = priors.map(prior => prior.center)
  for stage in late { start[index_of(stage, :conductance)] -= slow_link_ratio.ln() }

  descend(log, priors, start, trial_iterations)
}

const near_knee = 0.15  // in its logarithm
const move_iterations = 20

// A stage that's read late can almost swap knees with a neighbor, and every fresh start may lead to
// the wrong pair. So this moves the best fit's knee, and then lets it go.
fn move_knee(log: Log, priors: [Prior], stage: Size, edit found: List<Solution>) {
  index = index_of(stage, :knee)
  for knee in trial_knees {
    var start = best_of(found).values
    if start[index].is_near(knee.ln(), near_knee) { continue }

    start[index] = knee.ln()
    holding = holding_knee(priors, stage, knee)
    held = descend_on(:warm_end, log, holding, start, move_iterations) else continue
    if descend(log, priors, held.values, move_iterations) is some(fit) { found.push(fit) }
  }
}

const early_kelvin = 50.0  // By here, a stage's fall has shown its knee.
const trial_knees = [45.0, 65.0, 100.0, 150.0]
const trial_iterations = 60

// Early in a run, a higher knee on the plate with more heat from below makes almost the same curve,
// and the lowest stage hasn't cooled enough for the balance. So this fits the rest around each
// trial knee, and returns both that fit and where it leads once the knee is let go.
fn fits_with_trial_knees(log: Log, priors: [Prior]) -> List<Solution> {
  var fits = List<Solution>()
  for knee in trial_knees {
    holding = holding_knee(priors, 0, knee)
    start = holding.map(prior => prior.center)
    held = descend(log, holding, start, trial_iterations) else continue

    // With no iterations, this only gives the held fit its cost under the true priors.
    fits += [0, trial_iterations].filter_map(limit => {
      descend_on(:whole_range, log, priors, held.values, limit)
    })
  }

  fits
}

fn holding_knee(priors: [Prior], stage: Size, knee: F64) -> List<Prior> {
  var holding = copy priors
  holding[index_of(stage, :knee)] = Prior { center: knee.ln(), spread: 0.001 }
  holding
}

// A stage that looks stalled may only be held up by a warm one that drains into it, and then the
// values are quite different. If that could be so, this fits the log with floors near the usual
// one.
fn fit_without_stalls(log: Log, plate_capacity: F64, evidence: [Evidence]) -> Solution? {
  if not (evidence.has(:still_warm) and evidence.any(shown => shown is :leveled_off(_))) {
    return none
  }

  unstalled = evidence.map(shown => if shown is :leveled_off(_) { :nearly_cold } else { shown })
  search(log, priors.for_log(log, plate_capacity, unstalled), unstalled)
}

fn balanced_starts(
  log: Log,
  rows: [FullRow],
  centers: [F64],
  evidence: [Evidence],
) -> List<List<F64>> {
  var usual = unknowns.to_stages(centers)

  // The balance needs good floors, and a run may end too soon after its last fall to level off.
  if not evidence.has(:still_warm) {
    for i, edit stage in usual { stage.floor = log.last_kelvin(i) }
  }

  balance.estimates(rows, usual).map(stages => unknowns.from_stages(stages))
}

// Goes downhill from `start`, for up to `limit` iterations on each scale.
fn descend(log: Log, priors: [Prior], start: [F64], limit: Size) -> Solution? {
  near = try descend_on(:warm_end, log, priors, start, limit)
  end = try descend_on(:whole_range, log, priors, near.values, limit)
  Solution { ..end, iterations: near.iterations + end.iterations }
}

// A stage that's read late can trade heat with its neighbors along a narrow valley that bends.
const late_corrections = 8

fn descend_on(scale: Scale, log: Log, priors: [Prior], start: [F64], limit: Size) -> Solution? {
  corrections = if gaps.stages_read_late(log).is_empty() { 0 } else { late_corrections }
  minimize(start, priors, logs => misfit.measure(log, logs, scale), limit, corrections)
}
