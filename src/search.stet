// Searches for the values that follow a log best.
//
// Quite different values can follow a log almost equally well, such as a wrong knee on one stage
// with the stages below it rescaled, and going downhill only finds the valley that it starts in. So
// the search starts from several places, which `search` lists in order. The best fit is kept, and
// its spreads allow for every other that's about as good.
import ./balance
import ./chain
import ./floors { Evidence }
import ./gaps { FullRow }
import ./least_squares { Prior, Solution, max_iterations, minimize }
import ./log { Log }
import ./misfit { Scale }
import ./priors
import ./unknowns { index_of }

// Returns none if the chain can't be simulated.
pub fn best_fit(log: Log, plate_capacity: F64, evidence: [Evidence]) -> Solution? {
  var best = try search(log, plate_capacity, evidence)

  // A stage that looks stalled may only be held up by a warm one that drains into it, and then the
  // values are quite different. So the spreads also allow for a fit with floors near the usual one.
  if evidence.has(:still_warm) and evidence.any(shown => shown is :leveled_off(_)) {
    unstalled = evidence.map(shown => if shown is :leveled_off(_) { :nearly_cold } else { shown })
    if search(log, plate_capacity, unstalled) is some(drained) { best.allow_for(drained) }
  }

  best
}

type Search {
  log: read Log,
  evidence: [Evidence],
  priors: List<Prior>,
  found: List<Solution> = [],  // The first is the fit from the usual fridge.
}

const early_kelvin = 50.0  // By here, a stage's fall has shown its knee.

fn search(log: Log, plate_capacity: F64, evidence: [Evidence]) -> Solution? {
  var trials = Search { log, evidence, priors: priors.for_log(log, plate_capacity, evidence) }

  // The heat balance finds the right valley when the fridge is like the chain, and the usual fridge
  // serves when it isn't.
  trials.try_from(trials.usual_fridge(), max_iterations)
  if trials.found.is_empty() { return none }
  trials.try_balance()

  if evidence[0] is :still_warm and log.last_kelvin(0) > early_kelvin { trials.try_plate_knees() }

  // The rest only run if missing readings hide much of a stage's fall.
  hidden = gaps.stages_with_hidden_falls(log)
  if hidden.is_empty() { return trials.finished() }

  // If the balance already agrees with the usual fridge's fit, the gaps have hidden little.
  is_easy = trials.is_confirmed()
  late = gaps.stages_read_late(log)
  if not is_easy and not late.is_empty() { trials.try_slow_links(late) }
  trials.try_hidden_knees(hidden)
  for stage in late {
    if not is_easy or log.first_kelvin(stage) <= early_kelvin { trials.try_moving_knee(stage) }
  }

  trials.try_balance_with_gaps_filled()
  trials.finished()
}

fn Search.usual_fridge(self) -> List<F64> { @priors.map(prior => prior.center) }

// A smaller gain in cost than this is only a different spot in the same valley.
const clear_gain = 0.1

fn Search.best(self) -> Solution {
  var best = copy @found[0]
  for other in @found {
    if other.cost < best.cost - clear_gain { best = other }
  }

  best
}

// Once two starts have led to the best fit, more are seldom worth their time.
fn Search.is_confirmed(self) -> Bool {
  best = @best()
  @found.count(fit => fit.cost < best.cost + clear_gain) >= 2
}

// Only the first start gets all the iterations, so another that's ahead of it goes on from here.
fn Search.finished(self) -> Solution? {
  var best = @best()
  if not (best.has_converged or best == @found[0]) {
    best = try descend_on(:whole_range, @log, @priors, best.values, max_iterations)
  }

  for other in @found { best.allow_for(other) }
  best
}

// A poor start can creep for hundreds of steps, so a trial gets few.
const trial_iterations = 60

fn Search.try_from(edit self, start: [F64], limit: Size) {
  if descend(@log, @priors, start, limit) is some(fit) { @found.push(fit) }
}

// These run for every log, so they share a budget that's in proportion to the first search.
fn Search.try_balance(edit self) {
  starts = @balanced_starts(gaps.bridged(@log, 0, @log.names.size - 1))
  for start in starts {
    @try_from(start, (@found[0].iterations / (2 * starts.size)).clamp(2, max_iterations))
  }
}

const max_refills = 4

// The balance loses the rows of a hidden fall for every other stage too. So it's run again with the
// gaps filled from the best fit, for as long as that finds a better one.
fn Search.try_balance_with_gaps_filled(edit self) {
  for _ in 0..max_refills {
    best = @best()
    rows = gaps.filled_from(@log, unknowns.to_stages(best.values)) catch chain.Diverged(_) {
      return
    }

    for start in @balanced_starts(rows) { @try_from(start, trial_iterations) }
    if @best().cost == best.cost { return }
  }
}

fn Search.balanced_starts(self, rows: [FullRow]) -> List<List<F64>> {
  var usual = unknowns.to_stages(@usual_fridge())

  // The balance needs good floors, and a run may end too soon after its last fall to level off.
  if not @evidence.has(:still_warm) {
    for i, edit stage in usual { stage.floor = @log.last_kelvin(i) }
  }

  balance.estimates(rows, usual).map(stages => unknowns.from_stages(stages))
}

const slow_link_ratio = 5.0

// The lag of a stage that's read late is only a guess. From one that's far too short, the search
// can end with that stage's heat put down to the others.
fn Search.try_slow_links(edit self, late: [Size]) {
  var start = @usual_fridge()
  for stage in late { start[index_of(stage, :conductance)] -= slow_link_ratio.ln() }
  @try_from(start, trial_iterations)
}

const trial_knees = [45.0, 65.0, 100.0, 150.0]

// Early in a run, a higher knee on the plate with more heat from below makes almost the same curve,
// and the lowest stage hasn't cooled enough for the balance.
fn Search.try_plate_knees(edit self) {
  for knee in trial_knees {
    holding = holding_knee(@priors, 0, knee)
    start = holding.map(prior => prior.center)
    held = descend(@log, holding, start, trial_iterations) else continue

    // With no iterations, this only gives the held fit its cost under the true priors.
    for limit in [0, trial_iterations] {
      if descend_on(:whole_range, @log, @priors, held.values, limit) is some(fit) {
        @found.push(fit)
      }
    }
  }
}

// The balance can't tell the knee of a stage whose fall is hidden.
fn Search.try_hidden_knees(edit self, hidden: [Size]) {
  for _, knee in reverse trial_knees {
    for stage in hidden {
      if @is_confirmed() { return }
      holding = holding_knee(@priors, stage, knee)
      start = holding.map(prior => prior.center)
      held = descend_on(:warm_end, @log, holding, start, trial_iterations) else continue
      @try_from(held.values, trial_iterations)
    }
  }
}

const near_knee = 0.15  // in its logarithm
const move_iterations = 20

// A stage that's read late can almost swap knees with a neighbor, and every fresh start may lead to
// the wrong pair. So this starts from the best fit.
fn Search.try_moving_knee(edit self, stage: Size) {
  for knee in trial_knees {
    var start = @best().values
    if start[index_of(stage, :knee)].is_near(knee.ln(), near_knee) { continue }

    start[index_of(stage, :knee)] = knee.ln()
    holding = holding_knee(@priors, stage, knee)
    held = descend_on(:warm_end, @log, holding, start, move_iterations) else continue
    @try_from(held.values, move_iterations)
  }
}

fn holding_knee(priors: [Prior], stage: Size, knee: F64) -> List<Prior> {
  var holding = copy priors
  holding[index_of(stage, :knee)] = Prior { center: knee.ln(), spread: 0.001 }
  holding
}

// Goes downhill from `start`, for up to `limit` iterations on each scale.
fn descend(log: Log, priors: [Prior], start: [F64], limit: Size) -> Solution? {
  near = try descend_on(:warm_end, log, priors, start, limit)
  end = try descend_on(:whole_range, log, priors, near.values, limit)
  Solution { ..end, iterations: near.iterations + end.iterations }
}

// A stage that's read late can trade heat with its neighbors along a narrow valley that bends.
const late_corrections = 8

fn descend_on(scale: Scale, log: Log, priors: [Prior], start: [F64], limit: Size) -> Solution? {
  corrections = if gaps.stages_read_late(log).is_empty() { 0 } else { late_corrections }
  minimize(start, priors, logs => misfit.measure(log, logs, scale), limit, corrections)
}
