// Searches for the values that follow a log best.
//
// Quite different values can follow a log almost equally well, such as a wrong knee on one stage
// with the stages below it rescaled, and going downhill only finds the valley that it starts in. So
// the search starts from several places, which `search` lists in order. The best fit is kept, and
// its spreads allow for every other that's about as good.
import ./balance
import ./chain
import ./floors { Evidence }
import ./gaps { FullRow }
import ./least_squares { Prior, Solution, max_iterations, minimize }
import ./log { Log }
import ./misfit { Scale }
import ./priors
import ./unknowns { index_of }

// Returns none if the chain can't be simulated.
pub fn best_fit(log: Log, plate_capacity: F64, evidence: [Evidence]) -> Solution? {
  var best = try search(log, plate_capacity, evidence)

  // A stage that looks stalled may only be held up by a warm one that drains into it, and then the
  // values are quite different. So the spreads also allow for a fit with floors near the usual one.
  if evidence.has(:still_warm) and evidence.any(shown => shown is :leveled_off(_)) {
    unstalled = evidence.map(shown => if shown is :leveled_off(_) { :nearly_cold } else { shown })
    if search(log, plate_capacity, unstalled) is some(drained) { best.allow_for(drained) }
  }

  best
}

type Search {
  log: read Log,
  evidence: [Evidence],
  priors: List<Prior>,
  found: List<Solution> = [],  // The first is the fit from the usual fridge.
}

const early_kelvin = 50.0  // By here, a stage's fall has shown its knee.

fn search(log: Log, plate_capacity: F64, evidence: [Evidence]) -> Solution? {
  var trials = Search { log, evidence, priors: priors.for_log(log, plate_capacity, evidence) }

  // The heat balance finds the right valley when the fridge is like the chain, and the usual fridge
  // serves when it isn't.
  trials.try_from(trials.usual_fridge(), max_iterations)
  if trials.found.is_empty() { return none }
  trials.try_balance()

  if evidence[0] is :still_warm and log.last_kelvin(0) > early_kelvin { trials.try_plate_knees() }

  // The rest only run if missing readings hide much of a stage's fall.
  hidden = gaps.stages_with_hidden_falls(log)
  if hidden.is_empty() { return trials.finished() }

  // If the balance already agrees with the usual fridge's fit, the gaps have hidden little.
  is_easy = trials.is_confirmed()
  late = gaps.stages_read_late(log)
  if not is_easy and not late.is_empty() { trials.try_slow_links(late) }
  trials.try_hidden_knees(hidden)
  for stage in late {
    if not is_easy or log.first_kelvin(stage) <= early_kelvin { trials.try_moving_knee(stage) }
  }

  trials.try_balance_with_gaps_filled()
  trials.finished()
}

fn Search.usual_fridge(self) -> List<F64> { @priors.map(prior => prior.center) }

// A smaller gain in cost than this is only a different spot in the same valley.
const clear_gain = 0.1

fn Search.best(self) -> Solution {
  var best = copy @found[0]
  for other in @found {
    if other.cost < best.cost - clear_gain { best = other }
  }

  best
}

// Once two starts have led to the best fit, more are seldom worth their time.
fn Search.is_confirmed(self) -> Bool {
  best = @best()
  @found.count(fit => fit.cost < best.cost + clear_gain) >= 2
}

// Only the first start gets all the iterations, so another that's ahead of it goes on from here.
fn Search.finished(self) -> Solution? {
  var best = @best()
  if not (best.has_converged or best == @found[0]) {
    best = try descend(@log, @priors, best.values, max_iterations, [:whole_range])
  }

  for other in @found { best.allow_for(other) }
  best
}

// A poor start can creep for hundreds of steps, so a trial gets few.
const trial_iterations = 60

fn Search.try_from(edit self, start: [F64], limit: Size, scales: [Scale] = both_scales) {
  if descend(@log, @priors, start, limit, scales) is some(fit) { @found.push(fit) }
}

// These run for every log, so they share a budget that's in proportion to the first search.
fn Search.try_balance(edit self) {
  starts = @balanced_starts(gaps.bridged(@log, 0, @log.names.size - 1))
  for start in starts {
    @try_from(start, (@found[0].iterations / (2 * starts.size)).clamp(2, max_iterations))
  }
}

const max_refills = 4

// The balance loses the rows of a hidden fall for every other stage too. So it's run again with the
// gaps filled from the best fit, for as long as that finds a better one.
fn Search.try_balance_with_gaps_filled(edit self) {
  for _ in 0..max_refills {
    best = @best()
    rows = gaps.filled_from(@log, unknowns.to_stages(best.values)) catch chain.Diverged(_) {
      return
    }

    for start in @balanced_starts(rows) { @try_from(start, trial_iterations) }
    if @best().cost == best.cost { return }
  }
}

fn Search.balanced_starts(self, rows: [FullRow]) -> List<List<F64>> {
  var usual = unknowns.to_stages(@usual_fridge())

  // The balance needs good floors, and a run may end too soon after its last fall to level off.
  if not @evidence.has(:still_warm) {
    for i, edit stage in usual { stage.floor = @log.last_kelvin(i) }
  }

  balance.estimates(rows, usual).map(stages => unknowns.from_stages(stages))
}

const slow_link_ratio = 5.0

// The lag of a stage that's read late is only a guess. From one that's far too short, the search
// can end with that stage's heat put down to the others.
fn Search.try_slow_links(edit self, late: [Size]) {
  var start = @usual_fridge()
  for stage in late { start[index_of(stage, :conductance)] -= slow_link_ratio.ln() }
  @try_from(start, trial_iterations)
}

const trial_knees = [45.0, 65.0, 100.0, 150.0]

// Early in a run, a higher knee on the plate with more heat from below makes almost the same curve,
// and the lowest stage hasn't cooled enough for the balance.
fn Search.try_plate_knees(edit self) {
  for knee in trial_knees { @try_knee(:plate, @usual_fridge(), 0, knee) }
}

// The balance can't tell the knee of a stage whose fall is hidden.
fn Search.try_hidden_knees(edit self, hidden: [Size]) {
  for _, knee in reverse trial_knees {
    for stage in hidden {
      if @is_confirmed() { return }
      @try_knee(:hidden, @usual_fridge(), stage, knee)
    }
  }
}

const near_knee = 0.15  // in its logarithm

// A stage that's read late can almost swap knees with a neighbor, and every fresh start may lead to
// the wrong pair. So this starts from the best fit.
fn Search.try_moving_knee(edit self, stage: Size) {
  for knee in trial_knees {
    best = @best().values
    if not best[index_of(stage, :knee)].is_near(knee.ln(), near_knee) {
      @try_knee(:moved, best, stage, knee)
    }
  }
}

// The plate's trials are there to find rivals, so the held fit is finished on both scales and kept
// too, and needs no second pass on the warm end. In the others it's only a start, for which the
// warm end is enough. A moved knee gets fewer iterations, since the other values begin already
// fitted.
table KneeTrial | held_on: [Scale] | keeps_held: Bool | freed_on: [Scale] | limit: Size {
  plate         | both_scales      | true             | [:whole_range]    | trial_iterations
  hidden        | [:warm_end]      | false            | both_scales       | trial_iterations
  moved         | [:warm_end]      | false            | both_scales       | 20
}

// Holds a stage's knee while the other values are fitted around it, and then lets it go.
fn Search.try_knee(edit self, trial: KneeTrial, take start: List<F64>, stage: Size, knee: F64) {
  index = index_of(stage, :knee)
  var holding = copy @priors
  holding[index] = Prior { center: knee.ln(), spread: 0.001 }
  start[index] = knee.ln()
  held = descend(@log, holding, start, trial.limit, trial.held_on) else return

  // With no iterations, this only gives the held fit its cost under the true priors.
  if trial.keeps_held { @try_from(held.values, 0, [:whole_range]) }
  @try_from(held.values, trial.limit, trial.freed_on)
}

// The warm end finds the valley quickly, and the whole range gives the cost that fits are compared
// by.
const both_scales: [Scale] = [:warm_end, :whole_range]

// A stage that's read late can trade heat with its neighbors along a narrow valley that bends.
const late_corrections = 8

// Goes downhill from `start`, for up to `limit` iterations on each of the scales in turn.
fn descend(log: Log, priors: [Prior], start: [F64], limit: Size, scales: [Scale]) -> Solution? {
  corrections = if gaps.stages_read_late(log).is_empty() { 0 } else { late_corrections }
  var end: Solution? = none
  for scale in scales {
    from = end?.values else copy start
    fit = try minimize(from, priors, logs => misfit.measure(log, logs, scale), limit, corrections)
    end = Solution { ..fit, iterations: fit.iterations + (end?.iterations else 0) }
  }

  end
}
