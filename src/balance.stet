// Estimates the stages from the log's heat balance, with no simulation.
//
// The heat that goes up a link is what its stage lost, plus what came up the link below. Given the
// stage's knee, that's linear in the other unknowns, so every knee can be tried, one stage at a
// time from the bottom up. A search can't do that: two knees far apart may each look best nearby.
import ./chain { HeatCurve, Stage }
import ./gaps { FullRow }

// Noise can make a wrong knee balance best, so runners-up are kept while their costs are this
// close.
const max_estimates = 3
const max_extra_cost = 30.0

// Returns copies of `usual` with capacities, knees and conductances that balance the log, the best
// first. There are none if some stage has no positive ones, as when it has hardly cooled.
pub fn estimates(full_rows: [FullRow], usual: [Stage<F64>]) -> List<List<Stage<F64>>> {
  if full_rows.is_empty() { return [] }

  rows = full_rows[..rows_of_fall(full_rows)]
  var chains: List<List<Link>> = [[]]  // Each runs from the latest stage down.
  for i in reverse 0..usual.size {
    balance = Balance.new(rows, usual, i)
    var longer = List<List<Link>>()
    for below in chains {
      for link in balance.best_links(below.first()) { longer.push([link] + below) }
    }

    longer.sort_by(links => cost_of(links))
    chains = longer.first_items(max_estimates)
      .filter(links => cost_of(links) <= cost_of(longer[0]) + max_extra_cost)
  }

  chains.map(links => stages_of(links, usual))
}

fn cost_of(links: [Link]) -> F64 { links.sum(link => link.cost) }

// The links give only ratios, so the plate's capacity stays as it is in `usual`.
fn stages_of(links: [Link], usual: [Stage<F64>]) -> List<Stage<F64>> {
  var stages = List<Stage<F64>>(), conductance = usual[0].capacity / links[0].own_lag
  for i, link in links {
    capacity = conductance * link.own_lag
    stages.push(Stage { ..usual[i], capacity, knee: link.knee, conductance })
    conductance *= link.next_ratio
  }

  stages
}

// Counts the rows until the lowest stage has made 99% of its fall, and a few more. The rest say
// nothing about capacities.
fn rows_of_fall(rows: [FullRow]) -> Size {
  kelvin = rows.map(row => row.kelvin[row.kelvin.size - 1])
  last = kelvin[kelvin.size - 1]
  end = kelvin.find_where(reading => reading <= last + 0.01 * (kelvin[0] - last))
    else panic("the first reading or the last is that low")
  min(end + end / 20 + 1, kelvin.size)
}

// Returns the integral up to each row. The simulation takes each step's drop from the step's end,
// and so does this, or a link that's only a few steps slow would come out wrong.
fn integrated(drops: [F64], times: [Size]) -> List<F64> {
  var areas: List<F64> = [0.0]
  for i in 1..drops.size {
    trapezoid = (drops[i - 1] + drops[i]) / 2.0 * F64(times[i] - times[i - 1])
    half_step = F64(chain.step_seconds(times[i - 1])) / 2.0
    areas.push(areas[i - 1] + trapezoid + (drops[i] - drops[i - 1]) * half_step)
  }

  areas
}

// Rows are averaged in this many blocks. With many more, noise biases the estimate.
const max_blocks = 15

// A block counts for more the colder it is, down to about here, as its readings are less noisy.
const cold_kelvin = 30.0

fn block_means(values: [F64]) -> List<F64> {
  blocks = min(max_blocks, values.size)
  List.filled_by(blocks, i => {
    block = values[values.size * i / blocks..values.size * (i + 1) / blocks]
    block.sum() / F64(block.size)
  })
}

// Returns how far the mean falls from each block to the next.
fn falls(values: [F64]) -> List<F64> {
  means = block_means(values)
  List.filled_by(means.size - 1, i => means[i] - means[i + 1])
}

// What the log shows of one stage. The heat that a link carries is counted from each block to the
// next, and divided by the link's conductance.
type Balance { usual: Stage<F64>, kelvin: List<F64>, weights: List<F64>, carried: List<F64> }

fn Balance.new(rows: [FullRow], usual: [Stage<F64>], stage: Size) -> Balance {
  times = rows.map(row => row.elapsed)
  kelvin = rows.map(row => row.kelvin[stage])
  drops = rows.map(row => {
    above = if stage == 0 { 0.0 } else { row.kelvin[stage - 1] - usual[stage - 1].floor }
    row.kelvin[stage] - usual[stage].floor - above
  })

  Balance {
    usual: usual[stage],
    kelvin,
    weights: block_means(kelvin).map(mean => 1.0 / (mean * mean + cold_kelvin * cold_kelvin)),
    carried: falls(integrated(drops, times)).map(fall => -fall),
  }
}

// One way to account for what a stage's link carries.
type Link {
  knee: F64,
  own_lag: F64,     // the stage's capacity, divided by this link's conductance
  next_ratio: F64,  // the conductance of the link below, divided by this one's
  carried: List<F64>,
  cost: F64,
}

// Knees are tried 2% apart, from a sixth of the usual one to six times it.
const knee_spacing = 0.02
const knees_each_way = 90

// Returns the link at the bottom of each valley in the cost. `below` is the next link down.
fn Balance.best_links(self, below: read Link?) -> List<Link> {
  shifts = List.filled_by(2 * knees_each_way + 1, i => F64(i - knees_each_way) * knee_spacing)
  costs = shifts.map(shift => @cost_at(shift, below))
  var links = List<Link>()
  for i, cost in costs {
    neighbors = costs[max(i - 1, 0)..min(i + 2, costs.size)]
    if cost < F64.infinity() and neighbors.all(other => cost <= other) {
      links.push(@link_at(@bottom_near(shifts[i], below), below) else panic("its cost is finite"))
    }
  }

  links
}

// A valley can be too narrow for the knees that were tried to show its depth.
fn Balance.bottom_near(self, shift: F64, below: read Link?) -> F64 {
  var best = shift, reach = knee_spacing
  for _ in 0..12 {
    reach /= 2.0
    best = [best, best - reach, best + reach].min_by(near => @cost_at(near, below))
      else panic("there are three")
  }

  best
}

fn Balance.cost_at(self, shift: F64, below: read Link?) -> F64 {
  @link_at(shift, below)?.cost else F64.infinity()
}

// Solves the balance by least squares, for a knee whose logarithm is `shift` above the usual one's.
fn Balance.link_at(self, shift: F64, below: read Link?) -> Link? {
  knee = @usual.knee * shift.exp()
  curve = HeatCurve.new(Stage { ..@usual, capacity: 1.0, knee })
  lost = falls(@kelvin.map(kelvin => curve.at(kelvin).0))

  var own_lag = @dot(lost, @carried) / @dot(lost, lost), next_ratio = 1.0
  var carried = lost.map(heat => own_lag * heat)
  if below is some(next) {
    // Only the part of the heat from below that the stage's own can't mimic tells the two apart.
    overlap = @dot(lost, next.carried) / @dot(lost, lost)
    distinct = plus(next.carried, -overlap, lost)
    next_ratio = @dot(distinct, @carried) / @dot(distinct, distinct)
    own_lag -= next_ratio * overlap
    carried = plus(carried, next_ratio, distinct)
  }

  if not (own_lag > 0.0 and next_ratio > 0.0) { return none }

  // Where noise leaves two knees about as good, the one nearer to the usual knee wins.
  misfit = plus(@carried, -1.0, carried)
  cost = F64(misfit.size) * @dot(misfit, misfit).ln() + shift * shift
  if cost.is_nan() { none } else { Link { knee, own_lag, next_ratio, carried, cost } }
}

fn Balance.dot(self, a: [F64], b: [F64]) -> F64 {
  var sum = 0.0
  for i in 0..a.size { sum += @weights[i] * a[i] * b[i] }
  sum
}

fn plus(a: [F64], factor: F64, b: [F64]) -> List<F64> {
  List.filled_by(a.size, i => a[i] + factor * b[i])
}
