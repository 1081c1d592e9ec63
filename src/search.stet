// Looks for the best plan. On a small night it tries them all, and on a larger one it uses
// simulated annealing. That counts its steps and has a fixed seed, so a night always gets the same
// plan.
import random { Rng }
import ./choices { Choices, Position, Slot, PlannedTakeover }
import ./ranking { Score }
import ./variations { Varier }

// Each of 8 calls may go to one of 3 chains, or to none.
const most_plans_to_try = 4.pow(8)

// The steps in each round of annealing, though a night with few slots needs fewer. All the rounds
// take a quarter to half of a second, and other writes wait meanwhile.
pub const full_effort = 3_000_000
const effort_per_pair_of_slots = 500

// Returns a plan that's at least as good as `start`. On a small night, none is better.
pub fn improve(
  choices: Choices,
  take start: List<PlannedTakeover>,
  effort: Int,
) -> List<PlannedTakeover> {
  var position = copy choices.start
  best_score = choices.play(edit start, edit position)
  var search = Search { choices, position, best: start, best_score }
  if is_small(choices) { search.try_every_plan() } else { search.anneal(effort) }
  search.best
}

type Search {
  choices: read Choices,
  position: Position,
  best: List<PlannedTakeover>,
  best_score: Score,
}

// Drops the takeovers that the rules don't allow, and remembers the plan if it's the best so far.
fn Search.try_plan(edit self, edit plan: List<PlannedTakeover>) -> Score {
  score = @choices.play(edit plan, edit @position)
  if score < @best_score { (@best, @best_score) = (plan, score) }
  score
}

fn is_small(choices: Choices) -> Bool {
  var plans = 1
  for slot in choices.slots {
    plans *= slot.chain_count + 1
    if plans > most_plans_to_try { return false }
  }

  true
}

fn Search.try_every_plan(edit self) {
  var plan = List<PlannedTakeover>()
  _ = @try_plan(edit plan)
  @try_every_addition(edit plan, 0)
}

// Tries every way of adding takeovers to this plan at the slots from `first` on.
// allow(deep-input): it goes one level deeper for each slot, and a small night has at most 16.
fn Search.try_every_addition(edit self, edit plan: List<PlannedTakeover>, first: Size) {
  claim terminates
  decreases max(@choices.slots.size - first, 0)

  size = plan.size
  for slot in first..@choices.slots.size {
    Slot { first_chain, chain_count, .. } = @choices.slots[slot]
    for chain in first_chain..first_chain + chain_count {
      plan.push(PlannedTakeover { slot, chain })
      _ = @try_plan(edit plan)
      is_allowed = plan.size > size
      if is_allowed { @try_every_addition(edit plan, slot + 1) }
      plan.truncate(size)
    }
  }
}

// What one unit of each line of the score costs, in the order of `Score.lines`. These only steer
// the search, and the best plan is always judged by the score itself.
type Weights = [Int; 7]

// Low weights let a round pass through bad plans to reach a very different one, and high ones keep
// it close to the best so far. They were tuned on nights like test/lifelike_nights.py's.
const repairing: Weights = [2000, 1000, 20_000, 6000, 2000, 1000, 10]
const roaming: Weights = [200, 100, 2000, 300, 100, 100, 1]

const settling: List<Weights> = [
  [300, 150, 3000, 800, 400, 100, 1],
  [400, 200, 4000, 1500, 1000, 200, 2],
  repairing,
  [8000, 4000, 40_000, 20_000, 8000, 4000, 50],
]

// The search roams for longer while the supervisor would have something to mend.
const fewest_roaming_rounds = 3
const most_roaming_rounds = 11

// A change that costs as much as the temperature is kept about one time in three.
const first_temperature = 1500.0
const last_temperature = 200.0

fn Search.anneal(edit self, effort: Int) {
  var rng = random.new(0), varier = Varier(@choices, random.new(1))
  steps = min(effort, effort_per_pair_of_slots * @choices.slots.size.pow(2))
  @run_round(repairing, steps, edit varier, edit rng)
  for round in 0..most_roaming_rounds {
    if round >= fewest_roaming_rounds and is_clear(@best_score) { break }
    @run_round(roaming, steps, edit varier, edit rng)
  }

  for weights in settling { @run_round(weights, steps, edit varier, edit rng) }
}

fn is_clear(score: Score) -> Bool {
  score.minutes_over_limit == 0 and score.minutes_past_shift == 0 and score.unbooked_requests == 0
}

// Wanders from the best plan so far, and grows less willing to take a change for the worse.
fn Search.run_round(edit self, weights: Weights, steps: Int, edit varier: Varier, edit rng: Rng) {
  var plan = copy @best
  var cost = weigh(@best_score, weights)
  var varied = List<PlannedTakeover>()
  var spent = 0
  while spent < steps {
    varied.clear()
    varied.extend(plan)
    varier.vary(edit varied)
    spent += @choices.steps_to_play(varied)

    rise = weigh(@try_plan(edit varied), weights) - cost
    progress = F64(min(spent, steps)) / F64(steps)
    temperature = first_temperature + (last_temperature - first_temperature) * progress
    if rise <= 0 or rng.float() < (-F64(rise) / temperature).exp() {
      swap(edit plan, edit varied)
      cost += rise
    }
  }
}

fn weigh(score: Score, weights: Weights) -> Int {
  lines = score.lines()
  var total = 0
  for index, weight in weights { total += weight * lines[index] }
  total
}
