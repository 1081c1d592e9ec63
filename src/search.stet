// Looks for the best plan.
import ./choices { Choices, Position, Slot, Takeover }
import ./ranking { Score }

// Each of 8 calls may go to one of 3 chains, or to none.
const most_plans_to_try = 4.pow(8)

// Returns a plan that's at least as good as `start`. On a small night, none is better.
pub fn improve(choices: Choices, take start: List<Takeover>) -> List<Takeover> {
  var position = copy choices.start
  best_score = choices.play(edit start, edit position)
  var search = Search { choices, position, best: start, best_score }
  if is_small(choices) { search.try_every_plan() }
  search.best
}

type Search { choices: read Choices, position: Position, best: List<Takeover>, best_score: Score }

// Drops the takeovers that the rules don't allow, and remembers the plan if it's the best so far.
fn Search.try_plan(edit self, edit plan: List<Takeover>) -> Score {
  score = @choices.play(edit plan, edit @position)
  if score < @best_score { (@best, @best_score) = (plan, score) }
  score
}

fn is_small(choices: Choices) -> Bool {
  var plans = 1
  for slot in choices.slots {
    plans *= slot.chain_count + 1
    if plans > most_plans_to_try { return false }
  }

  true
}

fn Search.try_every_plan(edit self) {
  var plan = List<Takeover>()
  _ = @try_plan(edit plan)
  @try_every_addition(edit plan, 0)
}

// Tries every way of adding takeovers to this plan at the slots from `first` on.
fn Search.try_every_addition(edit self, edit plan: List<Takeover>, first: Size) {
  size = plan.size
  for slot in first..@choices.slots.size {
    Slot { first_chain, chain_count, .. } = @choices.slots[slot]
    for chain in first_chain..first_chain + chain_count {
      plan.push(Takeover { slot, chain })
      _ = @try_plan(edit plan)
      is_allowed = plan.size > size
      if is_allowed { @try_every_addition(edit plan, slot + 1) }
      plan.truncate(size)
    }
  }
}
