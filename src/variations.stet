// Small random changes to a plan. They needn't keep to the rules, since playing a plan drops the
// takeovers that don't.
import random { Rng }
import ./choices { Choices, PlannedTakeover }

type Variation = add | drop | other_call | other_bus | trade_times | cross_chains

// How far apart two slots or two takeovers can be, in order of time, and count as near.
const reach = 6

pub type Varier {
  choices: read Choices,
  // Each bus's slots, in order.
  slots_of: List<List<Size>>,
  rng: Rng,
  is_busy: List<Bool>,
}

pub fn Varier.new(choices: Choices, take rng: Rng) -> Varier {
  var slots_of = List<List<Size>>()
  for index, slot in choices.slots {
    slots_of.grow_to(slot.wheel + 1, [])
    slots_of[slot.wheel].push(index)
  }

  Varier { choices, slots_of, rng, is_busy: [] }
}

pub fn Varier.vary(edit self, edit plan: List<PlannedTakeover>) {
  if plan.is_empty() { return @book(edit plan, @rng.below(@choices.slots.size)) }

  index = @rng.below(plan.size)
  match Variation.all[@rng.below(Variation.all.size)] {
    :add => @book(edit plan, @rng.below(@choices.slots.size))
    :drop => _ = plan.remove(index)
    :other_call => {
      moved = plan.remove(index).slot
      own = @slots_of[@choices.slots[moved].wheel]
      step = if @rng.below(2) == 0 { -1 } else { 1 }
      if own.get(own.partition_point(slot => slot < moved) + step) is some(slot) {
        @book(edit plan, slot)
      }
    }
    :other_bus => {
      slot = plan.remove(index).slot + @rng.below(2 * reach + 1) - reach
      if 0 <= slot < @choices.slots.size { @book(edit plan, slot) }
    }
    :trade_times => {
      later = index + 1 + @rng.below(reach)
      if later >= plan.size { return }
      (second, first) = (plan.remove(later).slot, plan.remove(index).slot)
      @book(edit plan, @nearest(on_bus_of: first, to: second))
      @book(edit plan, @nearest(on_bus_of: second, to: first))
    }
    :cross_chains => {
      // Two chains swap everything from here on.
      slot = @choices.slots[plan[index].slot]
      (one, other) = (plan[index].chain, slot.first_chain + @rng.below(slot.chain_count))
      for edit takeover in plan[index..] {
        if takeover.chain == one {
          takeover.chain = other
        } else if takeover.chain == other {
          takeover.chain = one
        }
      }
    }
  }
}

fn Varier.nearest(self, on_bus_of: Size, to: Size) -> Size {
  own = @slots_of[@choices.slots[on_bus_of].wheel]
  next = own.partition_point(slot => slot < to)
  before = own.get(next - 1) else return own[next]
  after = own.get(next) else return before
  if @minutes_apart(before, to) <= @minutes_apart(after, to) { before } else { after }
}

// Gives the slot to a chain, which gives up any takeovers that are too near it.
fn Varier.book(edit self, edit plan: List<PlannedTakeover>, slot: Size) {
  chain = @pick_chain(plan, slot)
  plan.retain(
    other => other.slot != slot and not (other.chain == chain and @clash(other.slot, slot))
  )
  plan.insert(plan.partition_point(other => other.slot < slot), PlannedTakeover { slot, chain })
}

// This favors the chains that have nothing to give up. It can't keep to them, as the driver who is
// waiting in one may have gone home.
fn Varier.pick_chain(edit self, plan: [PlannedTakeover], slot: Size) -> Size {
  (first, count) = (@choices.slots[slot].first_chain, @choices.slots[slot].chain_count)
  var picked = @rng.below(count)
  if @rng.below(4) == 0 { return first + picked }

  @is_busy.clear()
  @is_busy.grow_to(count, false)
  for other in plan {
    if first <= other.chain < first + count and other.slot != slot and @clash(other.slot, slot) {
      @is_busy[other.chain - first] = true
    }
  }

  for _ in 0..count {
    if not @is_busy[picked] { break }
    picked = (picked + 1) % count
  }

  first + picked
}

// Whether two slots at one stop are too close for a break between them.
inline fn Varier.clash(self, one: Size, other: Size) -> Bool {
  @choices.slots[min(one, other)].rested_at > @choices.slots[max(one, other)].arrival.at
}

fn Varier.minutes_apart(self, one: Size, other: Size) -> Int {
  (@choices.slots[one].arrival.at - @choices.slots[other].arrival.at).abs()
}
