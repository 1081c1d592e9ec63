import random { Rng }
import ./random_nights { after_each_change }
import ./samples { at, with_reliefs }

fn random_plan(choices: Choices, edit rng: Rng) -> List<PlannedTakeover> {
  var plan = List<PlannedTakeover>()
  for index, slot in choices.slots {
    if rng.below(3) == 0 {
      plan.push(PlannedTakeover {
        slot: index,
        chain: slot.first_chain + rng.below(slot.chain_count),
      })
    }
  }

  plan
}

test "a plan that's been played is booked whole, and scores as its night does" (seed: u64) {
  var rng = random.new(seed)
  after_each_change(seed, (night, now) => {
    moment = night.noon + 1m * now
    choices = of(night, moment)
    var position = copy choices.start
    gaps = List.filled_by(4, _ => {
      var plan = random_plan(choices, edit rng), booked = copy night
      quick = choices.play(edit plan, edit position).lines()
      booking.rebook(edit booked, now, choices.to_proposal(plan))
      expect choices.plan_in(booked) == plan

      full = ranking.score(booked, night, moment).lines()
      List.filled_by(full.size, line => full[line] - quick[line])
    })

    expect gaps.all(gap => gap == gaps[0])
  })
}

test "the choices allow whatever ordinary booking does" (seed: u64) {
  after_each_change(seed, (night, now) => {
    choices = of(night, night.noon + 1m * now)
    var ordinary = copy night, again = copy night, position = copy choices.start
    booking.rebook(edit ordinary, now)

    var plan = choices.plan_in(ordinary)
    _ = choices.play(edit plan, edit position)
    booking.rebook(edit again, now, choices.to_proposal(plan))
    expect again == ordinary
  })
}

test "the driving before a break that was too short still counts toward the limit" {
  // Ann drives for 90 minutes and then 150, and Cy for 240.
  night = with_reliefs([(0, "00:00", "sam"), (1, "00:20", "ann")], driving_limit: 200)
  choices = of(night, night.noon + 1m * at("00:30"))
  var plan = List<PlannedTakeover>(), position = copy choices.start
  expect choices.play(edit plan, edit position).minutes_over_limit == 40 + 40
}
