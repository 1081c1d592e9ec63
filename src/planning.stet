// Rebooks a night in the way that its timetable asks for.
//
// To plan ahead, a search proposes takeovers, `booking` makes those that the rules allow, and
// `ranking` decides whether they're an improvement. So a slip in the search can't book a takeover
// that breaks a rule, or leave a worse plan than there would be without it.
import ./booking { Proposal, is_rebooking_of }
import ./choices
import ./clock { Minute }
import ./night { Call, Name, Night }
import ./past
import ./ranking { Score, score }
import ./search
import ./soundness {
  drops_only_the_absent, has_same_setup, is_sound, is_well_formed, reliefs_are_on_shift,
  reliefs_are_ready,
}

// Keeps the takeovers that have been made by this moment, and books the rest afresh. `effort`
// limits the search on a night that's too large to try every plan.
pub fn rebook(edit night: Night, moment: Moment, effort: Int = search.full_effort) {
  claim is_rebooked(old night, night, (old night).minute_at(moment))
  claim if night.plans_ahead { is_worth_booking(night, old night, moment) }

  if night.plans_ahead {
    night = best_found(night, moment, effort)
  } else {
    booking.rebook(edit night, night.minute_at(moment))
  }
}

// The same, but a planned night keeps its standing bookings unless ordinary booking beats them.
pub fn rebook_without_search(edit night: Night, moment: Moment) {
  claim is_rebooked(old night, night, (old night).minute_at(moment))
  claim if night.plans_ahead { is_worth_booking(night, old night, moment) }

  if night.plans_ahead {
    night = standing_or_ordinary(night, moment).night
  } else {
    booking.rebook(edit night, night.minute_at(moment))
  }
}

// The plan is no worse than ordinary booking. And the standing bookings stay, as far as they can be
// kept, unless it's better than they are.
pub spec fn is_worth_booking(plan: Night, standing: Night, moment: Moment) -> Bool {
  kept = booked(standing, moment, standing_bookings(standing))
  score(plan, standing, moment) <= score(booked(standing, moment, none), standing, moment)
    and (identical(plan, kept) or score(plan, standing, moment) < score(kept, standing, moment))
}

// All that `booking.rebook` promises, whatever is proposed.
pub spec fn is_rebooked(before: Night, after: Night, now: Int) -> Bool {
  is_rebooking_of(before, after, now)
    and if is_well_formed(before) {
      is_sound(after)
        and reliefs_are_ready(after, now)
        and reliefs_are_on_shift(after, now)
        and drops_only_the_absent(before, after, now)
    }
}

fn best_found(night: Night, moment: Moment, effort: Int) -> Night {
  start = standing_or_ordinary(night, moment)
  left = choices.of(night, moment)
  found = left.to_proposal(search.improve(left, left.plan_in(start.night), effort))
  start.unless_beaten_by(Scored.of(night, moment, found)).night
}

fn standing_or_ordinary(night: Night, moment: Moment) -> Scored {
  kept = Scored.of(night, moment, standing_bookings(night))
  kept.unless_beaten_by(Scored.of(night, moment, none))
}

data Scored { night: Night, score: Score }

fn Scored.of(night: Night, moment: Moment, proposal: Proposal?) -> Scored {
  rebooked = booked(copy night, moment, proposal)
  Scored { score: score(rebooked, night, moment), night: rebooked }
}

fn Scored.unless_beaten_by(take self, take rival: Scored) -> Scored {
  if rival.score < @score { rival } else { self }
}

fn booked(take night: Night, moment: Moment, proposal: Proposal?) -> Night {
  claim is_rebooked(old night, result, (old night).minute_at(moment))

  booking.rebook(edit night, night.minute_at(moment), proposal)
  night
}

fn standing_bookings(night: Night) -> Proposal {
  var bookings = Proposal()
  for number, bus in night.buses {
    for index, call in bus.calls {
      if call.relief is some(relief) { bookings[(number, index)] = relief }
    }
  }

  bookings
}

// Gives a planned night the bookings of the one that it replaces, wherever the same bus is due at
// the same stop at the same time. It then has to be rebooked.
pub fn carry_over(previous: Night, edit night: Night, moment: Moment) {
  spec now = (old night).minute_at(moment)
  claim has_same_setup(old night, night)
  claim if is_well_formed(old night) { is_well_formed(night) }
  claim if past.has_no_takeover_yet(old night, now) { past.has_no_takeover_yet(night, now) }

  if not night.plans_ahead { return }

  var booked_calls = Map<(Name, Name, Minute), Call>()
  for bus in previous.buses {
    for call in bus.calls {
      if call.relief is not none { booked_calls[(bus.name, call.stop, call.due)] = call }
    }
  }

  minute = night.minute_at(moment)
  for number in 0..night.buses.size {
    invariant is_rebooking_of(old night, night, now)

    for index in 0..night.buses[number].calls.size - 1 {
      edit bus = night.buses[number]
      edit call = bus.calls[index]
      was = booked_calls.swap_remove((bus.name, call.stop, call.due)) else continue
      walk = night.walks.get(call.stop) else continue

      // If the call has moved, its relief needs time to walk to it.
      has_moved = night.noon != previous.noon or call.expected != was.expected
      if call.expected > minute + (if has_moved { walk } else { 0 }) { call.relief = was.relief }
    }
  }
}
