// What it means for a change to leave the past alone. None of this is built into the program.
import ./night { Bus, Call, Driver, Night }
import ./soundness {
  call_at, driver_into, drops_only_the_absent, has_ready_relief, has_same_route, is_sound,
  is_spare_at, is_waiting, made_at, takes_no_other,
}

// No takeover is added to the past, and one that's been made goes only if its bus hasn't come or
// its relief wasn't there. The buses' timetable can change only if there's no such takeover.
pub spec fn changes_only_where_disproved(before: Night, after: Night, moment: Moment) -> Bool {
  now = after.minute_at(moment)
  if not shares_timetable(before, after) {
    return has_no_takeover_yet(before, before.minute_at(moment)) and has_no_takeover_yet(after, now)
  }

  gains_nothing(before, after, now)
    and drops_only_the_absent(before, after, now)
    and keeps_used_spares(before, after, now)
}

// A spare who has taken a bus is still a spare, on terms that allow that takeover.
pub spec fn keeps_used_spares(before: Night, after: Night, now: Int) -> Bool {
  every bus in before.buses, call in bus.calls {
    if call.expected <= now
        and call.relief is some(relief)
        and is_spare_at(before, relief, call.stop, call.expected) {
      is_spare_at(after, relief, call.stop, call.expected)
    }
  }
}

// Each takeover that had been made still has its relief, at a minute that has come.
pub spec fn undoes_nothing(before: Night, after: Night, moment: Moment) -> Bool {
  every number, bus in before.buses {
    every index in 0..bus.calls.size { not is_undone(before, after, number, index, moment) }
  }
}

pub spec fn is_undone(before: Night, after: Night, bus: Int, index: Int, moment: Moment) -> Bool {
  made_at(before, bus, index, before.minute_at(moment)) is some(relief)
    and made_at(after, bus, index, after.minute_at(moment)) != relief
}

// Nobody is on a bus because of a takeover, since none has been made or every call is past.
pub spec fn can_be_forgotten(night: Night, now: Int) -> Bool {
  has_no_takeover_yet(night, now)
    or every bus in night.buses, call in bus.calls { call.expected <= now }
}

// What a route owes before it rebooks: the calls that are past have just the reliefs who had taken
// over at them, and the spares still allow for that.
pub spec fn edits_no_takeover(before: Night, after: Night, moment: Moment) -> Bool {
  now = after.minute_at(moment)
  if not shares_timetable(before, after) {
    return has_no_takeover_yet(before, before.minute_at(moment)) and has_no_takeover_yet(after, now)
  }

  has_same_reliefs(before, after, now) and keeps_used_spares(before, after, now)
}

pub spec fn has_same_reliefs(before: Night, after: Night, now: Int) -> Bool {
  every number, bus in after.buses {
    every index, call in bus.calls {
      call.expected > now or call.relief == made_at(before, number, index, now)
    }
  }
}

pub spec fn has_no_takeover_yet(night: Night, now: Int) -> Bool {
  every bus in night.buses, call in bus.calls { call.expected > now or call.relief is none }
}

// The buses are due at the same stops at the same moments. The spares may differ.
pub spec fn shares_timetable(before: Night, after: Night) -> Bool {
  after.noon == before.noon
    and after.buses.size == before.buses.size
    and every number, was in before.buses { has_same_route(was, after.buses[number]) }
}

// Each takeover in the past was there before.
pub spec fn gains_nothing(before: Night, after: Night, now: Int) -> Bool {
  every number, bus in after.buses {
    every index, call in bus.calls {
      call.expected > now
        or call.relief is none
        or call.relief == made_at(before, number, index, now)
    }
  }
}

// A timetable that hasn't begun has no past, and nor does a new one with no past takeover.
pub proof fn replacing_edits_no_takeover(before: Night, after: Night, moment: Moment) {
  require has_no_takeover_yet(after, after.minute_at(moment))
  claim if is_sound(before) and not before.has_begun(moment) {
    edits_no_takeover(before, after, moment)
  }
}

// No call that's past, on either night, has a different time on the other.
pub spec fn has_no_news(before: Night, after: Night, now: Int) -> Bool {
  every number, bus in after.buses {
    every index, call in bus.calls {
      call_at(before, number, index) is some(was)
        and (call.expected == was.expected or (call.expected > now and was.expected > now))
    }
  }
}

// The change edits no takeover, and either none has been made or there's no news of any past call.
pub spec fn gives_no_cause_to_undo(before: Night, after: Night, moment: Moment) -> Bool {
  edits_no_takeover(before, after, moment)
    and (has_no_takeover_yet(before, before.minute_at(moment))
      or has_no_news(before, after, after.minute_at(moment)))
}

pub proof fn undoing_needs_a_cause(before: Night, after: Night, moment: Moment) {
  require is_sound(before), changes_only_where_disproved(before, after, moment)
  require has_no_takeover_yet(before, before.minute_at(moment))
    or has_no_news(before, after, after.minute_at(moment))
  claim undoes_nothing(before, after, moment)

  now = after.minute_at(moment)
  if not has_no_takeover_yet(before, before.minute_at(moment)) {
    stands_without_news(before, after, now, now + 1)
  }
}

// A request, a change of spares or a report about calls that are still to come undoes no takeover
// before `until`.
pub proof fn stands_without_news(before: Night, after: Night, now: Int, until: Int) {
  require is_sound(before), shares_timetable(before, after), has_no_news(before, after, now)
  require gains_nothing(before, after, now), drops_only_the_absent(before, after, now)
  require keeps_used_spares(before, after, now), until <= now + 1
  decreases max(until, 0)
  claim is_same_until(before, after, until)

  if until > 0 {
    stands_without_news(before, after, now, until - 1)
    prove every number in 0..after.buses.size, index in 0..after.buses[number].calls.size {
      call = after.buses[number].calls[index]
      if call.expected == until - 1 { stands(before, number, index, call) }
    } by {
      next_call_stands(before, after, now, number, index)
    }
  }
}

pub spec fn is_same_until(before: Night, after: Night, until: Int) -> Bool {
  every number, bus in after.buses {
    every index, call in bus.calls {
      call.expected >= until or stands(before, number, index, call)
    }
  }
}

// The call is as it was, though it may have been sighted since.
pub spec fn stands(before: Night, bus: Int, index: Int, call: Call) -> Bool {
  call_at(before, bus, index) is some(was) and call == Call { ..was, is_sighted: call.is_sighted }
}

proof fn next_call_stands(before: Night, after: Night, now: Int, number: Int, index: Int) {
  require is_sound(before), shares_timetable(before, after), has_no_news(before, after, now)
  require gains_nothing(before, after, now), drops_only_the_absent(before, after, now)
  require keeps_used_spares(before, after, now)
  claim if call_at(after, number, index) is some(call)
      and call.expected <= now
      and is_same_until(before, after, call.expected) {
    stands(before, number, index, call)
  }

  if call_at(after, number, index) is some(call)
      and is_same_until(before, after, call.expected)
      and made_at(before, number, index, now) is some(relief) {
    prove is_waiting(before, relief, number, index, 1)
    prove every from: Int {
      if takes_no_other(before, relief, from, number, index) {
        takes_no_other(after, relief, from, number, index)
      }
    }

    prove every other in 0..before.buses.size, position in 0..before.buses[other].calls.size {
      if before.buses[other].calls[position].expected < call.expected {
        stands(before, other, position, after.buses[other].calls[position])
          and driver_into(after.buses[other], position)
            == driver_into(before.buses[other], position)
      }
    } by {
      // The earlier takeovers all stand, so the same driver brings each bus in.
      same_reliefs_same_driver(before.buses[other], after.buses[other], position)
    }
  }
}

// The driver who brings a bus to a call depends only on the takeovers before it.
proof fn same_reliefs_same_driver(before: Bus, after: Bus, count: Int) {
  require has_same_route(before, after), 0 <= count <= before.calls.size
  require every index in 0..count { after.calls[index].relief == before.calls[index].relief }
  claim driver_into(after, count) == driver_into(before, count)
}
