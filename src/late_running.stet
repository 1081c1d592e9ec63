// Reports of late running, and how they move a bus's calls. The rules' numbers are those under
// "Late reports" in README.md.
import error
import json { Json }
import ./clock { ClockTime, Minute, Minutes }
import ./night { Bus, Call, Name, Night }
import ./past
import ./soundness { has_same_setup, has_same_route, is_in_order, is_well_formed }

// The bus is this late for the call that's `due` at `stop` by the timetable, and for those after
// it. A report names its call because it may come in before the bus gets there, or well after. It's
// a sighting if the time that it gives has come, and otherwise a forecast.
pub data Report is Json {
  bus: Name,
  stop: Name,
  due: ClockTime,
  minutes_late: Minutes,
  // The supervisor is sure of it, even if it shows that past takeovers weren't made.
  undo_takeovers: Bool = false,
}

// Moves the bus's calls. The night then has to be rebooked.
pub fn apply(edit night: Night, report: Report, now: Int) {
  // Every report about a call in the timetable is accepted, and it keeps the calls in order.
  claim if is_well_formed(old night) {
    is_well_formed(night)
      and succeeds == any bus in (old night).buses {
        bus.name == report.bus and any call in bus.calls { report.names(call) }
      }
  }

  claim if fails { identical(night, old night) }
  claim is_retiming_of(old night, night, now)

  // This follows from the claim above, but the proof of `State.rules` needs a long search without
  // it.
  claim if is_well_formed(old night) { past.has_same_reliefs(old night, night, now) }

  // It leaves every other bus alone.
  claim every number, bus in (old night).buses {
    bus.name == report.bus or night.buses[number] == bus
  }

  // The bus is as late as was reported, from the call that was named until a sighting says
  // otherwise.
  claim if succeeds {
    any number, was in (old night).buses {
      was.name == report.bus and any position, call in was.calls {
        report.names(call)
          and is_late_from(was, night.buses[number], position, report.minutes_late)
          and has_sightings(was, night.buses[number], position, now)
          and keeps_what_was_seen(was, night.buses[number], position)
          and assumes_no_late_start(night.buses[number], position)
          and hides_no_driving(night.buses[number], position)
      }
    }
  }

  index = error.check_field(
    "bus",
    night.buses.find_where(bus => bus.name == report.bus),
    "isn't in the timetable",
  )
  named = error.check_field(
    "due",
    night.buses[index].calls.find_where(
      call => call.stop == report.stop and call.due == report.due.minute
    ),
    "isn't when that bus is due at that stop",
  )

  delay(edit night.buses[index], named, report.minutes_late, night.walks, now)
}

spec fn Report.names(self, call: Call) -> Bool { call.stop == @stop and call.due == @due.minute }

// The named call is this late, and so are those after it, up to any sighting that stops the report.
// None is later than that sighting, and from there on the calls keep their times.
spec fn is_late_from(before: Bus, after: Bus, named: Int, minutes: Int) -> Bool {
  reported = before.calls.get(named) else return false
  stopped_by = range_list(named + 1, before.calls.size).first_where(
    later => before.calls[later].is_sighted
      and before.calls[later].expected >= reported.due + minutes
  )

  every index, was in before.calls {
    index < named
      or after.calls.get(index) is some(call)
        and call.expected == match stopped_by {
          none => was.due + minutes
          some(at) if index < at => min(was.due + minutes, before.calls[at].expected)
          some(_) => was.expected
        }
  }
}

// The named call is sighted if its new time has come. Any other stays sighted unless it has moved.
spec fn has_sightings(before: Bus, after: Bus, named: Int, now: Int) -> Bool {
  every index, call in after.calls {
    before.calls.get(index) is some(was)
      and call.is_sighted
        == if index == named {
          call.expected <= now
        } else {
          was.is_sighted and call.expected == was.expected
        }
  }
}

// Another call's sighting goes only if the bus would have made the two calls in the wrong order.
spec fn keeps_what_was_seen(before: Bus, after: Bus, named: Int) -> Bool {
  reported = after.calls.get(named) else return false
  every index, was in before.calls {
    if was.is_sighted
        and ((index < named and was.expected <= reported.expected)
          or (index > named and was.expected >= reported.expected)) {
      after.calls.get(index) is some(call) and call.is_sighted and call.expected == was.expected
    }
  }
}

// If the named call is the bus's earliest sighting, its first call is no more minutes late.
spec fn assumes_no_late_start(bus: Bus, named: Int) -> Bool {
  seen = bus.calls.get(named) else return false
  if is_earliest_sighting(bus, named) {
    bus.calls[0].expected - bus.calls[0].due <= seen.expected - seen.due
  }
}

spec fn is_earliest_sighting(bus: Bus, named: Int) -> Bool {
  every index, call in bus.calls { index > named or call.is_sighted == (index == named) }
}

// If the named call is the bus's only sighting, it's out for at least as long as the timetable
// says, whatever was forecast before.
spec fn hides_no_driving(bus: Bus, named: Int) -> Bool {
  if every index, call in bus.calls { call.is_sighted == (index == named) } {
    bus.last_call().expected - bus.calls[0].expected >= bus.last_call().due - bus.calls[0].due
  }
}

// Only the calls' times and sightings differ, apart from bookings that those have overtaken.
pub spec fn is_retiming_of(before: Night, after: Night, now: Int) -> Bool {
  has_same_setup(before, after) and every number, bus in before.buses {
    every index, was in bus.calls {
      is_retimed(was, after.buses[number].calls[index], before.walks, now)
    }
  }
}

// A takeover that's been made keeps its relief, and a booking never moves into the past.
pub spec fn is_retimed(was: Call, call: Call, walks: Map<Name, Minutes>, now: Int) -> Bool {
  if was.expected <= now or not walks.has(was.stop) { return call.relief == was.relief }
  call.relief is none or (call.relief == was.relief and call.expected > now)
}

// Makes the bus this late from the call at the position `named`.
fn delay(edit bus: Bus, named: Size, minutes: Minutes, walks: Map<Name, Minutes>, now: Int) {
  claim has_same_route(old bus, bus) and is_late_from(old bus, bus, named, minutes)
  claim has_sightings(old bus, bus, named, now)
  claim if is_in_order(old bus) { is_in_order(bus) }
  claim every index, was in (old bus).calls { is_retimed(was, bus.calls[index], walks, now) }

  // An earlier call moves only if it would come after the reported one, or if it's the first, and
  // is more minutes late than the bus's earliest sighting.
  claim every index in 0..named {
    was = (old bus).calls[index]
    in_order = min(was.expected, bus.calls[named].expected)
    bus.calls[index].expected
      == if index == 0 and is_earliest_sighting(bus, named) {
        min(in_order, was.due + minutes)
      } else {
        in_order
      }
  }

  // These follow from the claims above. They stay because they name the harm that mustn't happen,
  // so they would fail if a rule were changed in both its claim and its code.
  claim keeps_what_was_seen(old bus, bus, named)
  claim assumes_no_late_start(bus, named) and hides_no_driving(bus, named)

  news = News.of(bus, named, minutes, now)
  for index, edit call in bus.calls[..news.calls_reached] {
    expected = news.time_of(index, call)
    if walks.get(call.stop) is some(walk) and outruns_relief(call, expected, walk, now) {
      call.relief = none
    }

    call.is_sighted = news.leaves_sighted(index, call, expected)
    call.expected = expected
  }
}

// What a report says of a bus, given the sightings that it already has.
data News {
  // The position of the call that's named, and the time that's given for it.
  named: Size,
  time: Int,
  minutes_late: Minutes,
  is_sighting: Bool,
  is_earliest_sighting: Bool,
  // How many calls come before any sighting that stops the report, and that sighting's time.
  calls_reached: Size,
  stopped_at: Minute?,
}

fn News.of(bus: Bus, named: Size, minutes_late: Minutes, now: Int) -> News {
  time = bus.calls[named].due + minutes_late
  is_sighting = time <= now  // Rule 1.
  calls_reached = count_reached(bus, named, time)
  News {
    named,
    time,
    minutes_late,
    is_sighting,
    is_earliest_sighting: is_sighting
      and not bus.calls[..named].any(call => call.is_sighted and call.expected <= time),
    calls_reached,
    stopped_at: bus.calls.get(calls_reached)?.expected,
  }
}

// Rule 3: a later sighting that can be true along with the report is newer news, so the report
// stops there.
fn count_reached(bus: Bus, named: Size, time: Int) -> Size {
  later = bus.calls[named + 1..]
  named + 1 + (later.find_where(call => call.is_sighted and call.expected >= time) else later.size)
}

// The new time of the call at this position.
fn News.time_of(self, index: Size, call: Call) -> Int {
  if index >= @named {
    @as_late_as_reported(call)
  } else if index == 0 and @is_earliest_sighting {
    @with_no_late_start(call)
  } else {
    @kept_in_order(call)
  }
}

// Rules 2 and 3: the report wins from its call on, but puts no call after the sighting that stops
// it.
fn News.as_late_as_reported(self, call: Call) -> Int {
  late = call.due + @minutes_late
  if @stopped_at is some(latest) { min(late, latest) } else { late }
}

// Rule 4: if the bus has caught up, the calls before the named one can't come after it.
fn News.kept_in_order(self, call: Call) -> Int { min(call.expected, @time) }

// Rule 5: nothing shows that the bus made up any time before its earliest sighting, and to assume
// so could hide an overrun.
fn News.with_no_late_start(self, first: Call) -> Int {
  min(@kept_in_order(first), first.due + @minutes_late)
}

// Rule 6: a sighting is forgotten when a report names its call or moves it.
fn News.leaves_sighted(self, index: Size, call: Call, expected: Int) -> Bool {
  if index == @named { @is_sighting } else { call.is_sighted and expected == call.expected }
}

// Rule 7: whether a bus has caught up so much that its relief, who is going by the old time, can't
// walk to the stop before it's gone.
fn outruns_relief(call: Call, expected: Minute, walk: Minutes, now: Int) -> Bool {
  now < call.expected and expected < call.expected and expected <= now + walk
}
