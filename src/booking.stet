// Books the takeovers, by playing the night through in the order that buses reach the relief stops.
//
// Each takeover swaps the driver at the wheel with one who is waiting at the stop. So a spare
// starts a chain: they take a bus, its driver eats and then takes a later bus, and so on.
part proofs/crew, proofs/visits

import ./clock { Minute }
import ./night { Bus, Call, Driver, Name, Night, Spare }
import ./soundness {
  call_at, driver_into, is_waiting, takes_no_other, drops_only_the_absent, has_ready_relief,
  is_kept_unless_absent, reliefs_are_ready, has_distinct_names, has_same_setup, is_spare_at,
  is_well_formed, time_off, is_on_shift, reliefs_are_on_shift,
}

// The reliefs that a plan would like, each under the positions of its bus and its call.
pub type Proposal = Map<(Size, Size), Driver>

// Keeps the takeovers that have been made by `now`, and books the rest afresh. With a proposal, it
// books just those of its takeovers that the rules allow, and otherwise it's ordinary booking.
pub fn rebook(edit night: Night, now: Int, proposal: Proposal? = none) {
  claim is_rebooking_of(old night, night, now)

  // Each relief is at the stop, and is rested if the takeover is still to come.
  claim if is_well_formed(old night) { reliefs_are_ready(night, now) }

  claim if is_well_formed(old night) { reliefs_are_on_shift(night, now) }

  // A takeover that's been made stands, unless its relief wasn't there.
  claim if is_well_formed(old night) { drops_only_the_absent(old night, night, now) }

  order = arrivals(night)
  visits = play(night, order, now, proposal)
  for done, visit in visits {
    invariant is_rebooking_of(old night, night, now) and is_written(visits[..done], night)

    night.buses[visit.arrival.bus].calls[visit.arrival.call].relief = visit.relief
  }

  proof if is_well_formed(old night) { rebooking_is_sound(old night, night, order, visits, now) }
}

// Only the calls' reliefs differ. None differs away from a relief stop or at the end of a route,
// and a call that's past can't get a new one.
pub spec fn is_rebooking_of(before: Night, after: Night, now: Int) -> Bool {
  has_same_setup(before, after) and every number, bus in before.buses {
    every index, was in bus.calls {
      call = after.buses[number].calls[index]
      call == was
        or (call == Call { ..was, relief: call.relief }
          and before.walks.has(was.stop)
          and index < bus.calls.size - 1
          and (was.expected > now or call.relief is none))
    }
  }
}

// A call at a relief stop, by its position in the night. `next_chance` is when its driver could
// next leave the wheel.
pub data Arrival { at: Minute, bus: Size, call: Size, next_chance: Minute }

// The driving that someone has done since their last break that counts.
pub data SpellSoFar { start: Minute, minutes: Int = 0 }

// A driver at the wheel, and their `spell` as it was when they took it.
pub data Driving { driver: Driver, since: Minute, spell: SpellSoFar }

// A driver at a relief stop. They could take a bus from `free_at`, but shouldn't until `rested_at`,
// nor from `off_duty_at` on.
pub data Waiting {
  driver: Driver,
  free_at: Int,
  rested_at: Int,
  off_duty_at: Int,
  spell: SpellSoFar,
}

// What happens at an arrival. `driver` brings the bus in, and any `relief` takes it on.
pub data Visit { arrival: Arrival, stop: Name, driver: Driver, relief: Driver? }

// Where everyone is after the `visits` so far.
pub data Crew { wheels: List<Driving>, queues: Map<Name, List<Waiting>>, visits: List<Visit> = [] }

fn play(night: Night, order: [Arrival], now: Int, proposal: Proposal?) -> List<Visit> {
  proved require lists_arrivals(order, night)
  claim follows(result, order, night, now)
  claim if has_distinct_names(night) { can_be_played(result, night, now) }

  var crew = Crew.at_start(night)
  for done, arrival in order {
    invariant follows(crew.visits, order[..done], night, now)
    invariant if has_distinct_names(night) {
      crew.keeps_track(night) and can_be_played(crew.visits, night, now)
    }

    crew.meet(night, arrival, now, proposal)
  }

  crew.visits
}

// Returns where everyone is at `now`, and the arrivals that are still to come.
pub fn play_past(night: Night, now: Int) -> (Crew, List<Arrival>) {
  var order = arrivals(night), crew = Crew.at_start(night)
  past = order.partition_point(arrival => arrival.at <= now)
  for arrival in order[..past] { crew.meet(night, arrival, now, none) }

  (crew, order.split_off(past))
}

fn Crew.at_start(night: Night) -> Crew {
  claim result.visits.is_empty()
  claim if has_distinct_names(night) { result.keeps_track(night) }

  Crew { wheels: night.buses.map(bus => Driving.into_service(bus)), queues: spares_by_stop(night) }
}

fn Crew.meet(edit self, night: Night, arrival: Arrival, now: Int, proposal: Proposal?) {
  proved require arrival.is_at_relief_stop(night), @is_no_later_than(arrival)
  proved require @wheels.size == night.buses.size
  claim never panics except [Driving.minutes_by]
  claim @wheels.size == night.buses.size
  claim @visits.last() is some(visit)
    and @visits == old @visits + [visit]
    and visit.is_for(arrival, night, now)
    and if (old self).keeps_track(night) {
      @keeps_track(night) and visit.can_follow(old @visits, night, now)
    }

  call = night.buses[arrival.bus].calls[arrival.call]
  match @choose(night, arrival, call, now, proposal) {
    some(index) => @change_drivers(night, arrival, call.stop, index)
    none => @drive_on(arrival, call.stop)
  }
}

// The position in the stop's queue of whoever takes the bus over.
inline fn Crew.choose(
  self,
  night: Night,
  arrival: Arrival,
  call: Call,
  now: Int,
  proposal: Proposal?,
) -> Size? {
  claim if result is some(index) {
    @queues.get(call.stop) is some(waiting)
      and waiting.get(index) is some(relief)
      and (call.expected > now or call.relief == relief.driver)
      and if @keeps_track(night) {
        minutes_off = if call.expected > now { time_off(night, call.stop) } else { 1 }
        relief.free_at <= call.expected
          and is_left_at(night, @visits, relief.driver, call.stop, call.expected, minutes_off)
          and (call.expected <= now or is_on_shift(night, relief.driver, call.expected))
      }
  }

  claim if result is none
      and call.expected <= now
      and call.relief is some(booked)
      and @keeps_track(night) {
    not is_left_at(night, @visits, booked, call.stop, call.expected, 1)
  }

  queue = try @queues.get(call.stop)
  if call.expected <= now { return who_took_over(queue, call) }

  wheel = @wheels[arrival.bus]
  if not wheel.can_hand_over(night, arrival) { return none }
  is_too_soon = is_imminent(night, call, now)
  if proposal is some(reliefs) {
    named = try reliefs.get((arrival.bus, arrival.call))
    return if is_too_soon and call.relief != named { none } else { find_ready(queue, named, call) }
  }

  if not wheel.needs_break(night, arrival) { return none }
  if is_too_soon { find_ready(queue, try call.relief, call) } else { longest_ready(queue, call) }
}

// Whether someone who hears of a new booking now, in the rest room, has no time to walk to the
// call.
pub fn is_imminent(night: Night, call: Call, now: Int) -> Bool {
  call.expected <= now + night.walk_at(call.stop)
}

inline fn Crew.change_drivers(edit self, night: Night, arrival: Arrival, stop: Name, index: Size) {
  proved require @is_no_later_than(arrival)
  claim (old @queues).get(stop) is some(waiting)
    and waiting.get(index) is some(chosen)
    and (old @wheels).get(arrival.bus) is some(driving)
    and @visits
      == old @visits + [Visit { arrival, stop, driver: driving.driver, relief: chosen.driver }]
    and if (old self).keeps_track(night) and chosen.free_at <= arrival.at { @keeps_track(night) }

  edit queue = @queues[stop]
  edit wheel = @wheels[arrival.bus]
  relief = queue.remove(index)
  queue.push(wheel.step_off(night, stop, arrival.at))
  @visits.push(Visit { arrival, stop, driver: wheel.driver, relief: relief.driver })
  wheel = relief.step_on(arrival.at)
  proof if (old self).keeps_track(night) and relief.free_at <= arrival.at {
    change_keeps_track(old self, self, night, @visits[@visits.size - 1], index)
  }
}

inline fn Crew.drive_on(edit self, arrival: Arrival, stop: Name) {
  claim (old @wheels).get(arrival.bus) is some(driving)
    and @visits == old @visits + [Visit { arrival, stop, driver: driving.driver, relief: none }]
  claim every night: Night {
    if (old self).keeps_track(night) { @keeps_track(night) }
  }

  @visits.push(Visit { arrival, stop, driver: @wheels[arrival.bus].driver, relief: none })
}

// A bus's first driver is on duty from when it's due, so a late start loses none of their requests.
fn Driving.into_service(bus: Bus) -> Driving {
  first = bus.calls[0]
  Driving {
    driver: bus.first_driver,
    since: first.expected,
    spell: SpellSoFar { start: first.due },
  }
}

fn Driving.minutes_by(self, at: Minute) -> Int { @spell.minutes + at - @since }

fn Driving.can_hand_over(self, night: Night, arrival: Arrival) -> Bool {
  @since < arrival.at < night.buses[arrival.bus].last_call().expected
}

fn Driving.needs_break(self, night: Night, arrival: Arrival) -> Bool {
  is_last_chance = @minutes_by(arrival.next_chance) > night.driving_limit
  has_asked = night.requests.get(@driver) is some(times)
    and times.any(time => @spell.start <= time <= arrival.at)
  has_asked or is_last_chance
}

inline fn Driving.step_off(self, night: Night, stop: Name, at: Minute) -> Waiting {
  spell = SpellSoFar { start: @spell.start, minutes: @minutes_by(at) }
  Waiting {
    driver: @driver,
    free_at: at + 1,
    rested_at: at + night.time_off_at(stop),
    off_duty_at: night.off_duty_at(@driver),
    spell,
  }
}

fn Waiting.step_on(self, at: Minute) -> Driving {
  spell = if at >= @rested_at { SpellSoFar { start: at } } else { @spell }
  Driving { driver: @driver, since: at, spell }
}

// A takeover whose time has come was made, unless its relief can't have been there.
fn who_took_over(queue: [Waiting], call: Call) -> Size? {
  queue.find_where(waiting => call.relief == waiting.driver and waiting.free_at <= call.expected)
}

fn find_ready(queue: [Waiting], driver: Driver, call: Call) -> Size? {
  queue.find_where(waiting => waiting.driver == driver and waiting.is_ready_for(call))
}

// Chooses whoever has been rested longest, of those still on duty.
fn longest_ready(queue: [Waiting], call: Call) -> Size? {
  claim if result is some(chosen) {
    chosen < queue.size and queue[chosen].rested_at <= call.expected < queue[chosen].off_duty_at
  }

  claim if result is none {
    every waiting in queue {
      waiting.rested_at > call.expected or waiting.off_duty_at <= call.expected
    }
  }

  first = try queue.find_min_by(waiting => {
    if call.expected < waiting.off_duty_at { waiting.rested_at } else { Int.max_value() }
  })

  if queue[first].is_ready_for(call) { first } else { none }
}

fn Waiting.is_ready_for(self, call: Call) -> Bool { @rested_at <= call.expected < @off_duty_at }

fn spares_by_stop(night: Night) -> Map<Name, List<Waiting>> {
  claim holds_spares(result, night, night.spares)

  var queues = Map<Name, List<Waiting>>()
  for done, Spare { driver, stop, from } in night.spares {
    invariant holds_spares(queues, night, night.spares[..done])

    waiting = Waiting {
      driver,
      free_at: from,
      rested_at: from,
      off_duty_at: night.off_duty_at(driver),
      spell: SpellSoFar { start: from },
    }

    queues.get_or_insert(stop, []).push(waiting)
  }

  queues
}

// Every call at a relief stop from which the bus goes on, in order of time.
fn arrivals(night: Night) -> List<Arrival> {
  claim lists_arrivals(result, night)
  claim every arrival in result { arrival.has_real_chance(night) }

  spares = spares_by_stop(night)
  var found = List<Arrival>()
  for bus_index, bus in night.buses {
    invariant has_arrivals(found, night, bus_index - 1, 0)

    var next_chance = bus.last_call().expected
    for index, call in reverse bus.calls[..bus.calls.size - 1] {
      if not night.walks.has(call.stop) { continue }
      found.push(Arrival { at: call.expected, bus: bus_index, call: index, next_chance })
      if spares.get(call.stop) is some(there) and there.any(spare => spare.is_ready_for(call)) {
        next_chance = call.expected
      }
    }
  }

  found.sort_by(arrival => (arrival.at, arrival.bus, arrival.call))
  found
}

spec fn Arrival.is_at_relief_stop(self, night: Night) -> Bool {
  night.buses.get(@bus) is some(bus)
    and bus.calls.get(@call) is some(call)
    and @at == call.expected
    and @call < bus.calls.size - 1
    and night.walks.has(call.stop)
}

// The driver's next chance is the bus's last call, or a later one that has a spare on shift.
spec fn Arrival.has_real_chance(self, night: Night) -> Bool {
  bus = night.buses.get(@bus) else return false
  @next_chance == bus.last_call().expected or any index, call in bus.calls {
    index > @call and call.expected == @next_chance and has_spare_on_shift(night, call)
  }
}

spec fn has_spare_on_shift(night: Night, call: Call) -> Bool {
  any spare in night.spares {
    spare.stop == call.stop
      and spare.from <= call.expected
      and is_on_shift(night, spare.driver, call.expected)
  }
}
