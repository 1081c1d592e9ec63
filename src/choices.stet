// What's left to decide on a night, with numbers in place of names, so that a search can try many
// plans quickly.
//
// A takeover swaps one driver at a stop for another, so each spare's chain always has exactly one
// driver waiting. A plan therefore only has to say which chain serves which calls.
import ./booking { Arrival, Crew, Proposal }
import ./clock { Minute }
import ./night { Driver, Name, Night }
import ./ranking { Score, longest_wait }

// A call at which a takeover could be booked. Its stop has `chain_count` chains, which are numbered
// from `first_chain`, and whoever is relieved here can drive again at `rested_at`.
pub data Slot {
  arrival: Arrival,
  wheel: Size,
  first_chain: Size,
  chain_count: Size,
  rested_at: Int,
  // The relief who is booked so far. If the call is imminent, nobody else can be.
  standing: Size?,
  is_imminent: Bool,
}

// The driver who is waiting in this chain takes the bus at this slot. A plan is a list of these, in
// order of slot.
pub data PlannedTakeover { slot: Size, chain: Size }

data Worker { name: Driver, off_duty_at: Int, requests: List<Minute> }

// A bus's driver, whose next break answers their requests from `asked_from` on. They pass the limit
// if they drive beyond `limit_at`.
data Wheel { driver: Size, since: Int, asked_from: Int, limit_at: Int, leaves_service: Int }

// The driver who is waiting in a chain.
data NextRelief { driver: Size, rested_at: Int }

// Who has each bus, who is waiting in each chain, and when each driver was last relieved.
pub type Position {
  wheels: List<Wheel> = [],
  chains: List<NextRelief> = [],
  relieved_at: List<Minute?> = [],
}

// This leaves out the buses, stops and drivers that no choice can affect.
pub type Choices {
  // In order of time.
  pub readonly slots: List<Slot> = [],
  pub readonly start: Position = Position {},
  workers: List<Worker> = [],
  numbers: Map<Driver, Size> = Map(),
  request_count: Int = 0,
  driving_limit: Int,
  has_begun: Bool,
}

// The choices that are left at this moment, on a night that has its standing bookings.
pub fn of(night: Night, moment: Moment) -> Choices {
  now = night.minute_at(moment)
  (crew, to_come) = booking.play_past(night, now)
  var choices = Choices { driving_limit: night.driving_limit, has_begun: night.has_begun(moment) }
  var wheel_of = Map<Size, Size>(), first_chain_at = Map<Name, Size>()
  for arrival in to_come {
    bus = night.buses[arrival.bus]
    call = bus.calls[arrival.call]
    queue = crew.queues.get(call.stop) else continue
    is_imminent = booking.is_imminent(night, call, now)
    if (is_imminent and call.relief is none) or arrival.at == bus.last_call().expected { continue }

    choices.slots.push(Slot {
      arrival,
      wheel: wheel_of.get_or_insert_by(
        arrival.bus,
        () => choices.add_wheel(night, crew, arrival.bus),
      ),
      first_chain: first_chain_at.get_or_insert_by(
        call.stop,
        () => choices.add_chains(night, queue),
      ),
      chain_count: queue.size,
      rested_at: arrival.at + night.time_off_at(call.stop),
      standing: call.relief.map(relief => choices.number_of(night, relief)),
      is_imminent,
    })
  }

  for visit in crew.visits {
    if visit.relief is not none and choices.numbers.get(visit.driver) is some(number) {
      choices.start.relieved_at[number] = visit.arrival.at
    }
  }

  choices
}

fn Choices.add_wheel(edit self, night: Night, crew: Crew, bus: Size) -> Size {
  driving = crew.wheels[bus]
  driver = @number_of(night, driving.driver)
  @start.wheels.push(Wheel {
    driver,
    since: driving.since,
    asked_from: driving.spell.start,
    limit_at: driving.since + @driving_limit - driving.spell.minutes,
    leaves_service: night.buses[bus].last_call().expected,
  })

  @start.wheels.size - 1
}

// Returns the number of the first.
fn Choices.add_chains(edit self, night: Night, queue: [booking.Waiting]) -> Size {
  first = @start.chains.size
  for waiting in queue {
    driver = @number_of(night, waiting.driver)
    @start.chains.push(NextRelief { driver, rested_at: waiting.rested_at })
  }

  first
}

fn Choices.number_of(edit self, night: Night, name: Driver) -> Size {
  if @numbers.get(name) is some(number) { return number }
  number = @workers.size
  @numbers[name] = number
  @workers.push(Worker {
    name,
    off_duty_at: night.off_duty_at(name),
    requests: night.requests.get(name) else [],
  })

  @request_count += @workers[number].requests.size
  @start.relieved_at.push(none)
  number
}

// Plays a plan through, and drops the takeovers that the rules don't allow. `position` is a copy of
// `start` to work in. The score differs from `ranking.score` by the same amounts for every plan.
pub fn Choices.play(self, edit plan: List<PlannedTakeover>, edit position: Position) -> Score {
  position.wheels.copy_from(@start.wheels)
  position.chains.copy_from(@start.chains)
  position.relieved_at.copy_from(@start.relieved_at)

  var score = Score {}
  plan.retain(takeover => {
    if not @allows(takeover, position) { return false }
    @score_takeover(takeover, position, edit score)
    @hand_over(takeover, edit position)
    true
  })

  @score_finish(position, edit score)
  score
}

// Roughly how many steps it takes to play a plan. Each driver's requests are read whenever they
// leave a bus, at about four a step.
pub fn Choices.steps_to_play(self, plan: [PlannedTakeover]) -> Int {
  stints = plan.size + @start.wheels.size
  @workers.size + stints + (@request_count + stints * @request_count / @workers.size) / 4
}

inline fn Choices.allows(self, takeover: PlannedTakeover, position: Position) -> Bool {
  slot = @slots[takeover.slot]
  relief = position.chains[takeover.chain]
  relief.rested_at <= slot.arrival.at < @workers[relief.driver].off_duty_at
    and position.wheels[slot.wheel].since < slot.arrival.at
    and (not slot.is_imminent or slot.standing == relief.driver)
}

inline fn Choices.hand_over(self, takeover: PlannedTakeover, edit position: Position) {
  slot = @slots[takeover.slot]
  (at, relief) = (slot.arrival.at, position.chains[takeover.chain].driver)
  edit wheel = position.wheels[slot.wheel]
  position.chains[takeover.chain] = NextRelief { driver: wheel.driver, rested_at: slot.rested_at }
  position.relieved_at[wheel.driver] = at
  wheel = Wheel {
    ..wheel,
    driver: relief,
    since: at,
    asked_from: at,
    limit_at: at + @driving_limit,
  }
}

inline fn Choices.score_takeover(
  self,
  takeover: PlannedTakeover,
  position: Position,
  edit score: Score,
) {
  slot = @slots[takeover.slot]
  (at, wheel) = (slot.arrival.at, position.wheels[slot.wheel])
  @score_driving(wheel, until: at, score: edit score)

  var was_asked_for = false
  for time in @workers[wheel.driver].requests {
    if time > at { continue }
    if time >= wheel.asked_from {
      was_asked_for = true
      if at - time > longest_wait { score.late_breaks += 1 }
    }

    // A request's nearest relief is known once there's one at or after it.
    match position.relieved_at[wheel.driver] {
      none => score.minutes_from_asked += at - time
      some(last) => if time > last { score.minutes_from_asked += min(at - time, time - last) }
    }
  }

  if not was_asked_for { score.unasked_takeovers += 1 }

  // This counts from a plan with no takeovers, which drops every booking.
  if @has_begun {
    if slot.standing is none { score.changed_bookings += 1 }
    if slot.standing == position.chains[takeover.chain].driver { score.changed_bookings -= 1 }
  }
}

// Scores the drivers who take the buses out of service, and the requests after anyone's last
// relief.
fn Choices.score_finish(self, position: Position, edit score: Score) {
  for wheel in position.wheels {
    @score_driving(wheel, until: wheel.leaves_service, score: edit score)
    score.unbooked_requests += @workers[wheel.driver].requests.count(
      time => wheel.asked_from <= time < wheel.leaves_service
    )
  }

  for driver, worker in @workers {
    last = position.relieved_at[driver] else continue
    score.minutes_from_asked += worker.requests.sum(time => max(time - last, 0))
  }
}

// Nobody who leaves the wheel after their shift end drives again, so that's counted only once.
inline fn Choices.score_driving(self, wheel: Wheel, until: Int, edit score: Score) {
  score.minutes_over_limit += max(until - wheel.limit_at, 0)
  score.minutes_past_shift += max(until - @workers[wheel.driver].off_duty_at, 0)
}

// Names the reliefs in a plan that has been played.
pub fn Choices.to_proposal(self, plan: [PlannedTakeover]) -> Proposal {
  var proposal = Proposal(), position = copy @start
  for takeover in plan {
    arrival = @slots[takeover.slot].arrival
    proposal[(arrival.bus, arrival.call)] = @workers[position.chains[takeover.chain].driver].name
    @hand_over(takeover, edit position)
  }

  proposal
}

// The plan in `booked`, which is the same night once it has been rebooked at the same moment.
pub fn Choices.plan_in(self, booked: Night) -> List<PlannedTakeover> {
  var plan = List<PlannedTakeover>(), position = copy @start
  for index, slot in @slots {
    name = booked.buses[slot.arrival.bus].calls[slot.arrival.call].relief else continue
    relief = @numbers[name]
    chain = position.chains.find_where(waiting => waiting.driver == relief)
      else panic("a relief is waiting at the stop")
    takeover = PlannedTakeover { slot: index, chain }
    @hand_over(takeover, edit position)
    plan.push(takeover)
  }

  plan
}
