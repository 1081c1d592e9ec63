// The supervisor's view of a night: what needs attention, the chains, and who has each bus.
import json { Json }
import ./cards { Overrun, Overtime }
import ./clock { ClockTime }
import ./duties { Stint }
import ./night { Bus, Driver, Name, Night }
import ./requests { Outcome }
import ./soundness { is_sound }

pub data Overview is Json {
  over_limit: List<Overrun>,
  past_shift: List<Overtime>,
  unbooked: List<Outcome>,
  chains: List<Chain>,
  buses: List<Running>,
}

// A spare makes the first takeover, and each driver who is relieved makes the next.
pub data Chain { stop: Name, spare: Driver, takeovers: List<Takeover> = [] }
pub data Takeover { at: ClockTime, bus: Name, driver: Driver, relieves: Driver }

// `minutes_late` is how late the bus is expected to finish.
pub data Running { bus: Name, minutes_late: Int, drivers: List<AtWheel> }
pub data AtWheel { driver: Driver, from: ClockTime, until: ClockTime }

pub fn of(night: Night) -> Overview {
  // Just those who would pass the limit are named. This goes by the buses' own stints, taken in
  // order of time.
  claim every driver: Driver {
    stints = duties.own(duties.in_order(night), driver)
    result.over_limit.any(over => over.driver == driver)
      == duties.passes_limit(night, stints, stints.size)
  }

  // Just those who would last leave the wheel after their shift end are named for that.
  claim every driver: Driver {
    result.past_shift.any(over => over.driver == driver)
      == duties.passes_shift_end(night, driver, duties.own(duties.in_order(night), driver))
  }

  // So nobody is at the wheel of any bus after their shift end without being named. The claim above
  // looks only at each driver's last stint, and this one shows that that's enough.
  claim if is_sound(night) {
    every stint in duties.in_order(night) {
      if night.shift_ends.get(stint.driver) is some(end) and stint.end > end {
        result.past_shift.any(over => over.driver == stint.driver)
      }
    }
  }

  // Each bus is listed with just its own stints.
  claim result.buses.size == night.buses.size
    and every number, bus in night.buses { result.buses[number].shows(bus, duties.stints_of(bus)) }

  claim shows_takeovers(result.chains, night, duties.in_order(night))

  var over_limit = List<Overrun>(), past_shift = List<Overtime>(), unbooked = List<Outcome>()
  for driver, stints in duties.by_driver(night) {
    over_limit += cards.overruns(night, driver, stints)
    past_shift += cards.overtime(night, driver, stints)
    unbooked += requests.outcomes(night, driver, stints)
      .filter(outcome => outcome.status is :unbooked)
  }

  Overview {
    over_limit,
    past_shift,
    unbooked,
    chains: chains(night),
    buses: night.buses.map(running),
  }
}

pub spec fn Running.shows(self, bus: Bus, stints: [Stint]) -> Bool {
  @bus == bus.name
    and bus.last_call().due + @minutes_late == bus.last_call().expected
    and @drivers.size == stints.size
    and every index, stint in stints {
      shown = @drivers[index]
      shown.driver == stint.driver
        and shown.from.shows(stint.start)
        and shown.until.shows(stint.end)
    }
}

// Each spare has a chain. Between them, the chains have each takeover once, and nothing else.
pub spec fn shows_takeovers(shown: [Chain], night: Night, stints: [Stint]) -> Bool {
  shown.size == night.spares.size
    and (every index, spare in night.spares {
      shown[index].spare == spare.driver and shown[index].stop == spare.stop
    })
    and every takeover: Takeover {
      shown.sum(chain => chain.takeovers.count_of(takeover))
        == stints.count(stint => takeover.begins(stint))
    }
}

pub spec fn Takeover.begins(self, stint: Stint) -> Bool {
  @at.shows(stint.start)
    and @bus == stint.bus
    and @driver == stint.driver
    and stint.relieves == @relieves
}

fn chains(night: Night) -> List<Chain> {
  claim shows_takeovers(result, night, duties.in_order(night))

  var found = night.spares.map(spare => Chain { stop: spare.stop, spare: spare.driver })
  var chain_of = Map<Driver, Size>()
  for index, spare in night.spares { chain_of[spare.driver] = index }

  stints = duties.in_order(night)
  for done, stint in stints {
    invariant shows_takeovers(found, night, stints[..done])

    relieves = stint.relieves else continue
    index = chain_of.get(stint.driver) else panic("a relief is a spare, or has been relieved")
    found[index].takeovers.push(Takeover {
      at: ClockTime(stint.start),
      bus: stint.bus,
      driver: stint.driver,
      relieves,
    })

    chain_of[relieves] = index
  }

  found
}

fn running(bus: Bus) -> Running {
  claim result.shows(bus, duties.stints_of(bus))

  drivers = duties.stints_of(bus).map(stint => {
    AtWheel { driver: stint.driver, from: ClockTime(stint.start), until: ClockTime(stint.end) }
  })

  Running { bus: bus.name, minutes_late: bus.last_call().expected - bus.last_call().due, drivers }
}
