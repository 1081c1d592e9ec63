// Why a Crew's queues can be trusted: they hold just the drivers whom its visits leave waiting.
part of booking

spec fn Crew.keeps_track(self, night: Night) -> Bool {
  @wheels.size == night.buses.size
    and (every number, wheel in @wheels { at_wheel(night, @visits, number) == wheel.driver })
    and @has_nobody_twice()
    and @has_only_those_waiting(night)
    and @has_all_those_waiting(night)
}

spec fn Crew.is_no_later_than(self, next: Arrival) -> Bool {
  every visit in @visits { visit.arrival.at <= next.at }
}

spec fn at_wheel(night: Night, visits: [Visit], bus: Int) -> Driver? {
  latest = visits.last() else return night.buses.get(bus)?.first_driver
  if latest.arrival.bus == bus and latest.relief is not none { return latest.relief }
  at_wheel(night, visits[..visits.size - 1], bus)
}

spec fn Crew.has_nobody_twice(self) -> Bool {
  @wheels.all_distinct(wheel => wheel.driver) and every stop, queue in @queues {
    queue.all_distinct(waiting => waiting.driver) and every waiting in queue {
      (every wheel in @wheels { wheel.driver != waiting.driver })
        and every other_stop, others in @queues {
          other_stop == stop or every other in others { other.driver != waiting.driver }
        }
    }
  }
}

spec fn Crew.has_only_those_waiting(self, night: Night) -> Bool {
  every stop, queue in @queues {
    every waiting in queue { waiting.is_explained(night, @visits, stop) }
  }
}

spec fn Waiting.is_explained(self, night: Night, visits: [Visit], stop: Name) -> Bool {
  takes_no_bus_from(visits, @driver, @free_at)
    and ((any visit in visits { @came_by(night, visit) and visit.stop == stop })
      or (takes_no_bus_from(visits, @driver, 0)
        and any spare in night.spares { @is_spare(night, spare) and spare.stop == stop }))
}

spec fn Waiting.came_by(self, night: Night, visit: Visit) -> Bool {
  visit.relief is not none
    and @driver == visit.driver
    and @free_at == visit.arrival.at + 1
    and @rested_at == visit.arrival.at + time_off(night, visit.stop)
    and @off_duty_at == night.off_duty_at(@driver)
}

spec fn Waiting.is_spare(self, night: Night, spare: Spare) -> Bool {
  @driver == spare.driver
    and @free_at == spare.from
    and @rested_at == spare.from
    and @off_duty_at == night.off_duty_at(@driver)
}

spec fn Crew.has_all_those_waiting(self, night: Night) -> Bool {
  (every spare in night.spares {
    if takes_no_bus_from(@visits, spare.driver, 0) {
      is_queued(@queues, spare.stop, spare.driver, spare.from)
    }
  })
    and every visit in @visits {
      if visit.relief is not none
          and takes_no_bus_from(@visits, visit.driver, visit.arrival.at + 1) {
        is_queued(@queues, visit.stop, visit.driver, visit.arrival.at + 1)
      }
    }
}

spec fn holds_spares(queues: Map<Name, List<Waiting>>, night: Night, spares: [Spare]) -> Bool {
  (every spare in spares { is_queued(queues, spare.stop, spare.driver, spare.from) })
    and every stop, queue in queues {
      (if spares.all_distinct(spare => spare.driver) {
        queue.all_distinct(waiting => waiting.driver)
      })
        and every waiting in queue {
          any spare in spares { waiting.is_spare(night, spare) and spare.stop == stop }
        }
    }
}

spec fn is_queued(queues: Map<Name, List<Waiting>>, stop: Name, driver: Driver, from: Int) -> Bool {
  queues.get(stop) is some(queue)
    and any waiting in queue { waiting.driver == driver and waiting.free_at == from }
}

spec fn takes_no_bus_from(visits: [Visit], driver: Driver, from: Int) -> Bool {
  every visit in visits { visit.relief != driver or visit.arrival.at < from }
}

// Whether these visits leave the driver at the stop by `at`, as a spare or with `minutes_off`.
spec fn is_left_at(
  night: Night,
  visits: [Visit],
  driver: Driver,
  stop: Name,
  at: Int,
  minutes_off: Int,
) -> Bool {
  (is_spare_at(night, driver, stop, at) and takes_no_bus_from(visits, driver, 0))
    or any visit in visits {
      visit.relief is not none
        and visit.driver == driver
        and visit.stop == stop
        and visit.arrival.at + minutes_off <= at
        and takes_no_bus_from(visits, driver, visit.arrival.at + 1)
    }
}

// Any relief is at the stop, and is rested and on shift unless it's too late to choose. A takeover
// that's past is given up only if its relief wasn't there.
spec fn Visit.can_follow(self, earlier: [Visit], night: Night, now: Int) -> Bool {
  at = @arrival.at
  at_wheel(night, earlier, @arrival.bus) == @driver
    and (at <= now or is_on_shift(night, @relief, at))
    and match @relief {
      some(relief) => is_left_at(
        night,
        earlier,
        relief,
        @stop,
        at,
        if at > now { time_off(night, @stop) } else { 1 },
      )
      none => if at <= now and call_at(night, @arrival.bus, @arrival.call)?.relief is some(booked) {
        not is_left_at(night, earlier, booked, @stop, at, 1)
      } else {
        true
      }
    }
}

spec fn can_be_played(visits: [Visit], night: Night, now: Int) -> Bool {
  every index, visit in visits { visit.can_follow(visits[..index], night, now) }
}

// Whether this is how the crew stands once the driver at `index` in the queue has taken over.
spec fn Crew.is_after_change(self, before: Crew, night: Night, visit: Visit, index: Int) -> Bool {
  before.queues.get(visit.stop) is some(old_queue)
    and @queues.get(visit.stop) is some(queue)
    and old_queue.get(index) is some(relief)
    and relief.free_at <= visit.arrival.at
    and before.is_no_later_than(visit.arrival)
    and visit.relief == relief.driver
    and before.wheels.get(visit.arrival.bus)?.driver == visit.driver
    and @visits == before.visits + [visit]
    and queue.last() is some(relieved)
    and relieved.came_by(night, visit)
    and queue == old_queue.without(index) + [relieved]
    and (every stop: Name {
      stop == visit.stop or @queues.get(stop) == before.queues.get(stop)
    })
    and @wheels.get(visit.arrival.bus) is some(wheel)
    and wheel.driver == relief.driver
    and @wheels == before.wheels.with_item_at(visit.arrival.bus, wheel)
}

proof fn change_repeats_nobody(before: Crew, after: Crew, night: Night, visit: Visit, index: Int) {
  require after.is_after_change(before, night, visit, index), before.has_nobody_twice()
  claim after.has_nobody_twice()
}

proof fn change_invents_nobody(before: Crew, after: Crew, night: Night, visit: Visit, index: Int) {
  require after.is_after_change(before, night, visit, index), before.has_nobody_twice()
  require before.has_only_those_waiting(night)
  claim after.has_only_those_waiting(night)
}

proof fn change_loses_nobody(before: Crew, after: Crew, night: Night, visit: Visit, index: Int) {
  require after.is_after_change(before, night, visit, index), before.has_all_those_waiting(night)
  claim after.has_all_those_waiting(night)
}

proof fn change_keeps_track(before: Crew, after: Crew, night: Night, visit: Visit, index: Int) {
  require after.is_after_change(before, night, visit, index), before.keeps_track(night)
  claim after.keeps_track(night)

  change_repeats_nobody(before, after, night, visit, index)
  change_invents_nobody(before, after, night, visit, index)

  // Only the relief leaves a queue, and the driver whom they relieve joins it.
  change_loses_nobody(before, after, night, visit, index)
}

// There's a visit for each arrival, and none that's past has a new relief.
spec fn follows(visits: [Visit], order: [Arrival], night: Night, now: Int) -> Bool {
  visits.size == order.size
    and every index, visit in visits { visit.is_for(order[index], night, now) }
}

spec fn Visit.is_for(self, arrival: Arrival, night: Night, now: Int) -> Bool {
  @arrival == arrival
    and call_at(night, arrival.bus, arrival.call) is some(was)
    and @stop == was.stop
    and (was.expected > now or @relief is none or @relief == was.relief)
}

spec fn lists_arrivals(order: [Arrival], night: Night) -> Bool {
  has_arrivals(order, night, night.buses.size - 1, 0) and every index, arrival in order {
    every earlier in 0..index {
      order[earlier].at < arrival.at
        or (order[earlier].at == arrival.at
          and (order[earlier].bus != arrival.bus or order[earlier].call <= arrival.call))
    }
  }
}

// Whether these are the arrivals, once each, of the buses before `last_bus`, and of that one from
// `first_call` on.
spec fn has_arrivals(found: [Arrival], night: Night, last_bus: Int, first_call: Int) -> Bool {
  found.all_distinct(arrival => (arrival.bus, arrival.call))
    and (every arrival in found {
      arrival.is_at_relief_stop(night)
        and (arrival.bus < last_bus or (arrival.bus == last_bus and arrival.call >= first_call))
    })
    and every number, bus in night.buses {
      every index in 0..bus.calls.size - 1 {
        if night.walks.has(bus.calls[index].stop)
            and (number < last_bus or (number == last_bus and index >= first_call)) {
          any arrival in found { arrival.bus == number and arrival.call == index }
        }
      }
    }
}
