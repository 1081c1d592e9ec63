// One night's work, as it's stored.
import ./clock { Minute, Minutes, PositiveMinutes }

// The name of a stop or a bus.
pub type Name = Text where 1 <= it.size <= 100

// This is also the name of the driver's account. Those ignore case, so it has only one spelling.
pub type Driver = Text
  where is_driver_name(it), "must be 1 to 64 lower-case letters, digits, hyphens or underscores"

fn is_driver_name(text: Str) -> Bool {
  1 <= text.size <= 64 and text.bytes.all(byte => byte is 'a'..='z' | '0'..='9' | '-' | '_')
}

// A bus's arrival at a stop. It's `due` by the timetable, and `expected` allows for late running.
// `relief` is the driver who takes the wheel here. `is_sighted` means that a report gave `expected`
// for this very call, once that time had come.
pub data Call {
  stop: Name,
  due: Minute,
  expected: Minute,
  relief: Driver? = none,
  is_sighted: Bool = false,
}

// A bus is in service from its first call to its last.
pub data Bus { name: Name, first_driver: Driver, calls: List<Call> } where calls.size >= 2

pub fn Bus.last_call(self) -> read Call { @calls[@calls.size - 1] }

// A driver who starts the night without a bus, and can take one at `stop` from this time on.
pub data Spare { driver: Driver, stop: Name, from: Minute }

pub data Night {
  noon: Moment,
  driving_limit: PositiveMinutes,
  shortest_break: PositiveMinutes,
  // The stops where drivers may change, each with its one-way walk to the rest room.
  walks: Map<Name, Minutes>,
  buses: List<Bus>,
  spares: List<Spare>,
  // The times at which each driver would like a break.
  requests: Map<Driver, List<Minute>> = Map(),
  // When each driver should go home. Those who aren't listed have no shift end.
  shift_ends: Map<Driver, Minute> = Map(),
  // Whether the remaining takeovers are chosen together, and not as each bus comes.
  plans_ahead: Bool = false,
}

pub fn Night.minute_at(self, now: Moment) -> Int { clock.minute_at(now, @noon) }

pub fn Night.has_begun(self, now: Moment) -> Bool {
  @buses.any(bus => bus.calls[0].due <= @minute_at(now))
}

pub fn Night.has_ended(self, now: Moment) -> Bool {
  @buses.all(bus => bus.last_call().expected <= @minute_at(now))
}

pub fn Night.has_had_takeover(self, now: Moment) -> Bool {
  minute = @minute_at(now)
  @buses.any(bus => bus.calls.any(call => call.expected <= minute and call.relief is not none))
}

pub fn Night.has_driver(self, driver: Driver) -> Bool {
  @buses.any(bus => bus.first_driver == driver) or @spares.any(spare => spare.driver == driver)
}

// Nobody is booked to take a bus at or after this minute.
pub fn Night.off_duty_at(self, driver: Driver) -> Int {
  @shift_ends.get(driver) else clock.end_of_night
}

pub fn Night.walk_at(self, relief_stop: Name) -> Minutes {
  @walks.get(relief_stop) else panic("drivers change only at relief stops")
}

// How long a driver has to be off the buses for a break at this stop to count.
pub fn Night.time_off_at(self, relief_stop: Name) -> Int {
  @shortest_break + 2 * @walk_at(relief_stop)
}
