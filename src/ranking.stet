// The order in which plans are compared.
import ./cards
import ./clock { Minute }
import ./duties { Stint }
import ./night { Driver, Night }
import ./requests

// A break is late if it's more than this many minutes after the time asked.
pub const longest_wait = 60

// What's wrong with a plan. Less is better, and each field settles ties in those above it.
pub data Score {
  minutes_over_limit: Int = 0,
  minutes_past_shift: Int = 0,
  unbooked_requests: Int = 0,
  late_breaks: Int = 0,
  changed_bookings: Int = 0,
  unasked_takeovers: Int = 0,
  minutes_from_asked: Int = 0,
}

pub Score is Ordered

pub fn Score.lines(self) -> [Int; 7] {
  [
    @minutes_over_limit,
    @minutes_past_shift,
    @unbooked_requests,
    @late_breaks,
    @changed_bookings,
    @unasked_takeovers,
    @minutes_from_asked,
  ]
}

// Scores `plan` as a replacement for `standing`, which is the same night with other takeovers.
pub fn score(plan: Night, standing: Night, now: Moment) -> Score {
  var total = Score {}
  for driver, stints in duties.by_driver(plan) { total.add_duty(plan, driver, stints) }
  if standing.has_begun(now) { total.changed_bookings = count_changes(standing, plan) }
  total
}

fn Score.add_duty(edit self, night: Night, driver: Driver, stints: [Stint]) {
  @minutes_over_limit += cards.overruns(night, driver, stints).sum(over => over.minutes_over)
  @minutes_past_shift += cards.overtime(night, driver, stints).sum(over => over.minutes_over)

  relieved_at = stints.filter_map(stint => stint.relieved_by.map(_ => stint.end))
  var breaks_asked_for = Set<Minute>()
  if night.requests.get(driver) is some(times) {
    spells = duties.spells_of(night, stints)
    for time in times {
      @minutes_from_asked += relieved_at.map(at => (at - time).abs()).min() else 0
      answer = requests.answer(time, stints, spells)
      if answer.status is :unbooked { @unbooked_requests += 1 }
      if answer.break_at is some(break_at) {
        breaks_asked_for.add(break_at)
        if break_at - time > longest_wait { @late_breaks += 1 }
      }
    }
  }

  @unasked_takeovers += relieved_at.count(at => not breaks_asked_for.has(at))
}

fn count_changes(standing: Night, plan: Night) -> Int {
  var changes = 0
  for number, bus in standing.buses {
    for index, call in bus.calls {
      if call.relief != plan.buses[number].calls[index].relief { changes += 1 }
    }
  }

  changes
}
