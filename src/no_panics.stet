// Most claims cover only the calls that return. These show that the ones below do, on any night
// that can be saved. Nothing calls this code.
import ./booking { Proposal }
import ./duties { Stint }
import ./late_running { Report }
import ./night { Bus, Night }
import ./soundness { is_in_order, is_well_formed }

pub fn apply_report(edit night: Night, report: Report, now: Moment) {
  proved require is_well_formed(night)
  claim never panics
  claim terminates

  late_running.apply(edit night, report, night.minute_at(now))
}

pub fn rebook(edit night: Night, now: Moment, proposal: Proposal?) {
  proved require is_well_formed(night)

  // The exception is a sum of one driver's minutes, which isn't proved to fit in 64 bits.
  claim never panics except [booking.Driving.minutes_by]
  claim terminates

  booking.rebook(edit night, night.minute_at(now), proposal)
}

pub fn stints_of(bus: Bus) -> List<Stint> {
  proved require is_in_order(bus)
  claim never panics
  claim terminates

  duties.stints_of(bus)
}
