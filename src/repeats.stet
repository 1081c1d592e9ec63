// A repeat is a write that changes nothing, such as the same timetable or request sent again.
// Another search might find another plan, but a repeat should move nobody.
import ./booking { is_rebooking_of }
import ./night { Night }
import ./past
import ./planning { is_rebooked }

// Whether the nights differ in nothing that their takeovers are chosen by.
pub fn is_repeat(stored: Night, sent: Night) -> Bool { needs_of(stored) == needs_of(sent) }

fn needs_of(take night: Night) -> Night {
  night.requests.retain((_, times) => not times.is_empty())
  for edit bus in night.buses {
    for edit call in bus.calls { (call.relief, call.is_sighted) = (none, false) }
  }

  night
}

// Rebooks a night that repeats the stored one. It starts from the stored bookings, and isn't
// searched.
pub fn rebook(stored: Night, edit night: Night, moment: Moment) {
  claim is_rebooked(old night, night, (old night).minute_at(moment))

  copy_bookings(stored, edit night, night.minute_at(moment))
  planning.rebook_without_search(edit night, moment)
}

// This goes by position, since a timetable may list a call twice.
fn copy_bookings(stored: Night, edit night: Night, now: Int) {
  claim is_rebooking_of(old night, night, now) and past.has_same_reliefs(old night, night, now)

  for number in 0..night.buses.size {
    for index in 0..night.buses[number].calls.size - 1 {
      edit call = night.buses[number].calls[index]
      if call.expected > now and night.walks.has(call.stop) {
        call.relief = stored.buses[number].calls[index].relief
      }
    }
  }
}
