import ./samples { with_requests }

test "a driver's change can alter their requests and the bookings, and nothing else" {
  (before, after) = (with_requests([]), with_requests([("ann", "00:00")]))
  expect is_own_change("ann", before, after)
  expect not is_own_change("bo", before, after)
  expect not is_own_change("ann", before, Night { ..after, driving_limit: 600 })
}
