import ./night { Spare }
import ./samples { at, with_reliefs, with_requests }

test "each spare starts a chain, which passes to whoever is relieved" {
  var night = with_reliefs([
    (0, "23:00", "zoe"),
    (1, "00:20", "sam"),
    (2, "00:40", "ann"),
    (0, "01:00", "bo"),
  ])
  night.spares.push(Spare { driver: "zoe", stop: "Market", from: at("22:00") })
  links = of(night).chains
    .map(chain => chain.takeovers.map(link => "{link.driver} for {link.relieves}").join(", "))
  expect links == ["sam for bo, bo for zoe", "zoe for ann, ann for cy"]
}

test "only the driver whom the chain reaches too late is named" {
  expect json.encode(of(with_requests([], driving_limit: 200))).starts_with(
    `{"over_limit":[{"driver":"bo","from":"22:50","until":"02:20",`
      + `"driving_minutes":210,"minutes_over":10}]`
  )
}

test "only the requests that can't be met are listed" {
  night = with_requests([("ann", "02:00"), ("bo", "02:00")])
  expect of(night).unbooked.map(outcome => outcome.driver) == ["bo"]
}
