import ./samples { at, load, timetable_json }

// Why the sample is refused once `old_text` in it is replaced.
fn refusal(old_text: Str, new_text: Str) -> Text {
  _ = load(timetable_json().replace(old_text, new_text)) catch error.Error(e) {
    return e.public_message()
  }

  "accepted"
}

test "a timetable becomes a night on which every bus is on time" {
  night = load(timetable_json())
  expect night.walks.get("Market") == 5 and not night.walks.has("Zoo")
  expect night.buses[1].calls[3] == Call { stop: "Market", due: at("00:20"), expected: at("00:20") }
  expect night.spares == [Spare { driver: "sam", stop: "Market", from: at("22:45") }]
}

test "nobody starts the night in two places" {
  expect refusal(`"bo"`, `"ann"`) == "buses[1].driver: is listed twice"
  expect refusal(`"sam"`, `"cy"`) == "spares[0].driver: is listed twice"
}

test "each bus and each relief stop has its own name" {
  expect refusal("N3", "N1") == "buses[2].bus: is listed twice"
  expect refusal(`5}]`, `5},{"stop":"Market","walk_minutes":1}]`)
    == "relief_stops[1].stop: is listed twice"
}

test "a spare waits at a relief stop" {
  expect refusal(`"Market","from"`, `"Zoo","from"`) == "spares[0].stop: isn't a relief stop"
}

test "a bus has at least two calls, in order, which may share a minute" {
  expect refusal(`"buses":[`, `"buses":[{"bus":"N0","driver":"di","calls":[]},`)
    == "buses[0].calls: must have a first and a last call"
  expect refusal(`"00:00"`, `"23:29"`) == "buses[0].calls[3].at: is earlier than the call before it"
  expect refusal(`"00:00"`, `"23:30"`) == "accepted"
}

fn shift_end_refusal(ends: [(Str, Str)]) -> Text {
  refusal(timetable_json(), samples.with_shift_ends(timetable_json(), ends))
}

test "a shift end is for someone who is working, once, and after they're due to start" {
  expect shift_end_refusal([("zed", "03:00")]) == "shift_ends[0].driver: isn't working that night"
  expect shift_end_refusal([("ann", "03:00"), ("ann", "03:00")])
    == "shift_ends[1].driver: is listed twice"
  expect shift_end_refusal([("bo", "03:00"), each(("ann", "22:30"), ("sam", "22:45"))])
    == "shift_ends[1].at: must be after the driver is due to start"
  expect shift_end_refusal([("ann", "22:31"), ("sam", "22:46")]) == "accepted"
}

test "a night has at most 500 spares" {
  extra =
    List.filled_by(500, number => `{"stop":"Market","from":"22:00","driver":` + "\"s{number}\"},")
  expect load(
    timetable_json().replace(`"spares":[`, `"spares":[` + extra[1..].join(""))
  ).spares.size == 500
  expect load(
    timetable_json().replace(`"spares":[`, `"spares":[` + extra.join(""))
  ) fails json.Error { path: "spares", .. }
}
