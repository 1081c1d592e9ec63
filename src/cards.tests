import ./samples { at, with_reliefs }

fn entries(night: Night, driver: Driver) -> List<Text> {
  (card_for(night, driver) else panic("no card")).entries.map(entry => json.encode(entry))
}

// Sam takes N1 at 00:00, and Ann takes N2 at 01:20.
fn ann_takes_n2() -> Night { with_reliefs([(0, "00:00", "sam"), (1, "01:20", "ann")]) }

test "a card shows each bus, and the break between them without its walks" {
  expect entries(ann_takes_n2(), "ann") == [
    `{"type":"drive","bus":"N1","from":"22:30","from_stop":"Depot",`
      + `"until":"00:00","to_stop":"Market","relieved_by":"sam"}`,
    `{"type":"meal_break","stop":"Market","from":"00:00","until":"01:20",`
      + `"walk_minutes":5,"rest_minutes":70,"counts":true}`,
    `{"type":"drive","bus":"N2","from":"01:20","from_stop":"Market","relieves":"bo",`
      + `"until":"02:50","to_stop":"Depot"}`,
  ]
}

test "a spare stands by first, and the last driver in a chain stands by after eating" {
  expect entries(ann_takes_n2(), "sam")[0] == `{"type":"stand_by","stop":"Market","from":"22:45"}`
  expect entries(ann_takes_n2(), "bo")[1].ends_with(`"rest_minutes":30,"counts":true}`)
  expect entries(ann_takes_n2(), "bo")[2] == `{"type":"stand_by","stop":"Market","from":"02:00"}`
}

test "a stand-by that would begin at the shift end is left out, but the break before it isn't" {
  var night = ann_takes_n2()
  night.shift_ends["bo"] = at("02:01")
  expect entries(night, "bo") == entries(ann_takes_n2(), "bo")

  night.shift_ends["bo"] = at(each("02:00", "01:30", "01:00"))
  expect entries(night, "bo") == entries(ann_takes_n2(), "bo")[..2]
}

test "driving until exactly the shift end doesn't pass it" {
  var night = ann_takes_n2()
  night.shift_ends["ann"] = at("02:50")
  expect card_for(night, "ann") is some(card) and card.past_shift.is_empty()

  night.shift_ends["ann"] = at("02:49")
  expect card_for(night, "ann") is some(card)
    and card.past_shift.map(over => over.minutes_over) == [1]
}

test "a card says when a break was too short, and warns of the limit" {
  night = with_reliefs([(0, "00:00", "sam"), (1, "00:20", "ann")], driving_limit: 200)
  expect entries(night, "ann")[1].ends_with(`"rest_minutes":10,"counts":false}`)
  expect card_for(night, "ann") is some(card)
    and card.over_limit.map(over => over.minutes_over) == [40]
}

expect card_for(ann_takes_n2(), "zed") is none
