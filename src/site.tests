import ./fixtures { meter, reading, sample, tower_meter, two_towers }

test "a site whose ids are all in order is accepted" { two_towers().check() }

test "a site needs a supply meter" {
  expect Site { ..two_towers(), supply_meters: [] }.check() fails :no_supply_meter
}

test "an id can't be used twice, even in the other tree" {
  expect Site { ..two_towers(), towers: ["A", "B", "A"] }.check() fails :duplicate_tower("A")

  var site = two_towers()
  site.drain_meters[0].submeters.push(meter("b-in"))
  expect site.check() fails :duplicate_meter("b-in")
}

test "a meter can't name an unknown tower, nor a reading an unknown meter" {
  expect Site {
    ..two_towers(),
    drain_meters: [tower_meter("c-out", "C")],
  }.check() fails :unknown_tower("C")

  expect Site { ..two_towers(), readings: [reading("mian", 2, 0)] }.check() fails :unknown_meter(
    "mian"
  )
}

test "a sample can't name an unknown tower" {
  expect Site { ..two_towers(), samples: [sample("C", 9, "TDS", 1)] }.check() fails :unknown_tower(
    "C"
  )
}
