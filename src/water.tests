import ./fixtures {
  city_tariff, day, meter, reading, readings_of, tower_meter, two_towers, without_readings,
}
import ./readings { Defect }

fn credits(site: Site) -> List<Volume> {
  balance(site, city_tariff()).towers.map(tower => tower.credit)
}

test "water that reaches one tower through another's meter is credited once" {
  water = balance(two_towers(), city_tariff())
  expect water.supplied == 1000
  expect water.towers.map(tower => (tower.intake, tower.credit)) == [(600, 450), (300, 200)]
  expect water.credited() == 650
}

test "an unread meter costs only the towers that depend on it" {
  expect credits(without_readings(two_towers(), "a-out")) == [120, 200]
  expect credits(without_readings(two_towers(), "a-in")) == [0, 200]

  // Any of the water that passed A's meter could have gone to B.
  expect credits(without_readings(two_towers(), "b-in")) == [0, 0]
}

test "a shared drain that shows less than its branches contradicts them both" {
  var site = two_towers()
  site.drain_meters = [meter("outfall", site.drain_meters)]
  expect credits(site) == [450, 200]

  site.readings.append(readings_of([("outfall", 249)]))
  expect credits(site) == [120, 60]
}

test "the supply is the sum of the utility's meters" {
  var site = two_towers()
  site.supply_meters.push(tower_meter("second-main", "B"))
  site.readings.append(readings_of([("second-main", 50)]))
  expect balance(site, city_tariff()).supplied == 1050
  expect credits(site) == [450, 250]
}

test "there's no balance without the utility's readings" {
  expect balance(
    without_readings(two_towers(), "main"),
    city_tariff(),
  ) fails SiteError.utility_meter_unread("main", Defect { kind: :missing, date: day(2) })
}

// A's meter shows 1,000 and its submeter 10, but the meter inside that one shows 600.
fn with_understated_submeter() -> Meter {
  tower_meter("outer", "A", [meter("wash", [meter("hose")])])
}

test "an intake that's worked out from a contradictory submeter isn't measured" {
  site = Site {
    name: "Test site",
    period: fixtures.july(),
    towers: ["A"],
    supply_meters: [meter("main", [with_understated_submeter()])],
    drain_meters: [tower_meter("a-out", "A")],
    readings: readings_of([
      ("main", 1200),
      ("outer", 1000),
      ("wash", 10),
      ("hose", 600),
      ("a-out", 100),
    ]),
  }

  tower = balance(site, city_tariff()).towers[0]
  expect (tower.intake, tower.credit) == (400, 80)
  expect tower.problems
    == [:faulty_meter(towers.FaultyMeter { meter: "outer", fault: :contradictory_submeter })]
}

test "nor is a drainage that's worked out from one" {
  site = Site {
    name: "Test site",
    period: fixtures.july(),
    towers: ["A"],
    supply_meters: [tower_meter("main", "A")],
    drain_meters: [with_understated_submeter()],
    readings: readings_of([("main", 3000), ("outer", 1000), ("wash", 10), ("hose", 600)]),
  }

  tower = balance(site, city_tariff()).towers[0]
  expect (tower.drainage, tower.credit, tower.discharge) == (400, 600, 990)
  expect tower.problems
    == [:faulty_meter(towers.FaultyMeter { meter: "outer", fault: :contradictory_submeter })]
}

// A takes in 1,000, and has an unread drain meter inside each of two outfalls.
fn with_outfalls(east: Volume, west: Volume) -> Site {
  volumes: List<(Str, Volume)> = [("main", 1000), ("east", east), ("west", west)]
  Site {
    name: "Test site",
    period: fixtures.july(),
    towers: ["A"],
    supply_meters: [tower_meter("main", "A")],
    drain_meters: ["east", "west"].map(id => meter(id, [tower_meter("a-{id}", "A")])),
    readings: volumes.flat_map(((id, volume)) => [reading(id, 2, 0), reading(id, 30, volume)]),
  }
}

test "outfalls may total more than a volume holds, as long as what's unexplained fits" {
  largest: Volume = 9_223_372_036_854_775.807
  water = balance(with_outfalls(largest, 800), city_tariff())
  expect (water.towers[0].discharge, water.unexplained_drainage) == (800, largest)
  expect balance(with_outfalls(largest, 800.001), city_tariff()) fails TooLarge {}
}

test "meters may total more than a volume holds, if they're trimmed to fit" {
  largest: Volume = 9_223_372_036_854_775.807
  site = Site {
    name: "Test site",
    period: fixtures.july(),
    supply_meters: [meter("main", [meter("a"), meter("b")])],
    readings: ["main", "a", "b"].flat_map(id => [reading(id, 2, 0), reading(id, 30, largest)]),
  }

  water = balance(site, Tariff { ..city_tariff(), meter_tolerance_percent: 100 })
  half: Volume = 4_611_686_018_427_387.903
  expect water.supply.map(row => row.counted) == [0.001, half, half]
  expect balance(site, Tariff { ..city_tariff(), meter_tolerance_percent: 99.99 }) fails TooLarge {}
}
