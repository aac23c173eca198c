import ./fixtures { city_tariff }

fn flow(meter: Str, tower: Str, counted: Volume, fault: Fault? = none) -> Flow {
  Flow { meter, depth: 0, tower: Text(tower), metered: counted, counted, fault }
}

fn crediting(share: Percent, minimum: Volume = 0) -> Tariff {
  Tariff { ..city_tariff(), fallback_credit_percent: share, fallback_credit_minimum: minimum }
}

fn undrained(intake: Volume, tariff: Tariff) -> TowerBalance {
  balance("A", Side([flow("in", "A", intake)]), Side([]), tariff, none)
}

fn tower_a(supply: [Flow], drains: [Flow]) -> TowerBalance {
  balance("A", Side(supply), Side(drains), crediting(25), none)
}

test "the credit is the tower's own intake less its own drainage" {
  supply = [flow("in-1", "A", 600), flow("in-2", "A", 400), flow("other", "B", 5, :above_parent)]
  tower = tower_a(supply, [flow("out", "A", 200), flow("other-out", "B", 70)])
  expect (tower.intake, tower.drainage, tower.credit, tower.discharge) == (1000, 200, 800, 200)
  expect tower.problems == []
}

test "a tower may drain all of its intake or none, but no more" {
  supply = [flow("in", "A", 100)]
  expect tower_a(supply, [flow("out", "A", 0)]).credit == 100
  expect tower_a(supply, [flow("out", "A", 100)]).credit == 0

  tower = tower_a(supply, [flow("out", "A", 100.001)])
  expect tower.problems == [:drained_more_than_intake]
  expect (tower.credit, tower.discharge) == (25, 100.001)
}

test "without sound drain readings, a tower gets the fallback and discharges the rest" {
  supply = [flow("in", "A", 100)]
  unmetered = tower_a(supply, [])
  expect (unmetered.credit, unmetered.discharge) == (25, 75)
  expect unmetered.problems == [:no_drain_meter]

  faulty = tower_a(supply, [flow("out", "A", 10, :above_parent)])
  expect (faulty.credit, faulty.discharge) == (25, 75)
  expect faulty.problems == [:faulty_meter(FaultyMeter { meter: "out", fault: :above_parent })]

  expect tower_a(supply, [flow("out", "A", 90, :above_parent)]).discharge == 90
}

test "with its intake in doubt, a tower gets the fallback on what's confirmed" {
  drains = [flow("out", "A", 10)]
  tower = tower_a([flow("in-1", "A", 60), flow("in-2", "A", 0, :hidden_branch)], drains)
  expect (tower.credit, tower.discharge) == (15, 10)

  unmetered = tower_a([], drains)
  expect (unmetered.credit, unmetered.discharge) == (0, 10)
  expect unmetered.problems == [:no_intake_meter]
}

test "the fallback is rounded down" {
  expect undrained(0.019, crediting(10)).credit == 0.001
  expect undrained(7, crediting(100)).credit == 7
}

test "the minimum raises a fallback as far as the intake, and no further" {
  intakes: List<Volume> = [0, 9.999, 10, 10.001, 40, 40.004]
  expect intakes.map(intake => undrained(intake, crediting(25, 10)).credit)
    == [0, 9.999, 10, 10, 10, 10.001]
  expect intakes.map(intake => undrained(intake, crediting(25, 10)).credit_raised_from)
    == [none, 2.499, 2.5, 2.5, none, none]

  largest: Volume = 9_223_372_036_854_775.807
  expect undrained(7, crediting(0, largest)).credit == 7
  expect undrained(largest, crediting(0, largest)).credit == largest
}
