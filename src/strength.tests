import ./fixtures
import ./meters { Flow }
import ./quantities { Volume }

// Assesses a tower that drained this much against a limit of 1,000 mg/L.
fn assessed(drained: Volume, results: [Concentration], units: Units = :m3) -> Strength {
  flow = Flow { meter: "m", depth: 0, tower: "A", metered: drained, counted: drained, fault: none }
  limit = Limit { substance: "TDS", mg_per_l: 1000, rate: 1 }
  side = towers.Side([flow])
  assess(towers.balance("A", side, side, fixtures.city_tariff(), none), results, limit, units)
}

test "only the excess over the limit counts" {
  expect assessed(100, [2500]).excess_mass == 150
  expect assessed(100, [1000.01]).excess_mass == 0.001
  expect assessed(100, [each(0, 999.9999, 1000)]).excess_mass == 0
  expect assessed(0, [2500]).excess_mass == 0
}

test "the excess is that of the exact mean" {
  expect assessed(100, [500, 1500]).excess_mass == 0
  expect assessed(100, [500, 2500]).excess_mass == 50

  thirds = assessed(3_000_000, [1000, 1000, 1002])
  expect thirds.mean() == 1000.6667
  expect thirds.excess_mass == 2000
}

test "without a sample there's no mean and no excess" {
  expect assessed(100, []).mean() is none
  expect assessed(100, []).excess_mass == 0
}

test "a million gallons or 100,000 cubic feet at 1 mg/L weigh what the handbooks say" {
  expect assessed(1000, [1001], :kgal).excess_mass == 8.34
  expect assessed(1000, [1001], :ccf).excess_mass == 6.24
}

test "a mass that doesn't fit is refused" {
  expect assessed(9_000_000_000_000_000, [each(3000, 900_000_000_000_000)]) fails TooLarge {}
}
