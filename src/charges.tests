import ./fixtures { city_tariff, two_towers, without_readings }
import ./quantities { Money, Quantity }

fn priced(charged: [Line]) -> List<(Quantity, Money)> {
  charged.map(line => (line.quantity, line.amount))
}

test "a fixed charge is billed as it stands" {
  expect fixed_line(FixedCharge { name: "Service", amount: 49.99 }).amount == 49.99
}

test "each block's rate applies only to the water in that block" {
  blocks = city_tariff().water_blocks
  expect priced(water_lines(0, blocks)) == [(0, 0)]
  expect priced(water_lines(400, blocks)) == [(400, 400)]
  expect priced(water_lines(400.01, blocks)) == [(400, 400), (0.01, 0.02)]
  expect priced(water_lines(1000, blocks)) == [(400, 400), (600, 900)]
}

test "sewage is the whole supply less each tower's credit" {
  charged = sewer_lines(water.balance(without_readings(two_towers(), "b-out"), city_tariff()), 2)
  expect charged.map(line => line.kind) == [:sewer, :evaporation_credit, :fallback_credit]
  expect priced(charged) == [(1000, 2000), (450, -900), (60, -120)]
}
