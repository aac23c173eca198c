// Draws meters that are a little wrong, and checks their bills against a slow model that trims them
// as NOTES.md says. Volumes are in liters, and are small so that they often tie.
import json
import ./bill
import ./fixtures { city_tariff, july, sample }
import ./meters { Flow }
import ./pipework { Fitting, Pipework }
import ./quantities { Percent }
import ./site { Site }
import ./tariff { Tariff }

type Liters = Int where 0 <= it <= 12
type Error = Int where -3 <= it <= 3

// It's unread if it has no `error`.
data DrawnMeter { fitting: Fitting, liters: Liters, error: Error? }

fn laid(prefix: Str, drawn: [DrawnMeter]) -> Pipework {
  Pipework(prefix, drawn.map(each => (each.fitting, each.liters)))
}

// The utility's meters are always read.
fn untrimmed(tree: Pipework, drawn: [DrawnMeter], is_supply: Bool) -> List<Int?> {
  tree.positions().map(at => {
    is_utility = is_supply and tree.pipes[at].parent is none
    error = if is_utility { drawn[at].error else 0 } else { try drawn[at].error }
    max(tree.passed(at) + error, 0)
  })
}

fn nearest_read_outside(tree: Pipework, shown: [Int?], at: Int) -> Int? {
  tree.around(at).first_where(outer => shown[outer] is not none)
}

// Parents come before their submeters, so this works from the outside in.
fn trimmed(tree: Pipework, shown: [Int?], tolerance: Percent) -> List<Int?> {
  var volumes = copy shown
  for at in tree.positions() {
    own = shown[at] else continue
    room = volumes[at] else panic("a meter that's read stays read")
    inner = tree.positions().filter(each => nearest_read_outside(tree, shown, each) == at)
    total = inner.filter_map(each => shown[each]).sum()
    if total * 10_000 > own * (10_000 + tolerance.units) or total <= room { continue }
    for each in inner {
      volumes[each] = shown[each].map(liters => liters * room / total)
    }
  }

  volumes
}

// The same meters are laid twice, as the supply and as the drains.
fn site_showing(drawn: [DrawnMeter], supply: [Int?], drains: [Int?]) -> Site {
  (inlets, outlets) = (laid("in", drawn), laid("out", drawn))
  Site {
    name: "Model",
    period: july(),
    towers: ["a", "b"],
    supply_meters: inlets.meters(),
    drain_meters: outlets.meters(),
    readings: inlets.readings(supply) + outlets.readings(drains),
    samples: [sample("a", 9, "TDS", 900_000)],
  }
}

fn with_trim_as_metered(row: Flow) -> Flow {
  Flow { ..row, metered: row.trimmed_to else row.metered, trimmed_to: none }
}

test "a bill with trims is the bill for readings that were trimmed by hand" (
  first: DrawnMeter,
  rest: List<DrawnMeter>,
  drawn_tolerance: Percent,
) {
  // Round figures often put a total just at the limit.
  tolerance = each(drawn_tolerance, Percent(10), Percent(25), Percent(50))
  drawn = [first] + rest
  tree = laid("in", drawn)
  (supply, drains) = (untrimmed(tree, drawn, true), untrimmed(tree, drawn, false))
  site = site_showing(drawn, supply, drains)
  actual = bill.calculate(site, Tariff { ..city_tariff(), meter_tolerance_percent: tolerance })
  doctored = site_showing(drawn, trimmed(tree, supply, tolerance), trimmed(tree, drains, tolerance))
  expected = bill.calculate(doctored, city_tariff())

  (water, due) = (actual.water_balance, expected.water_balance)
  rows = water.supply + water.drains
  expect rows.map(with_trim_as_metered) == due.supply + due.drains
  expect json.encode(water.towers) == json.encode(due.towers)
  expect (water.unexplained_drainage, actual.total) == (due.unexplained_drainage, expected.total)

  strict = bill.calculate(site, city_tariff()).water_balance
  expect rows.map(row => row.metered) == (strict.supply + strict.drains).map(row => row.metered)
  expect rows.all(row => row.trimmed_to is none or row.trimmed_to?.units != row.metered?.units)
  expect water.supply.sum(row => row.counted) <= strict.supplied
}
