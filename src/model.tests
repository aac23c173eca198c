// Builds sites from water flows that are known to be true, and checks their bills against the
// truth. The expected values are worked out in whole liters and cents, with none of the library's
// code.
import ./bill { Bill }
import ./fixtures { city_tariff_with_minimum, july, reading, sample }
import ./pipework { Fitting, Pipework, Tower, readings_showing }
import ./quantities { Concentration }
import ./readings { Reading }
import ./site { Site }

type Liters = Int where 0 <= it <= 500_000
type MgPerLiter = Int where 0 <= it <= 3000

// The ways in which a meter's readings can fail to give a volume.
type Mishap = never_read | no_opening | no_closing | conflicting | ends_backward | dips

// If its volume is lost, `mishap` says how.
data DrawnMeter { fitting: Fitting, liters: Liters, is_lost: Bool, mishap: Mishap }

data World {
  supply: List<DrawnMeter>,
  drains: List<DrawnMeter>,
  samples: List<(Tower, MgPerLiter)>,
  fallback_minimum: Liters?,
}

fn World.bill(self, site: Site) -> Bill {
  bill.calculate(site, city_tariff_with_minimum(@fallback_minimum))
}

// A fifth of the intake, or the minimum if that's more, but never more than came in.
fn World.fallback(self, intake: Int) -> Int {
  min(max(intake / 5, @fallback_minimum else 0), intake)
}

// The first meter on each side is the outermost, and its readings are never lost.
fn World.with_main(self) -> World {
  fitting = Fitting { parent: 0, tower: none }
  outermost = DrawnMeter { fitting, liters: 1234, is_lost: false, mishap: :never_read }
  World { ..self, supply: [outermost] + @supply, drains: [outermost] + @drains }
}

fn laid(prefix: Str, drawn: [DrawnMeter]) -> Pipework {
  Pipework(prefix, drawn.map(each => (each.fitting, each.liters))).inside_first()
}

fn World.site(self, loses_readings: Bool) -> Site {
  (supply, drains) = (laid("in", @supply), laid("out", @drains))
  Site {
    name: "Model",
    period: july(),
    towers: ["a", "b"],
    supply_meters: supply.meters(),
    drain_meters: drains.meters(),
    readings: readings_taken(supply, @supply, loses_readings)
      + readings_taken(drains, @drains, loses_readings),
    samples: @samples.map(((tower, level)) => sample(tower.name, 9, "TDS", Concentration(level))),
  }
}

fn readings_taken(tree: Pipework, drawn: [DrawnMeter], loses_readings: Bool) -> List<Reading> {
  tree.positions().flat_map(at => {
    sound = readings_showing(tree.id(at), tree.passed(at))
    if loses_readings and drawn[at].is_lost {
      spoiled(tree.id(at), sound, drawn[at].mishap)
    } else {
      sound
    }
  })
}

// Takes a meter's opening and closing readings.
fn spoiled(id: Str, sound: [Reading], mishap: Mishap) -> List<Reading> {
  (opening, closing) = (sound[0], sound[1])
  match mishap {
    :never_read => []
    :no_opening => [reading(id, 1, opening.register), closing]
    :no_closing => [opening, reading(id, 31, closing.register)]
    :conflicting => [opening, closing, reading(id, 30, closing.register + 0.001)]
    :ends_backward => [opening, reading(id, 30, opening.register - 0.001)]
    :dips => [opening, closing, reading(id, 15, opening.register - 0.001)]
  }
}

fn serving(drawn: [DrawnMeter], tower: Tower) -> List<DrawnMeter> {
  drawn.filter(each => each.fitting.tower == tower)
}

fn liters_of(drawn: [DrawnMeter]) -> Int { drawn.sum(each => each.liters) }
fn nearest(amount: Int, divisor: Int) -> Int { (2 * amount + divisor) / (2 * divisor) }

test "with every meter read, the bill is what the real flows cost" (generated: World) {
  world = generated.with_main()
  supplied = liters_of(world.supply)
  var cents = 5000
    + nearest(min(supplied, 400_000), 10)
    + nearest(max(supplied - 400_000, 0) * 15, 100)
    + nearest(supplied * 2, 10)

  for tower in Tower.all {
    inlets = serving(world.supply, tower)
    outlets = serving(world.drains, tower)
    intake = liters_of(inlets)
    drainage = liters_of(outlets)
    is_sound = inlets.size > 0 and outlets.size > 0 and drainage <= intake
    credit = if is_sound { intake - drainage } else { world.fallback(intake) }
    cents -= credit * 2 / 10

    discharge = if outlets.size > 0 { drainage } else { intake - credit }

    // The samples share a date and a substance, so equal levels are repeats.
    var levels = world.samples.filter(each => each.0 == tower).map(each => each.1).sorted()
    levels.dedup()
    excess = levels.sum() - 1000 * levels.size
    if excess > 0 {
      cents += nearest(discharge * excess / (levels.size * 1000), 20)
    }
  }

  expect world.bill(world.site(false)).total.units == cents
}

test "whichever readings are lost or spoiled, no tower is credited with water it didn't get" (
  generated: World,
) {
  world = generated.with_main()
  water = world.bill(world.site(true)).water_balance
  expect water.supplied.units == liters_of(world.supply)

  for at, tower in Tower.all {
    balance = water.towers[at]
    inlets = serving(world.supply, tower)
    outlets = serving(world.drains, tower)
    expect balance.intake.units <= liters_of(inlets)
    if (inlets + outlets).any(each => each.is_lost) { expect not balance.problems.is_empty() }

    if balance.problems.is_empty() {
      expect balance.credit.units == liters_of(inlets) - liters_of(outlets)
    } else {
      expect balance.credit.units == world.fallback(balance.intake.units)
    }
  }
}

// One meter shows a volume that it didn't pass. It's at or just past the limits that its neighbors
// set, or else it's arbitrary.
test "a wrong volume is noticed just if it doesn't fit, and then spoils nothing that's trusted" (
  generated: World,
  is_drain: Bool,
  pick: u8,
  arbitrary: Liters,
) {
  world = generated.with_main()
  tree = if is_drain { laid("out", world.drains) } else { laid("in", world.supply) }
  pipes = tree.pipes
  if pipes.size == 1 { return }

  wrong = 1 + Int(pick) % (pipes.size - 1)
  parent = pipes[wrong].parent else panic("only the first has none")
  least = tree.passed(wrong) - pipes[wrong].liters
  most = tree.passed(wrong) + pipes[parent].liters
  for shown in [0, max(least - 1, 0), least, most, most + 1, arbitrary] {
    id = tree.id(wrong)
    var site = fixtures.without_readings(world.site(false), id)
    site.readings.append(readings_showing(id, shown))

    water = world.bill(site).water_balance
    rows = if is_drain { water.drains } else { water.supply }
    fits = least <= shown <= most
    expect rows.all(row => row.fault is none) == fits
    if fits { continue }

    for at, pipe in pipes {
      row = rows.first_where(row => row.meter == tree.id(at)) else panic("each meter has a row")
      if row.fault is none { expect row.counted.units == pipe.liters }
    }

    for at, tower in Tower.all {
      balance = water.towers[at]
      evaporated = liters_of(serving(world.supply, tower)) - liters_of(serving(world.drains, tower))
      expect balance.credit.units
        == if balance.problems.is_empty() {
          evaporated
        } else {
          world.fallback(balance.intake.units)
        }
    }
  }
}
