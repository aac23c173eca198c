// Builds sites from water flows that are known to be true, and checks their bills against the
// truth. The expected values are worked out in whole liters and cents, with none of the library's
// code.
import ./bill
import ./fixtures { city_tariff, july, reading, readings_of, sample }
import ./meters { Meter }
import ./quantities { Concentration, Quantity }
import ./readings { Reading }
import ./site { Site }
import ./tariff { Tariff }

type Tower = a | b
type Liters = Int where 0 <= it <= 500_000
type MgPerLiter = Int where 0 <= it <= 3000

// The ways in which a meter's readings can fail to give a volume.
type Mishap = never_read | no_opening | no_closing | conflicting | ends_backward | dips

// A meter, and the water that really passes through it and through none of its submeters. The first
// pipe in a list is the outermost, and `parent` picks one of those before it. If its volume is
// lost, `mishap` says how.
data Pipe { parent: u8, tower: Tower?, liters: Liters, is_lost: Bool, mishap: Mishap }

data World {
  supply: List<Pipe>,
  drains: List<Pipe>,
  samples: List<(Tower, MgPerLiter)>,
  fallback_minimum: Liters?,
}

fn World.tariff(self) -> Tariff {
  minimum = @fallback_minimum else return city_tariff()
  Tariff { ..city_tariff(), fallback_credit_minimum: Quantity.units(minimum) }
}

// A fifth of the intake, or the minimum if that's more, but never more than came in.
fn World.fallback(self, intake: Int) -> Int {
  min(max(intake / 5, @fallback_minimum else 0), intake)
}

fn children(pipes: [Pipe], at: Int) -> List<Int> {
  var found = List<Int>()
  for child in at + 1..pipes.size {
    if Int(pipes[child].parent) % child == at { found.push(child) }
  }

  found
}

fn passed(pipes: [Pipe], at: Int) -> Int {
  pipes[at].liters + children(pipes, at).sum(child => passed(pipes, child))
}

fn tree(prefix: Str, pipes: [Pipe], at: Int) -> Meter {
  Meter {
    id: "{prefix}{at}",
    tower: pipes[at].tower.map(tower => Text(tower.name)),
    submeters: children(pipes, at).map(child => tree(prefix, pipes, child)),
  }
}

// The utility's meter comes first in the supply, and its readings are never lost.
fn World.with_main(self) -> World {
  main_pipe = Pipe { parent: 0, tower: none, liters: 1234, is_lost: false, mishap: :never_read }
  World { ..self, supply: [main_pipe] + @supply, drains: [main_pipe] + @drains }
}

fn World.site(self, loses_readings: Bool) -> Site {
  var site = Site {
    name: "Model",
    period: july(),
    towers: ["a", "b"],
    supply_meters: [tree("in", @supply, 0)],
    drain_meters: [tree("out", @drains, 0)],
    samples: @samples.map(((tower, level)) => sample(tower.name, 9, "TDS", Concentration(level))),
  }

  for prefix in ["in", "out"] {
    pipes = if prefix == "in" { @supply } else { @drains }
    for at, pipe in pipes {
      id = "{prefix}{at}"
      sound = readings_of([(id, Quantity.units(passed(pipes, at)))])
      site.readings.append(
        if loses_readings and pipe.is_lost { spoiled(id, sound, pipe.mishap) } else { sound }
      )
    }
  }

  site
}

// Takes a meter's opening and closing readings.
fn spoiled(id: Str, sound: [Reading], mishap: Mishap) -> List<Reading> {
  (opening, closing) = (sound[0], sound[1])
  match mishap {
    :never_read => []
    :no_opening => [reading(id, 1, opening.register), closing]
    :no_closing => [opening, reading(id, 31, closing.register)]
    :conflicting => [opening, closing, reading(id, 30, closing.register + 0.001)]
    :ends_backward => [opening, reading(id, 30, opening.register - 0.001)]
    :dips => [opening, closing, reading(id, 15, opening.register - 0.001)]
  }
}

fn serving(pipes: [Pipe], tower: Tower) -> List<Pipe> { pipes.filter(pipe => pipe.tower == tower) }
fn liters_of(pipes: [Pipe]) -> Int { pipes.sum(pipe => pipe.liters) }
fn nearest(amount: Int, divisor: Int) -> Int { (2 * amount + divisor) / (2 * divisor) }

test "with every meter read, the bill is what the real flows cost" (generated: World) {
  world = generated.with_main()
  supplied = liters_of(world.supply)
  var cents = 5000
    + nearest(min(supplied, 400_000), 10)
    + nearest(max(supplied - 400_000, 0) * 15, 100)
    + nearest(supplied * 2, 10)

  for tower in Tower.all {
    inlets = serving(world.supply, tower)
    outlets = serving(world.drains, tower)
    intake = liters_of(inlets)
    drainage = liters_of(outlets)
    is_sound = inlets.size > 0 and outlets.size > 0 and drainage <= intake
    credit = if is_sound { intake - drainage } else { world.fallback(intake) }
    cents -= credit * 2 / 10

    discharge = if outlets.size > 0 { drainage } else { intake - credit }

    // The samples share a date and a substance, so equal levels are repeats.
    var levels = world.samples.filter(each => each.0 == tower).map(each => each.1).sorted()
    levels.dedup()
    excess = levels.sum() - 1000 * levels.size
    if excess > 0 {
      cents += nearest(discharge * excess / (levels.size * 1000), 20)
    }
  }

  expect bill.calculate(world.site(false), world.tariff()).total.units == cents
}

test "whichever readings are lost or spoiled, no tower is credited with water it didn't get" (
  generated: World,
) {
  world = generated.with_main()
  water = bill.calculate(world.site(true), world.tariff()).water_balance
  expect water.supplied.units == liters_of(world.supply)

  for at, tower in Tower.all {
    balance = water.towers[at]
    inlets = serving(world.supply, tower)
    outlets = serving(world.drains, tower)
    expect balance.intake.units <= liters_of(inlets)
    if (inlets + outlets).any(pipe => pipe.is_lost) { expect not balance.problems.is_empty() }

    if balance.problems.is_empty() {
      expect balance.credit.units == liters_of(inlets) - liters_of(outlets)
    } else {
      expect balance.credit.units == world.fallback(balance.intake.units)
    }
  }
}

// One meter shows a volume that it didn't pass. It's at or just past the limits that its neighbors
// set, or else it's arbitrary.
test "a wrong volume is noticed just if it doesn't fit, and then spoils nothing that's trusted" (
  generated: World,
  is_drain: Bool,
  pick: u8,
  arbitrary: Liters,
) {
  world = generated.with_main()
  (prefix, pipes) = if is_drain { ("out", world.drains) } else { ("in", world.supply) }
  if pipes.size == 1 { return }

  wrong = 1 + Int(pick) % (pipes.size - 1)
  least = passed(pipes, wrong) - pipes[wrong].liters
  most = passed(pipes, wrong) + pipes[Int(pipes[wrong].parent) % wrong].liters
  for shown in [0, max(least - 1, 0), least, most, most + 1, arbitrary] {
    id = "{prefix}{wrong}"
    var site = fixtures.without_readings(world.site(false), id)
    site.readings.append(readings_of([(id, Quantity.units(shown))]))

    water = bill.calculate(site, world.tariff()).water_balance
    rows = if is_drain { water.drains } else { water.supply }
    fits = least <= shown <= most
    expect rows.all(row => row.fault is none) == fits
    if fits { continue }

    for at, pipe in pipes {
      row = rows.first_where(row => row.meter == "{prefix}{at}") else panic("each meter has a row")
      if row.fault is none { expect row.counted.units == pipe.liters }
    }

    for at, tower in Tower.all {
      balance = water.towers[at]
      evaporated = liters_of(serving(world.supply, tower)) - liters_of(serving(world.drains, tower))
      expect balance.credit.units
        == if balance.problems.is_empty() {
          evaporated
        } else {
          world.fallback(balance.intake.units)
        }
    }
  }
}
