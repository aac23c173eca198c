// Draws drains of any shape, whose meters are right, wrong or unread, and checks their bills
// against a slow model that takes the steps in NOTES.md one by one. Volumes are in liters, and are
// small so that they often tie.
import ./bill { Bill }
import ./fixtures { city_tariff, city_tariff_with_minimum, july, meter, sample, tower_meter }
import ./meters { Flow, Meter }
import ./pipework { Fitting, Pipework, Tower, readings_showing }
import ./quantities { Quantity }
import ./report
import ./site { Site }
import ./water { WaterBalance }

type Liters = Int where 0 <= it <= 12
type Day = Int where 1 <= it <= 31
type Dial = unread | right | wrong(Liters)

data Drain { fitting: Fitting, liters: Liters, dial: Dial }

// A submeter of the utility's meter.
data Inlet { tower: Tower, tens_of_liters: Liters, is_read: Bool }

data World {
  inlets: List<Inlet>,
  drains: List<Drain>,
  samples: List<(Tower, Day)>,
  fallback_minimum: Liters?,
}

// The drain meters, and what each shows.
data Drains { tree: Pipework, shown: List<Int?> }

fn World.laid_drains(self, has_one_outfall: Bool = false) -> Drains {
  var tree = Pipework("out", @drains.map(drain => (drain.fitting, drain.liters)))
  if has_one_outfall { tree = tree.inside_first() }
  shown: List<Int?> = tree.positions().map(at => match @drains[at].dial {
    :unread => none
    :right => tree.passed(at)
    :wrong(liters) => liters
  })

  Drains { tree, shown }
}

fn World.site(self, drains: Drains) -> Site {
  var inlets = List<Meter>()
  var readings = readings_showing("main", @inlets.sum(inlet => 10 * inlet.tens_of_liters))
  for at, inlet in @inlets {
    inlets.push(tower_meter("in{at}", inlet.tower.name))
    if inlet.is_read {
      readings.append(readings_showing("in{at}", 10 * inlet.tens_of_liters))
    }
  }

  Site {
    name: "Model",
    period: july(),
    towers: ["a", "b"],
    supply_meters: [meter("main", inlets)],
    drain_meters: drains.tree.meters(),
    readings: readings + drains.tree.readings(drains.shown),
    samples: @samples.map(((tower, day)) => sample(tower.name, day, "TDS", 2000)),
  }
}

fn World.bill(self, drains: Drains) -> Bill {
  bill.calculate(@site(drains), city_tariff_with_minimum(@fallback_minimum))
}

fn Drains.submetered(self, at: Int) -> Int {
  @tree.children(at).sum(child => max(@shown[child] else 0, @submetered(child)))
}

fn Drains.nearest_sound_meter(self, from: Int) -> Int? {
  ([from] + @tree.around(from)).first_where(
    at => @shown[at] is some(liters) and liters >= @submetered(at)
  )
}

fn Drains.is_inside_any(self, at: Int, others: [Int]) -> Bool {
  @tree.around(at).any(below => others.has(below))
}

fn Drains.ceiling(self, tower: Tower, rows: [Flow]) -> Int? {
  var nearest = List<Int>()
  for at, pipe in @tree.pipes {
    if pipe.tower == tower { nearest.push_unique(try @nearest_sound_meter(at)) }
  }

  if nearest.is_empty() { return none }
  outermost = nearest.filter(at => not @is_inside_any(at, nearest))
  others = @tree.positions()
    .filter(at => @tree.pipes[at].tower != tower and @is_inside_any(at, outermost))
    .map(at => @tree.id(at))
  outermost.filter_map(at => @shown[at]).sum()
    - rows.filter(row => others.has(row.meter)).sum(row => row.counted.units)
}

// The total of the read meters that have no read meter downstream.
fn Drains.outflow(self) -> Int {
  @tree.positions()
    .filter(at => @tree.around(at).all(below => @shown[below] is none))
    .filter_map(at => @shown[at])
    .sum()
}

fn is_sound(tower: Tower, side: [Flow]) -> Bool {
  own = side.filter(row => row.serves(tower.name))
  own.size > 0 and own.all(row => row.fault is none)
}

test "whatever the drains show, a discharge is held to its ceiling and no lower" (world: World) {
  drains = world.laid_drains()
  water = world.bill(drains).water_balance
  for at, tower in Tower.all {
    balance = water.towers[at]
    estimate = if is_sound(tower, water.drains) {
      balance.drainage.units
    } else {
      max(balance.drainage.units, balance.intake.units - balance.credit.units)
    }

    expect balance.discharge.units
      == min(estimate, drains.ceiling(tower, water.drains) else estimate)
    expect balance.discharge >= balance.drainage
  }
}

test "a tower isn't surcharged on more than really left through an outfall that's read" (
  generated: World,
) {
  // The outfall comes first, every other drain leads to it, and no meter is wrong.
  var world = generated
  outfall = Drain { fitting: Fitting { parent: 0, tower: none }, liters: 0, dial: :right }
  world.drains.insert(0, outfall)
  for edit drain in world.drains {
    if drain.dial is :wrong(_) { drain.dial = :unread }
  }

  drains = world.laid_drains(has_one_outfall: true)
  water = world.bill(drains).water_balance
  for at, tower in Tower.all {
    if world.drains.any(drain => drain.fitting.tower == tower) {
      expect water.towers[at].discharge.units <= drains.tree.passed(0)
    }
  }
}

fn World.warnings(self, water: WaterBalance) -> List<Text> {
  var due = List<Text>()
  for tower in water.towers {
    if tower.problems.is_empty() and tower.intake > 0 and tower.drainage == 0 {
      due.push("tower {tower.tower} drained nothing, so check its drain meters")
    }
  }

  for tower in Tower.all {
    if is_sound(tower, water.supply) or is_sound(tower, water.drains) { continue }
    due.push(
      "tower {tower.name} is soundly metered on neither side, so its surcharges may be too low"
    )
  }

  for at, tower in Tower.all {
    balance = water.towers[at]
    if balance.problems.is_empty() or balance.intake == 0 or balance.discharge > 0 { continue }
    if is_sound(tower, water.supply) or is_sound(tower, water.drains) {
      due.push("tower {tower.name}'s discharge is taken as 0, so its surcharges may be too low")
    }
  }

  extra = @laid_drains().outflow() - (water.supplied - water.credited()).units
  if extra > 0 {
    due.push("the drains show {Quantity.units(extra)} m3 more than the supply less the credits")
  }

  unused = Set.of(@samples).count(((_, day)) => day is 1 | 30 | 31)
  if unused > 0 {
    due.push("samples dated outside the period, and not used: {unused}")
  }

  due
}

fn is_warning(line: Str) -> Bool {
  ["drained nothing", "neither side", "taken as 0", "the drains show", "outside the period"].any(
    words => line.contains(words)
  )
}

test "a bill ends with each warning whose condition holds, and has no other" (world: World) {
  itemized = world.bill(world.laid_drains())
  due = world.warnings(itemized.water_balance).map(warning => "Note: {warning}.")
  lines = report.render(itemized).lines().map(line => Text(line))
  expect lines.last_items(due.size) == due
  expect lines.count(line => is_warning(line)) == due.size
}

test "a tower that took in water and is surcharged on none is named in just one warning" (
  world: World,
) {
  itemized = world.bill(world.laid_drains())
  text = report.render(itemized)
  for tower in itemized.water_balance.towers {
    if tower.intake == 0 or tower.discharge > 0 { continue }
    expect text.lines().count(line => is_warning(line) and line.contains("tower {tower.tower}"))
      == 1
  }
}

test "each credit that the minimum changes is noted, right after its tower's fallback" (
  world: World,
) {
  plain = bill.calculate(world.site(world.laid_drains()), city_tariff())
  itemized = world.bill(world.laid_drains())
  lines = report.render(itemized).lines().map(line => Text(line))
  var raised = 0
  for at, tower in itemized.water_balance.towers {
    before = plain.water_balance.towers[at].credit
    if tower.credit == before { continue }
    raised += 1
    reason = lines.find_where(
      line => line.starts_with("Note: tower {tower.tower} gets the fallback")
    ) else panic("only a fallback is raised")
    expect lines[reason + 1]
      == "Note: the tariff's minimum raises tower {tower.tower}'s credit "
        + "from {before} to {tower.credit} m3."
  }

  expect lines.count(line => line.contains("minimum")) == raised
}
