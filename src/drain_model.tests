// Draws drains of any shape, whose meters are right, wrong or unread, and checks their bills
// against a slow model that takes the steps in NOTES.md one by one. Volumes are in liters, and are
// small so that they often tie.
import ./bill
import ./fixtures { city_tariff, july, meter, readings_of, sample, tower_meter }
import ./meters { Flow, Meter }
import ./quantities { Quantity }
import ./readings { Reading }
import ./report
import ./site { Site }
import ./tariff { Tariff }
import ./water { WaterBalance }

type Tower = a | b
type Liters = Int where 0 <= it <= 12
type Day = Int where 1 <= it <= 31
type Dial = unread | right | wrong(Liters)

// A drain meter, and the water that really passes through it and through none of its submeters.
// `parent` picks one of the drains before it, or none.
data Drain { parent: u8, tower: Tower?, liters: Liters, dial: Dial }

// A submeter of the utility's meter.
data Inlet { tower: Tower, tens_of_liters: Liters, is_read: Bool }

data World {
  inlets: List<Inlet>,
  drains: List<Drain>,
  samples: List<(Tower, Day)>,
  fallback_minimum: Liters?,
}

fn World.tariff(self) -> Tariff {
  minimum = @fallback_minimum else return city_tariff()
  Tariff { ..city_tariff(), fallback_credit_minimum: Quantity.units(minimum) }
}

fn World.positions(self) -> List<Int> { List.filled_by(@drains.size, at => at) }

fn World.parent(self, at: Int) -> Int? {
  steps_back = Int(@drains[at].parent) % (at + 1)
  if steps_back == 0 { none } else { at - steps_back }
}

fn World.children(self, parent: Int?) -> List<Int> {
  @positions().filter(at => @parent(at) == parent)
}

// The nearest comes first.
fn World.downstream(self, at: Int) -> List<Int> {
  parent = @parent(at) else return []
  [parent] + @downstream(parent)
}

fn World.passed(self, at: Int) -> Int {
  @drains[at].liters + @children(at).sum(child => @passed(child))
}

fn World.shown(self, at: Int) -> Int? {
  match @drains[at].dial {
    :unread => none
    :right => @passed(at)
    :wrong(liters) => liters
  }
}

fn World.submetered(self, at: Int) -> Int {
  @children(at).sum(child => max(@shown(child) else 0, @submetered(child)))
}

fn World.meters_inside(self, parent: Int?) -> List<Meter> {
  @children(parent).map(at => Meter {
    id: "out{at}",
    tower: @drains[at].tower.map(tower => Text(tower.name)),
    submeters: @meters_inside(at),
  })
}

fn read_as(id: Str, liters: Int) -> List<Reading> { readings_of([(id, Quantity.units(liters))]) }

fn World.site(self) -> Site {
  var inlets = List<Meter>()
  var readings = read_as("main", @inlets.sum(inlet => 10 * inlet.tens_of_liters))
  for at, inlet in @inlets {
    inlets.push(tower_meter("in{at}", inlet.tower.name))
    if inlet.is_read {
      readings.append(read_as("in{at}", 10 * inlet.tens_of_liters))
    }
  }

  for at in @positions() {
    if @shown(at) is some(liters) { readings.append(read_as("out{at}", liters)) }
  }

  Site {
    name: "Model",
    period: july(),
    towers: ["a", "b"],
    supply_meters: [meter("main", inlets)],
    drain_meters: @meters_inside(none),
    readings,
    samples: @samples.map(((tower, day)) => sample(tower.name, day, "TDS", 2000)),
  }
}

fn World.nearest_sound_meter(self, from: Int) -> Int? {
  ([from] + @downstream(from)).first_where(
    at => @shown(at) is some(liters) and liters >= @submetered(at)
  )
}

fn World.is_inside_any(self, at: Int, others: [Int]) -> Bool {
  @downstream(at).any(below => others.has(below))
}

fn World.ceiling(self, tower: Tower, rows: [Flow]) -> Int? {
  var nearest = List<Int>()
  for at, drain in @drains {
    if drain.tower == tower { nearest.push_unique(try @nearest_sound_meter(at)) }
  }

  if nearest.is_empty() { return none }
  outermost = nearest.filter(at => not @is_inside_any(at, nearest))
  others = @positions()
    .filter(at => @drains[at].tower != tower and @is_inside_any(at, outermost))
    .map(at => "out{at}")
  outermost.filter_map(at => @shown(at)).sum()
    - rows.filter(row => others.has(row.meter)).sum(row => row.counted.units)
}

fn is_sound(tower: Tower, side: [Flow]) -> Bool {
  own = side.filter(row => row.serves(tower.name))
  own.size > 0 and own.all(row => row.fault is none)
}

test "whatever the drains show, a discharge is held to its ceiling and no lower" (world: World) {
  water = bill.calculate(world.site(), world.tariff()).water_balance
  for at, tower in Tower.all {
    balance = water.towers[at]
    estimate = if is_sound(tower, water.drains) {
      balance.drainage.units
    } else {
      max(balance.drainage.units, balance.intake.units - balance.credit.units)
    }

    expect balance.discharge.units
      == min(estimate, world.ceiling(tower, water.drains) else estimate)
    expect balance.discharge >= balance.drainage
  }
}

test "a tower isn't surcharged on more than really left through an outfall that's read" (
  generated: World,
) {
  // The outfall comes first, every other drain leads to it, and no meter is wrong.
  var world = generated
  world.drains.insert(0, Drain { parent: 0, tower: none, liters: 0, dial: :right })
  for at in 1..world.drains.size {
    if world.parent(at) is none { world.drains[at].parent = 1 }
    if world.drains[at].dial is :wrong(_) { world.drains[at].dial = :unread }
  }

  water = bill.calculate(world.site(), world.tariff()).water_balance
  for at, tower in Tower.all {
    if world.drains.any(drain => drain.tower == tower) {
      expect water.towers[at].discharge.units <= world.passed(0)
    }
  }
}

fn World.warnings(self, water: WaterBalance) -> List<Text> {
  var due = List<Text>()
  for tower in water.towers {
    if tower.problems.is_empty() and tower.intake > 0 and tower.drainage == 0 {
      due.push("tower {tower.tower} drained nothing, so check its drain meters")
    }
  }

  for tower in Tower.all {
    if is_sound(tower, water.supply) or is_sound(tower, water.drains) { continue }
    due.push(
      "tower {tower.name} is soundly metered on neither side, so its surcharges may be too low"
    )
  }

  for at, tower in Tower.all {
    balance = water.towers[at]
    if balance.problems.is_empty() or balance.intake == 0 or balance.discharge > 0 { continue }
    if is_sound(tower, water.supply) or is_sound(tower, water.drains) {
      due.push("tower {tower.name}'s discharge is taken as 0, so its surcharges may be too low")
    }
  }

  last_read = @positions().filter(at => @downstream(at).all(below => @shown(below) is none))
  extra = last_read.filter_map(at => @shown(at)).sum() - (water.supplied - water.credited()).units
  if extra > 0 {
    due.push("the drains show {Quantity.units(extra)} m3 more than the supply less the credits")
  }

  unused = Set.of(@samples).count(((_, day)) => day is 1 | 30 | 31)
  if unused > 0 {
    due.push("samples dated outside the period, and not used: {unused}")
  }

  due
}

fn is_warning(line: Str) -> Bool {
  ["drained nothing", "neither side", "taken as 0", "the drains show", "outside the period"].any(
    words => line.contains(words)
  )
}

test "a bill ends with each warning whose condition holds, and has no other" (world: World) {
  itemized = bill.calculate(world.site(), world.tariff())
  due = world.warnings(itemized.water_balance).map(warning => "Note: {warning}.")
  lines = report.render(itemized).lines().map(line => Text(line))
  expect lines.last_items(due.size) == due
  expect lines.count(line => is_warning(line)) == due.size
}

test "a tower that took in water and is surcharged on none is named in just one warning" (
  world: World,
) {
  itemized = bill.calculate(world.site(), world.tariff())
  text = report.render(itemized)
  for tower in itemized.water_balance.towers {
    if tower.intake == 0 or tower.discharge > 0 { continue }
    expect text.lines().count(line => is_warning(line) and line.contains("tower {tower.tower}"))
      == 1
  }
}

test "each credit that the minimum changes is noted, right after its tower's fallback" (
  world: World,
) {
  plain = bill.calculate(world.site(), city_tariff())
  itemized = bill.calculate(world.site(), world.tariff())
  lines = report.render(itemized).lines().map(line => Text(line))
  var raised = 0
  for at, tower in itemized.water_balance.towers {
    before = plain.water_balance.towers[at].credit
    if tower.credit == before { continue }
    raised += 1
    reason = lines.find_where(
      line => line.starts_with("Note: tower {tower.tower} gets the fallback")
    ) else panic("only a fallback is raised")
    expect lines[reason + 1]
      == "Note: the tariff's minimum raises tower {tower.tower}'s credit "
        + "from {before} to {tower.credit} m3."
  }

  expect lines.count(line => line.contains("minimum")) == raised
}
