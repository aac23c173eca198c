// Prices each part of a bill.
import ./charge_rules { item_of, items_of }
import ./lines { Line, cents_of, credited_by, quantity_of, steps_per_cent }
import ./quantities { Price, Rate, TooLarge, Volume }
import ./strength { Strength }
import ./tariff { Blocks, FixedCharge, Tariff }
import ./towers { TowerBalance }
import ./water { WaterBalance }

pub fn all_lines(tariff: Tariff, water: WaterBalance, strengths: [Strength]) -> List<Line> {
  claim if succeeds {
    items_of(result) == charge_rules.items_due(tariff, water, strengths)
  }

  claim if succeeds { cents_of(result) >= 0 }
  claim if succeeds { quantity_of(result, :water) == water.supplied.units }
  claim if succeeds { quantity_of(result, :sewer) == water.supplied.units }
  claim if succeeds { credited_by(result) == water.credited().units }
  claim if succeeds {
    quantity_of(result, :surcharge) == strengths.sum(each => each.excess_mass.units)
  }

  fixed = tariff.fixed_charges.map(charge => fixed_line(charge))
  supply = water_lines(water.supplied, tariff.water_blocks)
  sewer = sewer_lines(water, tariff.sewer_rate)
  surcharges = surcharge_lines(strengths)

  // Each part adds only to its own kind's total.
  proof lines.totals_of_one_kind(fixed, :fixed)
  proof lines.totals_of_one_kind(supply, :water)
  proof lines.totals_of_one_kind(surcharges, :surcharge)
  fixed + supply + sewer + surcharges
}

pub fn fixed_line(charge: FixedCharge) -> Line {
  claim if succeeds { result.kind == :fixed and result.amount == charge.amount }
  claim if succeeds { item_of(result) == charge_rules.fixed_item(charge) }

  rate = Price.from_decimal(charge.amount, :down) else fail TooLarge {}
  Line(:fixed, charge.name, 1, rate)
}

// Returns a line for the first block, and for each other that the supply reaches.
pub fn water_lines(supplied: Volume, blocks: Blocks) -> List<Line> {
  // All of the water is charged for, and none of it in two blocks.
  claim if succeeds { result.sum(line => line.quantity.units) == supplied.units }
  claim if succeeds {
    every line in result { line.kind == :water }
  }

  claim if succeeds {
    items_of(result) == charge_rules.water_items(supplied.units, blocks)
  }

  var charged = List<Line>()
  for at, block in blocks {
    invariant at < blocks.size and blocks[at].above <= supplied
    invariant at == 0 or every earlier in 0..=at { blocks[earlier].above < supplied }
    invariant items_of(charged)
      == range_list(0, at).map(each => charge_rules.block_item(supplied.units, blocks, each))

    top = if blocks.get(at + 1) is some(next) { min(next.above, supplied) } else { supplied }
    charged.push(Line(:water, "block {at + 1}", top - block.above, block.rate))
    if top == supplied { break }
  }

  charged
}

// Charges for all of the supply as sewage, and then gives each tower its credit.
pub fn sewer_lines(water: WaterBalance, rate: Rate) -> List<Line> {
  claim if succeeds { items_of(result) == charge_rules.sewer_items(water, rate) }
  claim if succeeds {
    quantity_of(result, :sewer) == water.supplied.units
      and quantity_of(result, :water) == 0
      and quantity_of(result, :surcharge) == 0
  }

  claim if succeeds { credited_by(result) == water.credited().units }

  // The credits never come to more than the sewer charge.
  claim if succeeds { cents_of(result) >= 0 }

  var credits = List<Line>()
  for at, tower in water.towers {
    invariant every line in credits { line.kind.is_credit }
    invariant items_of(credits)
      == water.towers[..at].map(each => charge_rules.credit_item(each, rate))
    invariant credited_by(credits) == water.towers[..at].sum(each => each.credit.units)
    invariant -cents_of(credits) * steps_per_cent
      <= water.towers[..at].sum(each => each.credit.units) * rate.units

    credits.push(credit_line(tower, rate))
  }

  // The credits are rounded down, so less water means no more money.
  prove water.credited() <= water.supplied
  [Line(:sewer, "all water supplied", water.supplied, rate)] + credits
}

fn credit_line(tower: TowerBalance, rate: Rate) -> Line {
  kind: lines.Kind = if tower.problems.is_empty() { :evaporation_credit } else { :fallback_credit }
  Line(kind, "tower {tower.tower}", tower.credit, rate)
}

// Returns a line for each tower and substance with an excess.
pub fn surcharge_lines(strengths: [Strength]) -> List<Line> {
  claim if succeeds {
    every line in result { line.kind == :surcharge }
  }

  claim if succeeds {
    result.sum(line => line.quantity.units) == strengths.sum(each => each.excess_mass.units)
  }

  claim if succeeds { items_of(result) == charge_rules.surcharge_items(strengths) }

  var charged = List<Line>()
  for each in strengths {
    if each.excess_mass == 0 { continue }
    subject = "tower {each.tower}, {each.limit.substance}"
    charged.push(Line(:surcharge, subject, each.excess_mass, each.limit.rate))
  }

  charged
}
