// Prices each part of a bill.
import ./lines { Line, cents_of, credited_by, steps_per_cent }
import ./quantities { Price, Rate, TooLarge, Volume }
import ./strength { Strength }
import ./tariff { Blocks, FixedCharge }
import ./towers { TowerBalance }
import ./water { WaterBalance }

pub fn fixed_line(charge: FixedCharge) -> Line {
  claim if succeeds { result.kind == :fixed and result.amount == charge.amount }

  rate = Price.from_decimal(charge.amount, :down) else fail TooLarge {}
  Line(:fixed, charge.name, 1, rate)
}

// Returns a line for the first block, and for each other that the supply reaches.
pub fn water_lines(supplied: Volume, blocks: Blocks) -> List<Line> {
  // All of the water is charged for, and none of it in two blocks.
  claim if succeeds { result.sum(line => line.quantity.units) == supplied.units }
  claim if succeeds {
    every line in result { line.kind == :water }
  }

  var charged = List<Line>()
  for at, block in blocks {
    invariant at < blocks.size and blocks[at].above <= supplied

    top = if blocks.get(at + 1) is some(next) { min(next.above, supplied) } else { supplied }
    charged.push(Line(:water, "block {at + 1}", top - block.above, block.rate))
    if top == supplied { break }
  }

  charged
}

// Charges for all of the supply as sewage, and then gives each tower its credit.
pub fn sewer_lines(water: WaterBalance, rate: Rate) -> List<Line> {
  claim if succeeds {
    result.size == 1 + water.towers.size
      and result[0].kind == :sewer
      and result[0].quantity == water.supplied
      and result[0].rate == rate
      and every at in 0..water.towers.size { is_credit_for(result[1 + at], water.towers[at], rate) }
  }

  claim if succeeds { credited_by(result) == water.credited().units }

  // The credits never come to more than the sewer charge.
  claim if succeeds { cents_of(result) >= 0 }

  var credits = List<Line>()
  for at, tower in water.towers {
    invariant credited_by(credits) == water.towers[..at].sum(each => each.credit.units)
    invariant -cents_of(credits) * steps_per_cent
      <= water.towers[..at].sum(each => each.credit.units) * rate.units

    credits.push(credit_line(tower, rate))
  }

  // The credits are rounded down, so less water means no more money.
  prove water.credited() <= water.supplied
  [Line(:sewer, "all water supplied", water.supplied, rate)] + credits
}

fn credit_line(tower: TowerBalance, rate: Rate) -> Line {
  kind: lines.Kind = if tower.problems.is_empty() { :evaporation_credit } else { :fallback_credit }
  Line(kind, "tower {tower.tower}", tower.credit, rate)
}

pub spec fn is_credit_for(line: Line, tower: TowerBalance, rate: Rate) -> Bool {
  line.kind.is_credit and line.quantity == tower.credit and line.rate == rate
}

// Returns a line for each tower and substance with an excess.
pub fn surcharge_lines(strengths: [Strength]) -> List<Line> {
  claim if succeeds {
    every line in result { line.kind == :surcharge }
  }

  claim if succeeds {
    result.sum(line => line.quantity.units) == strengths.sum(each => each.excess_mass.units)
  }

  var charged = List<Line>()
  for each in strengths {
    if each.excess_mass == 0 { continue }
    subject = "tower {each.tower}, {each.limit.substance}"
    charged.push(Line(:surcharge, subject, each.excess_mass, each.limit.rate))
  }

  charged
}
