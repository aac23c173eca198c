// The lines that a bill has to have. None of this runs: it's what charges.stet is proved against.
import ./lines { Kind, Line }
import ./quantities { Rate }
import ./strength { Strength }
import ./tariff { Block, FixedCharge, Tariff }
import ./towers { TowerBalance }
import ./water { WaterBalance }

// A line without its amount, which follows from these. The quantity is in thousandths of a unit,
// and the rate in millionths.
pub spec data Item { kind: Kind, subject: Text, quantity: Int, rate: Int }

pub spec fn item_of(line: Line) -> Item {
  Item {
    kind: line.kind,
    subject: line.subject,
    quantity: line.quantity.units,
    rate: line.rate.units,
  }
}

pub spec fn items_of(charged: [Line]) -> [Item] { charged.map(line => item_of(line)) }

pub spec fn items_due(tariff: Tariff, water: WaterBalance, strengths: [Strength]) -> [Item] {
  tariff.fixed_charges.map(charge => fixed_item(charge))
    + water_items(water.supplied.units, tariff.water_blocks)
    + sewer_items(water, tariff.sewer_rate)
    + surcharge_items(strengths)
}

pub spec fn fixed_item(charge: FixedCharge) -> Item {
  Item { kind: :fixed, subject: charge.name, quantity: 1000, rate: charge.amount.units * 10_000 }
}

// The first block always has a line, and any other has one if some of the water is above its start.
pub spec fn water_items(supplied: Int, blocks: [Block]) -> [Item] {
  reached = blocks.find_where(block => block.above.units >= supplied) else blocks.size
  range_list(0, max(reached, 1)).map(at => block_item(supplied, blocks, at))
}

pub spec fn block_item(supplied: Int, blocks: [Block], at: Int) -> Item {
  block = blocks.get(at) else return Item { kind: :water, subject: "", quantity: 0, rate: 0 }
  top = if blocks.get(at + 1) is some(next) { min(next.above.units, supplied) } else { supplied }
  Item {
    kind: :water,
    subject: "block {at + 1}",
    quantity: top - block.above.units,
    rate: block.rate.units,
  }
}

pub spec fn sewer_items(water: WaterBalance, rate: Rate) -> [Item] {
  [
    Item {
      kind: :sewer,
      subject: "all water supplied",
      quantity: water.supplied.units,
      rate: rate.units,
    },
  ] + water.towers.map(tower => credit_item(tower, rate))
}

pub spec fn credit_item(tower: TowerBalance, rate: Rate) -> Item {
  Item {
    kind: if tower.problems.is_empty() { :evaporation_credit } else { :fallback_credit },
    subject: "tower {tower.tower}",
    quantity: tower.credit.units,
    rate: rate.units,
  }
}

// Each excess is charged for once, at the rate of the limit that it's over.
pub spec fn surcharge_items(strengths: [Strength]) -> [Item] {
  strengths.filter(row => row.excess_mass > 0).map(row => Item {
    kind: :surcharge,
    subject: "tower {row.tower}, {row.limit.substance}",
    quantity: row.excess_mass.units,
    rate: row.limit.rate.units,
  })
}
