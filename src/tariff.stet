// The utility's prices.
import ./quantities { Money, Percent, Rate, Volume }

pub data Tariff {
  name: Text,
  units: Units,
  fixed_charges: List<FixedCharge> = [],
  water_blocks: Blocks,
  sewer_rate: Rate,
  // The share of its intake that a tower with missing or contradictory readings is credited with.
  fallback_credit_percent: Percent,
}

// The unit of every reading and every rate: cubic meters, thousands of US gallons, or hundreds of
// cubic feet.
pub type Units = m3 | kgal | ccf

// A charge for each bill, however long its period is.
pub data FixedCharge { name: Text, amount: Money } where amount >= 0, "amount can't be negative"

// The rate for the water above a volume, as far as the next block.
pub data Block { above: Volume, rate: Rate }

pub type Blocks = List<Block> where are_in_order(it), "must start above 0 and go up"

fn are_in_order(blocks: [Block]) -> Bool {
  blocks.size > 0
    and blocks[0].above == 0
    and every at in 1..blocks.size { blocks[at - 1].above < blocks[at].above }
}
