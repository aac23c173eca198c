// The utility's prices.
import json { Json }
import ./quantities { Concentration, Money, Percent, Rate, Volume }

pub data Tariff is Json {
  name: Text,
  units: Units,
  fixed_charges: List<FixedCharge> = [],
  water_blocks: Blocks,
  sewer_rate: Rate,
  // The share of its intake that a tower with missing or contradictory readings is credited with.
  fallback_credit_percent: Percent,
  // The least that such a tower is credited with on each bill, if it took in that much.
  fallback_credit_minimum: Volume = 0,
  strength_limits: Limits = [],
  // How far from the period's first or last date a submeter or a drain meter may be read.
  reading_grace_days: GraceDays = 0,
  // How much more than a meter those inside it may show, and be trimmed to fit.
  meter_tolerance_percent: Percent = 0,
}

pub type GraceDays = Int where 0 <= it <= 10

// The unit of every reading and every rate: cubic meters, thousands of US gallons, or hundreds of
// cubic feet. `mass_factor` is the mass in one unit of water at 1 mg/L, in hundred-thousandths. The
// US factors are the customary 8.34 lb a gallon and 62.4 lb a cubic foot.
pub table Units | mass_name: Str | mass_factor: Int {
  m3            | "kg"           | 100
  kgal          | "lb"           | 834
  ccf           | "lb"           | 624
}

// A charge for each bill, however long its period is.
pub data FixedCharge { name: Text, amount: Money } where amount >= 0, "amount can't be negative"

// The rate for the water above a volume, as far as the next block.
pub data Block { above: Volume, rate: Rate }

pub type Blocks = List<Block> where are_in_order(it), "must start above 0 and go up"

fn are_in_order(blocks: [Block]) -> Bool {
  blocks.size > 0
    and blocks[0].above == 0
    and every at in 1..blocks.size { blocks[at - 1].above < blocks[at].above }
}

// `rate` is the price of each unit of mass that's discharged above the limit.
pub data Limit { substance: Text, mg_per_l: Concentration, rate: Rate }

pub type Limits = List<Limit> where are_separate(it), "can't list a substance twice"

fn are_separate(limits: [Limit]) -> Bool {
  Set.of(limits.map(limit => limit.substance)).size == limits.size
}
