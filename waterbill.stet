// Calculates a data center's water and sewer bill. This is all that other projects can import.
pub module

import ./src/bill
import ./src/lines
import ./src/meters
import ./src/period
import ./src/quantities
import ./src/readings
import ./src/report
import ./src/site
import ./src/strength
import ./src/tariff
import ./src/towers
import ./src/water

// Exact numbers.
pub type Quantity = quantities.Quantity
pub type Volume = quantities.Volume
pub type Mass = quantities.Mass
pub type Concentration = quantities.Concentration
pub type Percent = quantities.Percent
pub type Price = quantities.Price
pub type Rate = quantities.Rate
pub type Money = quantities.Money

// What the engineers supply.
pub type Site = site.Site
pub type Period = period.Period
pub type Meter = meters.Meter
pub type Reading = readings.Reading
pub type Reset = readings.Reset
pub type Sample = strength.Sample

// What the utility charges.
pub type Tariff = tariff.Tariff
pub type Units = tariff.Units
pub type FixedCharge = tariff.FixedCharge
pub type Block = tariff.Block
pub type Blocks = tariff.Blocks
pub type Limit = tariff.Limit
pub type Limits = tariff.Limits
pub type GraceDays = tariff.GraceDays

// The bill, and the water balance behind it.
pub type Bill = bill.Bill
pub type Line = lines.Line
pub type LineKind = lines.Kind
pub type WaterBalance = water.WaterBalance
pub type Flow = meters.Flow
pub type Fault = meters.Fault
pub type Defect = readings.Defect
pub type DefectKind = readings.DefectKind
pub type TowerBalance = towers.TowerBalance
pub type Problem = towers.Problem
pub type FaultyMeter = towers.FaultyMeter
pub type Strength = strength.Strength

// Why there's no bill.
pub type SiteError = site.SiteError
pub type TooLarge = quantities.TooLarge

// Returns the itemized bill, with the water balance behind it.
pub fn calculate(metering: Site, prices: Tariff) -> Bill fails SiteError | TooLarge {
  // So all that's proved of bill.calculate holds for a caller too.
  claim if succeeds {
    bill.calculate(metering, prices) returns itemized and identical(result, itemized)
  }

  claim succeeds == (bill.calculate(metering, prices) returns _)

  bill.calculate(metering, prices)
}

// Lays out a bill as text for people to read.
pub fn render(itemized: Bill) -> Text { report.render(itemized) }
