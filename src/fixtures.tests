// Helpers that several modules' tests share.
import time { Date }
import ./meters { Meter }
import ./period { Period }
import ./quantities { Concentration, Quantity, Volume }
import ./readings { Reading }
import ./site { Site }
import ./strength { Sample }
import ./tariff { Block, FixedCharge, Limit, Tariff }

pub fn day(number: Int) -> Date { Date.of(2026, 7, number) else panic("July has that day") }

// From July 2 to July 30, which leaves a day outside it at each end.
pub fn july() -> Period { Period { start: day(2), end: day(30) } }

// The days that matter to that period, for tests that draw entries which often share a date.
pub table KeyDay | number: Int {
  early          | 1
  opening        | 2
  middle         | 15
  closing        | 30
  late           | 31
}

pub fn reading(meter: Str, number: Int, register: Volume) -> Reading {
  Reading { meter, date: day(number), register }
}

// Gives each meter an opening and a closing reading that differ by its volume.
pub fn readings_of(volumes: [(Str, Volume)]) -> List<Reading> {
  volumes.flat_map(((id, volume)) => [reading(id, 2, 5000), reading(id, 30, 5000 + volume)])
}

pub fn meter(id: Str, take submeters: List<Meter> = []) -> Meter { Meter { id, submeters } }

pub fn tower_meter(id: Str, tower: Str, take submeters: List<Meter> = []) -> Meter {
  Meter { id, tower: Text(tower), submeters }
}

// Tower A takes in 600 and drains 150. Tower B is fed through A's meter, takes in 300 and
// drains 100.
pub fn two_towers() -> Site {
  Site {
    name: "Test site",
    period: july(),
    towers: ["A", "B"],
    supply_meters: [meter("main", [tower_meter("a-in", "A", [tower_meter("b-in", "B")])])],
    drain_meters: [tower_meter("a-out", "A"), tower_meter("b-out", "B")],
    readings: readings_of([
      ("main", 1000),
      ("a-in", 900),
      ("b-in", 300),
      ("a-out", 150),
      ("b-out", 100),
    ]),
  }
}

pub fn without_readings(take site: Site, meter_id: Str) -> Site {
  Site { ..site, readings: site.readings.filter(each => each.meter != meter_id) }
}

pub fn city_tariff() -> Tariff {
  Tariff {
    name: "Test tariff",
    units: :m3,
    fixed_charges: [FixedCharge { name: "Service", amount: 50 }],
    water_blocks: [Block { above: 0, rate: 1 }, Block { above: 400, rate: 1.5 }],
    sewer_rate: 2,
    fallback_credit_percent: 20,
    strength_limits: [Limit { substance: "TDS", mg_per_l: 1000, rate: 0.5 }],
  }
}

pub fn city_tariff_with_minimum(liters: Int?) -> Tariff {
  minimum = liters else return city_tariff()
  Tariff { ..city_tariff(), fallback_credit_minimum: Quantity.units(minimum) }
}

pub fn sample(tower: Str, number: Int, substance: Str, mg_per_l: Concentration) -> Sample {
  Sample { tower, date: day(number), substance, mg_per_l }
}
