// Builds sites whose towers drain through one outfall, and bills them at the example tariff.
import json
import time { Date }
import waterbill { Bill, Concentration, Meter, Period, Reading, Sample, Site, Tariff, Volume }

const example_tariff: Str = embed "../examples/tariff.json"

pub fn bill_for(site: Site) -> Bill {
  waterbill.calculate(site, json.decode<Tariff>(example_tariff))
}

fn date(text: Str) -> Date { Date.read(text) else panic("the tests give real dates") }

pub fn tds_sample(tower: Str, day: Str, mg_per_l: Concentration) -> Sample {
  Sample { tower, date: date(day), substance: "TDS", mg_per_l }
}

fn read_as(meter: Str, volume: Volume) -> List<Reading> {
  [
    Reading { meter, date: date("2026-07-01"), register: 0 },
    Reading { meter, date: date("2026-08-01"), register: volume },
  ]
}

// A tower such as A takes in 1,000 through A-in, has one sample of 2,500, and drains through A-out,
// which is inside the outfall. Only the drain meters in `drained` are read.
pub fn site_of(towers: [Str], drained: [(Str, Volume)]) -> Site {
  Site {
    name: "Annex",
    period: Period { start: date("2026-07-01"), end: date("2026-08-01") },
    towers: towers.map(tower => Text(tower)),
    supply_meters: [Meter { id: "main", submeters: meters_of(towers, "in") }],
    drain_meters: [Meter { id: "outfall", submeters: meters_of(towers, "out") }],
    readings: read_as("main", Volume(1000 * towers.size))
      + towers.flat_map(tower => read_as("{tower}-in", 1000))
      + drained.flat_map(((meter, volume)) => read_as(meter, volume)),
    samples: towers.map(tower => tds_sample(tower, "2026-07-15", 2500)),
  }
}

fn meters_of(towers: [Str], side: Str) -> List<Meter> {
  towers.map(tower => Meter { id: "{tower}-{side}", tower: Text(tower) })
}
