// Builds a site with a plant meter and two towers, and bills it at the example tariff with 3 days
// of grace and a tolerance of 2%.
import json
import time { Date }
import waterbill { Bill, Meter, Period, Reading, Reset, Site, Tariff, Volume }
import ./outfall { tds_sample }

const example_tariff: Str = embed "../examples/tariff.json"

pub fn lenient_tariff() -> Tariff {
  Tariff {
    ..json.decode<Tariff>(example_tariff),
    reading_grace_days: 3,
    meter_tolerance_percent: 2,
  }
}

pub fn bill_for(site: Site) -> Bill { waterbill.calculate(site, lenient_tariff()) }

// Takes a month and a day, such as 07-31.
pub fn date(day: Str) -> Date {
  Date.read("2026-{day}") else panic("the tests give real dates")
}

// As it stands, its bill is 32,589.04.
pub fn plant_site() -> Site {
  intakes = [Meter { id: "in-A", tower: "A" }, Meter { id: "in-B", tower: "B" }]
  var site = Site {
    name: "Plant",
    period: Period { start: date("07-01"), end: date("08-01") },
    towers: ["A", "B"],
    supply_meters: [Meter { id: "main", submeters: [Meter { id: "plant", submeters: intakes }] }],
    drain_meters: [Meter { id: "out-A", tower: "A" }, Meter { id: "out-B", tower: "B" }],
    samples: [tds_sample("A", "2026-07-15", 2200), tds_sample("B", "2026-07-15", 2200)],
  }

  for (meter, volume) in usual_volumes { show(edit site, meter, volume) }
  site
}

const usual_volumes: List<(Text, Volume)> = [
  ("main", 5200),
  ("plant", 4800),
  ("in-A", 3000),
  ("in-B", 1800),
  ("out-A", 600),
  ("out-B", 360),
]

// Replaces a meter's readings.
pub fn read_as(edit site: Site, meter: Str, registers: [(Str, Volume)]) {
  site.readings.retain(reading => reading.meter != meter)
  for (day, register) in registers {
    site.readings.push(Reading { meter, date: date(day), register })
  }
}

pub fn show(edit site: Site, meter: Str, volume: Volume) {
  read_as(edit site, meter, [("07-01", 0), ("08-01", volume)])
}

pub fn reset(meter: Str, day: Str, from: Volume, to: Volume) -> Reset {
  Reset { meter, date: date(day), from, to }
}

// Every note but the two that end each bill here, which say that there are no chloride samples.
pub fn notes(bill: Bill) -> List<Text> {
  waterbill.render(bill).lines().filter_map(line => {
    if line.contains("has no chloride sample") { return none }
    Text(try line.strip_prefix("Note: "))
  })
}
