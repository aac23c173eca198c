// The two sites that the tests start from, both for July 2026, and the ways to change them.
import time { Date }
import waterbill { Concentration, Meter, Period, Reading, Reset, Sample, Site, Volume }

// Takes a month and a day of 2026, such as 07-31. So do the other helpers that take a day.
pub fn date(day: Str) -> Date {
  Date.read("2026-{day}") else panic("the tests give real dates")
}

// The plant's meter feeds two towers, and each has its own drain. As it stands, its bill at any of
// the tariffs in tariffs.tests is 32,589.04.
pub fn plant_site() -> Site {
  intakes = [Meter { id: "in-A", tower: "A" }, Meter { id: "in-B", tower: "B" }]
  var site = Site {
    name: "Plant",
    period: july(),
    towers: ["A", "B"],
    supply_meters: [Meter { id: "main", submeters: [Meter { id: "plant", submeters: intakes }] }],
    drain_meters: [Meter { id: "out-A", tower: "A" }, Meter { id: "out-B", tower: "B" }],
    samples: [tds_sample("A", "07-15", 2200), tds_sample("B", "07-15", 2200)],
  }

  for (meter, volume) in usual_volumes { show(edit site, meter, volume) }
  site
}

const usual_volumes: List<(Text, Volume)> = [
  ("main", 5200),
  ("plant", 4800),
  ("in-A", 3000),
  ("in-B", 1800),
  ("out-A", 600),
  ("out-B", 360),
]

pub fn plant_with_unread(meters: [Str]) -> Site {
  var site = plant_site()
  for meter in meters { read_as(edit site, meter, []) }
  site
}

// The plant's drain meters are both unread, inside an outfall that shows this volume.
pub fn unread_in_outfall(volume: Volume) -> Site {
  var site = plant_with_unread(["out-A", "out-B"])
  add_outfall(edit site, volume)
  site
}

// A tower such as A takes in 1,000 through A-in, has one sample of 2,500, and drains through A-out,
// which is inside the outfall. Only the drain meters in `drained` are read.
pub fn outfall_site(towers: [Str], drained: [(Str, Volume)]) -> Site {
  var site = Site {
    name: "Annex",
    period: july(),
    towers: towers.map(tower => Text(tower)),
    supply_meters: [Meter { id: "main", submeters: meters_of(towers, "in") }],
    drain_meters: [Meter { id: "outfall", submeters: meters_of(towers, "out") }],
    samples: towers.map(tower => tds_sample(tower, "07-15", 2500)),
  }

  show(edit site, "main", Volume(1000 * towers.size))
  for tower in towers { show(edit site, "{tower}-in", 1000) }
  for (meter, volume) in drained { show(edit site, meter, volume) }
  site
}

fn july() -> Period { Period { start: date("07-01"), end: date("08-01") } }

fn meters_of(towers: [Str], side: Str) -> List<Meter> {
  towers.map(tower => Meter { id: "{tower}-{side}", tower: Text(tower) })
}

// Replaces a meter's readings.
pub fn read_as(edit site: Site, meter: Str, registers: [(Str, Volume)]) {
  site.readings.retain(reading => reading.meter != meter)
  for (day, register) in registers {
    site.readings.push(Reading { meter, date: date(day), register })
  }
}

// Replaces them with readings on the period's dates that give this volume.
pub fn show(edit site: Site, meter: Str, volume: Volume) {
  read_as(edit site, meter, [("07-01", 0), ("08-01", volume)])
}

// Puts all the drain meters inside an outfall that shows this volume.
pub fn add_outfall(edit site: Site, volume: Volume) {
  site.drain_meters = [Meter { id: "outfall", submeters: site.drain_meters }]
  show(edit site, "outfall", volume)
}

pub fn reset(meter: Str, day: Str, from: Volume, to: Volume) -> Reset {
  Reset { meter, date: date(day), from, to }
}

pub fn tds_sample(tower: Str, day: Str, mg_per_l: Concentration) -> Sample {
  Sample { tower, date: date(day), substance: "TDS", mg_per_l }
}
