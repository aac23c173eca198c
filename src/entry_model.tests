// Draws a site's readings, resets and samples, and enters them again in other ways that mean the
// same. There are few days and figures, so that entries often share a date, tie or disagree.
import json
import random
import ./bill
import ./fixtures { KeyDay, city_tariff, day, july, meter, reading, sample, tower_meter }
import ./quantities { Concentration, Volume }
import ./readings { Reset }
import ./site { Site }
import ./tariff { Tariff }

type MeterId = main | inlet | outlet
type Substance = tds | zinc | lead
type Figure = Int where 0 <= it <= 3

data Entries {
  readings: List<(MeterId, KeyDay, Figure)>,
  resets: List<(MeterId, KeyDay, Figure, Figure)>,
  samples: List<(KeyDay, Substance, Figure)>,
  has_grace: Bool,
}

// Each meter opens at 1, so that one more reading can close it or run backward. The utility's
// closes too, so that there's often a bill.
fn Entries.site(self) -> Site {
  Site {
    name: "Model",
    period: july(),
    towers: ["A"],
    supply_meters: [meter("main", [tower_meter("inlet", "A")])],
    drain_meters: [tower_meter("outlet", "A")],
    readings: MeterId.all.map(id => reading(id.name, 2, 1))
      + [reading("main", 30, 3)]
      + @readings.map(((id, date, figure)) => reading(id.name, date.number, Volume(figure))),
    resets: @resets.map(((id, date, from, to)) => Reset {
      meter: id.name,
      date: day(date.number),
      from: Volume(from),
      to: Volume(to),
    }),
    samples: @samples.map(((date, substance, figure)) => {
      sample("A", date.number, substance.name.upper_ascii(), Concentration(700 * figure))
    }),
  }
}

// The whole bill, or the reason why there's none.
fn Entries.outcome(self, site: Site) -> Text {
  prices = Tariff { ..city_tariff(), reading_grace_days: if @has_grace { 1 } else { 0 } }
  json.encode(bill.calculate(site, prices) catch e { return "{e}" })
}

// Each pick copies an item to somewhere after it.
fn repeat_some<T: Copy + Owned>(edit items: List<T>, picks: [(u8, u8)]) {
  if items.is_empty() { return }
  for (which, gap) in picks {
    at = Int(which) % items.size
    items.insert(at + 1 + Int(gap) % (items.size - at), items[at])
  }
}

test "repeating readings, resets and samples changes nothing" (
  entries: Entries,
  picks: List<(u8, u8)>,
) {
  site = entries.site()
  var repeated = copy site
  repeat_some(edit repeated.readings, picks)
  repeat_some(edit repeated.resets, picks)
  repeat_some(edit repeated.samples, picks)
  expect entries.outcome(repeated) == entries.outcome(site)
}

test "reordering the readings and resets changes nothing" (entries: Entries, seed: u64) {
  site = entries.site()
  var shuffled = copy site, rng = random.new(seed)
  rng.shuffle(edit shuffled.readings)
  rng.shuffle(edit shuffled.resets)
  expect entries.outcome(shuffled) == entries.outcome(site)
}
